# Notes

## Open questions
- **What does a pin do to a group that already mixes that word with others?** Replies that were sent can't be taken back, so a pin holds from when it's confirmed. Messages that had the word in a blank then move to another group, and the old number stays with the rest.
- **Can a word be unpinned?** No, since the spec says "never".
- **Does a pin match another case, or part of a word?** No. `timeout` isn't `Timeout` or `db.timeout`, which can be pinned too.
- **How are stack frames compared?** Exactly, and in order. An application that wants its numbers to outlast a new release should leave line numbers out of its frames.
- **Who may call?** Anyone who can reach the port may report. Pinning takes the operators' token.

## Rules that must always hold
1. Filling the template that I get back with the values that I get back gives my message exactly.
2. A pinned word never becomes a blank, and messages with different pinned words never share a group.
3. A group number is never given to another failure, even after a restart or a power cut.
4. The same message with the same frames always gets the same number, unless a word in one of its blanks has been pinned since. So it's safe to send a request again.
5. Different failures stay apart: messages with different frames never share a group, and no template wears away until it matches everything.
6. Only an operator can pin a word.
