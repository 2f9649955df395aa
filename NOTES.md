# Notes

## Open questions
- **What does a pin do to a group that already mixes that word with others?** Replies that were sent can't be taken back, so a pin holds from when it's confirmed. Messages that had the word in a blank then move to another group, and the old number stays with the rest.
- **Can a word be unpinned?** No, since the spec says "never".
- **Does a pin match another case, or part of a word?** No. `timeout` isn't `Timeout` or `db.timeout`, which can be pinned too. Nor does a pin match inside a run of Chinese or Japanese.
- **Should one fault always get one number?** It doesn't if no plain word stays, as in `'color'` or a time followed by `ORA-00942`, or if its name is inside a run of Chinese or Japanese, or if it's mostly names and has no frames. Each message then starts a group, and after 2,000 the rest are `crowded` for good. Without frames, so is any other new failure with that punctuation. Grouping by frames alone at that point would answer them, but could mix different failures.
- **How are stack frames compared?** Exactly, and in order. An application that wants its numbers to outlast a new release should leave line numbers out of its frames.
- **Who may call?** Anyone who can reach the port may report. Pinning takes the operators' token. There's no quota for each sender, and groups never expire, so one sender can fill memory and keep every new failure from getting a number until the limit is raised. It can also keep the server busy, since a report takes up to about 10 ms where 2,000 groups have its frames and punctuation.
- **May an upgrade renumber messages with newly assigned Unicode characters?** No, by rule 3, so the fingerprints in src/words.tests fail if Stet's tables change. The owner then has to accept that for those characters, or have the old tables kept in this program.

## Rules that must always hold
1. Filling the template that I get back with the values that I get back gives my message exactly.
2. A pinned word never becomes a blank, and messages with different pinned words never share a group, colored or not.
3. A group number is never given to another failure, even after a restart, a power cut or an upgrade.
4. The same message with the same frames always gets the same number, unless a word in one of its blanks has been pinned since. So it's safe to send a request again. The only exceptions are the upgrades that README.md lists.
5. Different failures stay apart: messages with different frames never share a group, and a template keeps a plain word or has no blank. The one exception is a catch-all, which has frames and never takes a plain word.
6. Only an operator can pin a word, and the token is never shown, logged or saved.

## Other rules
- `_`, `/`, `\`, `@` and `%` are part of a word. So are `.`, `-`, `+` and an apostrophe inside one, and a sign before a digit.
- A run of Chinese or Japanese letters is one word, apart from any digits or Latin letters beside it.
- A blank holds exactly one word, so `Mary Ann` in place of `Mary` leads to another group.
- Groups are numbered from 1, and never merge or expire. A group's template can change between replies, so identify it by its number.
- Pinning a word again succeeds, and changes nothing, even if nothing can be saved.
- While the disk or memory is full, a message that needs no new group and no widening is still answered. Memory counts as full 6 MB short of 70% of its limit, to leave room for that. Changes that are waiting for the disk count too, so a flood can get `unavailable` sooner.
- An operator can still pin a word then, until memory is 6 MB short of 75% of its limit or the disk's small reserve is used up, unless the disk takes no writes at all.
- A request waits for its save, however slow the disk is. A shutdown answers the requests that have begun, with `unavailable` if the disk holds one up for 10 seconds.
