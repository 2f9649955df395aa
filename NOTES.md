# Notes

## Open questions
None.

## Rules that must always hold
1. Taught or learned, filling the template that I get back with the values that I get back gives my message exactly.
2. A pinned word never becomes a blank, no value holds one, and messages with different pinned words never share a group, whatever terminal codes or invisible punctuation stand around them.
3. A group number is never given to another failure, even after a restart, a power cut or an upgrade, or while its template is forgotten.
4. The same message with the same frames always gets the same number, unless a word in one of its blanks has been pinned since, or a template that it matches has been taught or forgotten. With the same templates and pins as at an earlier time, it gets the number that it got then. So it's safe to send a report again. The only exceptions are the upgrades that README.md lists.
5. Different failures stay apart: messages with different frames never share a group, a taught template has a word outside its blanks, and a learned one keeps a plain word or has no blank. The one exception is a catch-all, which has frames and never takes a plain word.
6. Only an operator can pin a word, or teach, forget or list templates, and the token is never shown, logged or saved. A refusal's line leaves out a wrong token too, and README.md says which it can't recognize. But a report that holds the token is saved like any other.
7. However full reports have made memory, an operator can still pin, teach and forget, even after a restart with the same limit.

## Other rules
- A word can't be unpinned. A pin matches exactly: `timeout` isn't `Timeout` or `db.timeout`, which can be pinned too.
- Messages that had a word in a blank move to another group when it's pinned, and the old number stays with the rest.
- Frames are compared exactly, and in order. An application that wants its numbers to outlast a new release should leave line numbers out of its frames.
- There's no quota for each sender, so one can fill memory and keep every new failure from getting a number until the limit is raised. It can also keep the server busy, since a report can take tens of milliseconds where its shape is nearly full, and a few hundred if it nearly matches hundreds of long taught templates.
- An unfinished terminal code, such as `ESC[31`, is split like any other text. A code or invisible punctuation ends a word as a comma would, so `'ESC[1mkey'` isn't alone in its quotes. Nor is a word whose opening quote has a mark on it.
- A terminal link's address is split like any other text, so its words are the message's.
- After an upgrade, a colored message's old group still takes the same message with its code unfinished: the old group of `a ESC[31m` takes `a ESC[31`. No other message can get such a number.
- A group that an earlier build started with an invisible character in a word goes on taking what it would have taken then. So the old group of `call to db failed: timeout` with U+200B after it can widen to take `call to db failed: slow`, unless that whole word was pinned.
- Values don't count toward "the same places" of lookalikes. Only the places where a plain word would vary are compared and opened, and values then vary as in any group. A blank counts among the groups, but is never their "one same word".
- If several sets of places can open, it's the one that first had enough lookalikes, going from the oldest group.
- `_`, `/`, `\`, `@` and `%` are part of a word. So are `.`, `-`, `+` and an apostrophe inside one, and a sign before a digit. A mark on any of these, or on their neighbors, makes no difference to that.
- A run of Chinese or Japanese letters is one word, apart from any digits or Latin letters beside it. `〆` and the vertical repeat marks (U+3031 to U+3035) count as Latin letters there.
- A learned blank holds exactly one word, so `Mary Ann` in place of `Mary` leads to another group.
- Groups are numbered from 1, and never merge or expire. A group's template can change between replies, so identify it by its number.
- Pinning a word again, teaching a template again and forgetting one that isn't taught all succeed, and change nothing, even if nothing can be saved.
- An invalid word or template is `bad_request` even if the token is wrong too. That includes forgetting a template that could never be taught. One that only an earlier build could be taught, such as `⚠️ {}`, is forgotten like any other, whether or not it's taught.
- Toward a taught template's 4 MB, each group counts its frames, the template and the pinned words in its blanks, with 16 bytes more for each. The rest of the message isn't saved. Groups that a later pin has emptied still count.
- Forgetting a template makes room among the 500, but its groups stay on disk and in memory.
- While the disk or memory is full, a message that needs no new group and no widening is still answered. Memory counts as full 7 MB short of 70% of its limit, to leave room for that. Each group counts 40 bytes more than it takes, since a restart makes it larger. Changes that are waiting for the disk count too, so a flood can get `unavailable` sooner.
- An operator can still pin, teach and forget then, before and after a restart, until memory is 7 MB short of 75% of its limit or the disk's small reserve is used up, unless the disk takes no writes at all.
- A request waits for its save, however slow the disk is. A shutdown answers the requests that have begun, with `unavailable` if the disk holds one up for 10 seconds.
- The 20 lines for refusals are counted over any one second, for all senders and errors together. So one sender's flood can keep another's refusal out of the log, and nothing says how many lines were dropped.
- In such a line, the control characters include DEL, U+0080 to U+009F, the line and paragraph separators and the marks that change the direction of text, since those too can break or disguise a line. The private characters U+10FE80 to U+10FEFF are shown as `?` too, since the log can't write them as they are.
