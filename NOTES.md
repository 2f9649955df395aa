# Notes

## Rules that must always hold
1. Taught or learned, filling a reply's template with its values gives the message exactly.
2. A pinned word never becomes a blank, no value holds one, and messages with different pinned words never share a group, whatever terminal codes or invisible punctuation stand around them.
3. A group number is never given to another failure, even after a restart, a power cut or an upgrade, or while its template is forgotten.
4. The same message with the same frames always gets the same number, unless a word in one of its blanks has been pinned since, or a template that it matches has been taught or forgotten. With the same templates and pins as at an earlier time, it gets the number that it got then. The only exceptions are the upgrades that README.md lists.
5. Different failures stay apart: messages with different frames never share a group, a taught template has a word outside its blanks, and a learned one keeps a plain word or has no blank. The one exception is a catch-all, which has frames and never takes a plain word.
6. Only an operator can pin a word, or teach, forget or list templates, and the token is never shown, logged or saved. A refusal's line leaves out a wrong token too, and README.md says which it can't recognize. But a report that holds the token is saved like any other.
7. However full reports have made memory, an operator can still pin, teach and forget, even after a restart with the same limit.

## Other rules

### Words
- `_`, `/`, `\`, `@` and `%` are part of a word. So are `.`, `-`, `+` and an apostrophe inside one, and a sign before a digit. A mark on any of these, or on their neighbors, makes no difference to that.
- Digits and Latin letters end a run of Chinese or Japanese letters. So do `〆` and the vertical repeat marks (U+3031 to U+3035).
- A terminal code or invisible punctuation ends a word as a comma would, so `'ESC[1mkey'` isn't alone in its quotes. Nor is a word whose opening quote has a mark on it. An unfinished code, such as `ESC[31`, and a terminal link's address are ordinary text. So a group that an older build started for `a ESC[31m` takes `a ESC[31`, and no other message can get such a number.

### Groups
- Groups are numbered from 1, and never merge or expire. A group's template can change between replies, so identify it by its number.
- Frames are compared exactly, and in order. An application that wants its numbers to outlast a new release should leave line numbers out of its frames.
- Lookalikes are only compared, and opened, in the places where a plain word would vary. Values then vary as in any group. A blank counts among the groups, but is never the word that most of them have. If several sets of places can open, it's the one that first had enough lookalikes, going from the oldest group.
- Toward a taught template's 4 MB, each group counts its frames, the template and the pinned words in its blanks, with 16 bytes more for each. The rest of the message isn't saved. Groups that a later pin has emptied still count.

### Operators
- A pin matches exactly, so `timeout` isn't `Timeout`, and it can't be undone. Messages that had its word in a blank move to another group, and the old number stays with the rest.
- Forgetting a template makes room among the 500, but its groups stay on disk and in memory.
- Pinning a word again, teaching a template again and forgetting one that isn't taught all succeed, and change nothing, even if nothing can be saved.
- An invalid word or template is `bad_request` even if the token is wrong too. That includes forgetting a template that could never be taught. One that only an older build could be taught, such as `⚠️ {}`, is forgotten like any other, whether or not it's taught.

### Memory, disk and load
- While the disk or memory is full, a message that needs no new group and no widening is still answered. Reports stop saving when memory is 7 MB short of 70% of its limit, counting 40 bytes more for each group, which a restart makes larger. Operators stop 7 MB short of 75%, or when the disk's small reserve is used up or it takes no writes at all. Changes that are waiting for the disk count as memory too, so a flood can get `unavailable` sooner.
- There's no quota for each sender. One can fill memory, so that no new failure gets a number until the limit is raised. It can also keep the server busy, since a report can take tens of milliseconds where its frames and punctuation are nearly `crowded`, and a few hundred if it nearly matches hundreds of long taught templates.
- A request waits for its save, however slow the disk is. A shutdown answers the requests that have begun, with `unavailable` if the disk holds one up for 10 seconds.

### The log
- All senders and errors share the 20 lines for refusals in a second. So one sender's flood can keep another's refusal out of the log, and nothing says how many lines were dropped.
- In such a line, the control characters include DEL, U+0080 to U+009F, the line and paragraph separators and the marks that change the direction of text, since those too can break or disguise a line. The private characters U+10FE80 to U+10FEFF are shown as `?` too, since the log can't write them as they are.
