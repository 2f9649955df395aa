# Error Group Numbers

One fault can produce a million log messages that differ only in names and numbers. This UDP server gives them all one lasting group number, so that you can count and track faults instead of lines.

An application reports a message and its top stack frames. The server learns which words vary, and replies with the group's number, its template and the values in the template's blanks. An operator can pin words that tell failures apart, and teach templates that the server can't learn. [What's proved](#whats-proved) says which of its rules are proved and which are only tested.

## Try it

Paste this into bash, in the project's folder. It builds the server, starts it in the background on a new data folder, and defines `ask`, which sends one request and prints the reply.

    stet build
    OPERATOR_TOKEN=change-this-long-token tmp/main --listen 127.0.0.1:9000 --data "$(mktemp -d)" &
    server=$!
    sleep 1
    ask() { (exec 3<>/dev/udp/127.0.0.1/9000; printf %s "$1" >&3; timeout 2 dd bs=64k count=1 status=none <&3; echo); }

Now report two messages from one fault. They get the same number, and the words that differ become blanks.

    ask '{"op":"report","message":"order 17 got status 500","frames":["charge","main"]}'
    # {"group":1,"template":"order 17 got status 500","values":[]}
    ask '{"op":"report","message":"order 18 got status 502","frames":["charge","main"]}'
    # {"group":1,"template":"order {} got status {}","values":["18","502"]}

If a 404 is another failure, pin that word. Its messages then get a number of their own.

    ask '{"op":"pin","token":"change-this-long-token","word":"404"}'
    # {"pinned":"404"}
    ask '{"op":"report","id":"a7","message":"order 19 got status 404","frames":["charge","main"]}'
    # {"id":"a7","group":2,"template":"order 19 got status 404","values":[]}

The examples under [Teaching a template](#teaching-a-template) go on from here. When you're done, stop the server with `kill $server`.

## Running it for real

Give the server an address with `--listen`, and the operators' token in `OPERATOR_TOKEN`, which needs at least 16 bytes. Keep the port on a private network, because nothing is encrypted, anyone may report, and a reply can be several times the size of its request.

The numbers live in the folder that `--data` names, which is `data` by default. Deleting it, cutting its files short or restoring an older copy lets them be given out again. Set `DATA_THERE=1` after the first run, and the server won't start without its data.

If you limit its memory, as with `STET_MEMORY=128M`, allow at least 32 MB. **A start can take more than that limit, so let the machine or container have 1.5 times as much.** In a container, set `STET_MEMORY` yourself to two thirds of its size or less, since the limit is otherwise the container's own.

## Requests and replies

A request is one JSON object in one datagram, and so is its reply. Its `op` is `report`, `pin`, `teach`, `forget` or `templates`, and all but a report need the operators' `token`.

In a template, `{}` is a blank and a message's own braces are doubled, so Python's `template.format(*values)` fills it.

A `message` may have 8,192 bytes and a pinned `word` 1,024. `frames` is optional, with up to 100 texts. Any request may have an `id`, a text of up to 128 bytes that comes back in the reply. Replies can be lost or reordered, and it's safe to send a request again. But a late copy of a `teach` can undo a `forget` of the same template, or the other way round, so list the templates if in doubt.

A refusal is `{"error":…,"detail":…}`. A datagram that isn't a JSON object with an `op` gets no reply.

| Error | Meaning |
|-|-|
| `bad_request` | A field is missing, unknown, invalid or too large. |
| `forbidden` | The token is wrong. |
| `crowded` | The message needs a new group, but 2,000 groups already have its frames and punctuation, or with it they would take over 4 MB. Or it has no frames and no plain word, and so do 1,000 groups with its punctuation. For a message that matches a taught template, the 2,000 groups and 4 MB are those of that template with its frames. For `teach`, 500 templates are already taught. |
| `unavailable` | The server couldn't confirm a save, as when its disk or memory is full. Try again later. |

## How messages are grouped

These rules apply to a message that matches no taught template.

A message is split into words at spaces and punctuation. A word is a *value* if it has a digit, `/`, `\` or `@`, or stands alone in quotes. Any other word is *plain*.
- A terminal code, such as a color, is punctuation. It's `ESC(B`, `ESC\`, or `ESC[` with any run of digits, `;`, `:` and `?`, and then one ASCII letter.
- U+FE00 to U+FE0F, one of which is in `⚠️`, are punctuation. So are all format characters (Unicode's category Cf), such as a zero-width space or a byte order mark. U+00AD, U+200C and U+200D join the parts of a word, as `.` does.
- Any other mark (category M), such as an accent, belongs with the character before it, in a word or in punctuation. At a message's start it's punctuation.

A message joins the oldest group that has the same frames, spaces and punctuation, and a template that's close enough. Otherwise it starts a new group.
- Values may vary freely, as long as one plain word stays.
- Each plain word that varies takes two that don't. So `unknown user ann` and `unknown user bo` share a group, but `connection refused` and `connection reset` don't.
- Once 20 groups with a message's frames differ from it in the same places, as with `ann can't follow bo`, its new group takes any words there. It doesn't if more than half of all such groups have the same word in one of those places, since that word is no name. A plain word has to stay, and without frames it takes 200 groups.
- A message with no plain word, such as `'color'` or `08:03 ORA-00942`, starts its own group. Once 20 groups with its frames and punctuation have no plain word, it starts a *catch-all*, with a blank for each word that isn't pinned. That takes any unpinned values and never a plain word, so different codes mix there until you pin them. Without frames there's no catch-all, and such a message is `crowded` once there are 1,000 of those groups.
- A pinned word never varies. Pin the words that tell failures apart, such as `404` or `denied`. A pin holds from its reply on, and can't change replies that were already sent.

A run of Chinese or Japanese letters is one word, and those include `ー` and the half-width `ｰ`, `ﾞ` and `ﾟ`. So a name inside one isn't learned and can't be pinned, and such a fault can take a number for each name until it's `crowded`.

Such a run isn't alone in quotes if the quote before it is a closing one, so `不存在于` is plain in `“a.txt”不存在于“docs”`. The closing quotes are `”`, `’`, `」` and `»`, and a `"`, `'` or backtick that's the second, fourth and so on of its kind outside words. **That rule only looks at the quotes, and can be misled.** After a stray one, as in `5" 磁盘"a"不存在于"b"`, the count is off, so what's between two names is a value again and a quoted run is plain. The same goes for quotes that are used another way round, as in `»a«` or `„a“`. Any other word is a value between any two quotes, as `or` is in `“a”or“b”`.

## Teaching a template

A learned blank holds one word, so a fault that quotes a phrase, a list or a payload never settles. Teach its template, whose blanks hold any text:

    ask '{"op":"teach","token":"change-this-long-token","template":"bad payload {}"}'
    # {"taught":"bad payload {}"}

To check it, report a message, and list what's taught:

    ask '{"op":"report","message":"bad payload [1, 2, 3]","frames":["parse"]}'
    # {"group":3,"template":"bad payload {}","values":["[1, 2, 3]"]}
    ask '{"op":"templates","token":"change-this-long-token"}'
    # {"templates":["bad payload {}"]}

The list has the first 10 in byte order. For the next 10, send the last one as `after`. If a template was a mistake, forget it:

    ask '{"op":"forget","token":"change-this-long-token","template":"bad payload {}"}'
    # {"forgotten":"bad payload {}"}

Its messages then go to the next template that matches, or back to the learned groups. Teaching it again brings back its numbers, which go to nothing else meanwhile. Teaching and forgetting hold from their reply on, and outlast a restart.

**Limits.** Up to 500 templates may be taught. Each is written as in replies, in at most 1,024 bytes, and needs a blank and a word outside its blanks. With `0` in every blank, each such `0` must be a whole word, so `took {}ms` and `GET /users/{}` are refused. One template with one list of frames may have 2,000 groups and 4 MB.

**Matching.** A message matches if some filling of the blanks gives it exactly, whatever its frames and pins.
- A blank holds any text, or none, but never begins or ends inside a word or a terminal code. Each blank, from the left, takes as little as it can.
- If several templates match, the one whose fixed text takes most bytes of the message wins, and then the first in byte order.

**Numbers.** A message that matches goes to a group of the winning template, even if it had another number or was `crowded`. It starts and widens no learned group.
- A template has one group for each list of frames, and each arrangement of pinned words in its blanks. Two arrangements are the same if each blank holds the same pinned words, in the same order and as many times.
- In the reply, a blank is cut around its pinned words. So with `timeout` pinned, `bad payload (timeout)` has the template `bad payload {}timeout{}`, and the values `(` and `)`.

## Refusals in the log

Many applications never look at a refusal, so the server logs each one to standard error, with its error, its sender and the start of its datagram. A datagram that gets no reply because it isn't a request is logged as `not_a_request`. A request that succeeds isn't logged.

    refused bad_request from 127.0.0.1:5000: {"op":"report","message":"disk full","frame":["f"]}
    refused not_a_request from [::1]:5000: hello
    refused forbidden from 127.0.0.1:5000: {"op":"pin","token":...

- A line shows at most 200 bytes of the datagram, and never ends inside a character. `...` follows if anything is left out.
- Each control character, and each byte that isn't part of valid UTF-8, is shown as one `?`.
- At most 20 of these lines are written in any one second, and the rest are dropped. The replies are the same either way.
- **A line ends early to keep the token out of the log.** It stops after `token:` or `token=`, in upper or lower case, whether what follows is right or wrong. In looking for those, it skips `"`, `'`, `\`, ASCII white space and zero bytes, so it finds them in a form, in JSON that's encoded twice and in UTF-16. It also stops before the whole token anywhere else, written as it is, with JSON's escapes, or as ASCII in UTF-16.
- **A token can still get through** if no such name comes before it, and it's mistyped, cut short or encoded in another way: with `%` escapes, in base64, as JSON twice, or with escapes in UTF-16. That happens with another name, as in `tokn=` or `--token X`, and with a name that's encoded too, as in `%22token%22%3A`, `\u0022token\u0022:`, `"token"\n:` with a written `\n`, or a whole request in base64. Any other secret in a message is shown like any other text.

## Upgrading

An upgrade keeps each message's number, unless the new build splits that message into other words or values. Such a message may get a new number once, and its old number goes to no other failure.
- **Older builds may have split a message differently** if it has a terminal code, an invisible character, a mark, half-width katakana, or Chinese or Japanese after a closing quote. A build with newer Unicode tables may do so for a newly assigned character.
- **Check your pins.** If you pinned a word together with an invisible character or part of a code, as in `31mtimeout` or `Btimeout`, pin the word alone too.
- **Check your templates.** Saved pins and templates go on working, with their numbers, but one that's no longer valid, such as `⚠️ {}`, matches nothing. Such a template is listed, and counts among the 500, until you forget it. A template whose words have changed is saved again at the first start, and the server doesn't start if it can't do that.
- **Groups stay as the older build left them,** and go on taking what fits them. If one is too wide, such as `user {} {} {} {}`, pin the words that tell its failures apart. Frames and punctuation that have reached 2,000 groups or 4 MB stay `crowded`.
- **If the older build had filled its memory, raise the limit.** Until you do, known messages are answered, but new ones may be `unavailable`, and so may pinning, teaching and forgetting. A quarter more is enough for those three. Let the machine have twice the old limit for a start on such data.

Going back to an older build doesn't always work. One without catch-alls refuses to start once a catch-all has been saved. So does one without teaching, while a template is taught or once one has had a group. A template that the upgrade saved again may match nothing there, until you forget it and teach it again.

## Known limits

- A pin misses its word in `b'timeout'`, `\"timeout\"`, `db.timeout` and `-404`, after a written `\n`, and where Korean or Thai letters touch a number.
- `_`, `%` or `/` alone counts as a word, so `{} / {}` can be taught.
- A fault that quotes hex bytes can take 2,000 numbers until it's taught. One with a Chinese name can take that many even then.
- `can't save a change` is logged with no limit, and a stalled disk can stop answers to known messages.
- `"frames":null` and half of a surrogate pair are `bad_request`. Over IPv6, a datagram of more than 65,507 bytes gets no reply and no line in the log.
- Swapping the data folder while the server runs lets a number be given out again.

## What's proved

`stet prove` checks the rules below for every input. In them, a word is whatever the server takes for one. It isn't proved that the server finds the words that a reader would see, or tells plain ones from values. So a pin can miss a word that's joined to something else, as under [Known limits](#known-limits) or after a terminal code that isn't listed above, and different failures can then share a number.

These rules hold for every answer to a report, from the parsed request to the reply that's handed to the JSON writer:
- Filling the template with the values gives the message, byte for byte.
- The answer's group is on disk before it's sent. Its values come from that group's blanks, and hold no pinned word.
- Messages that have the same number have the same frames. In a learned group, they have the same pinned words in the same places. In a taught one, they match the same template, with the same pinned words in each blank. A pin counts from when it's saved.
- For as long as a message keeps its number, it gets that number again, even if nothing can be saved.
- Of the taught templates that a message is found to match, the one with the most fixed text wins, and no learned group changes. Finding which match, and counting their fixed text, is only tested.
- A message only starts a group if there's none for it yet: under its taught template if it matches one, and otherwise among the learned groups.
- A learned template with a blank still has one of the message's plain words, unless the message has frames and no plain word at all.

These hold for every change to the saved data, including any that's added later:
- A message keeps its number until a word in one of its blanks is pinned, or a template that it matches is taught, forgotten or saved again after an upgrade. Teaching and forgetting don't touch the number that it has among the learned groups, or under any one template.
- A catch-all has frames, and no plain word.
- A new group's number is higher than every earlier one, taught or learned.
- No group or pin is removed, a taught group never changes, and a learned one only changes by gaining or widening blanks. This is also checked before each save.

These hold for operators' requests:
- A word is only pinned, or a template taught or forgotten, by a request that names it, and whose token has the SHA-256 hash that the server holds. Listing the templates takes that token too.
- Pinning, teaching and forgetting are only confirmed once they're saved.
- The reply to a wrong token is the same whatever the right one is.

These hold for the log's lines for refusals:
- A datagram makes at most one, and none if it succeeds. The reply is the same whether the line is written or dropped.
- The excerpt that's made of a datagram has no line feed, ESC or other ASCII control character, and at most 203 bytes, counting any `...`. That the line shows this excerpt, and nothing else of the datagram, is only tested.
- **That the token stays out of the log is only tested.** All that's proved of it is a size: if a datagram holds the token unencoded, its excerpt is at most 3 bytes longer than what comes before the token.

## What's only tested

The proofs assume of the library's store that a change which succeeds is on disk, and is read back. They say nothing of a request that panics or runs out of memory, which gets no reply. They're about one build, and take as given its splitting into words, its comparison of two words, its matching of a taught template, and the hashes by which it finds groups.

So the rest is only tested, by `stet test --scripts`:
- **Numbers outlast an upgrade.** Data folders from older builds have to give the answers that they gave then, with their pins and taught templates. That includes the templates that a start saves again, and forgetting those that are no longer valid.
- **A message is split as described above.** The splitting is compared with a model that knows 20 characters, with terminal codes and closing quotes. Every format character and mark is tried too, and the kana of both widths. For other characters, the tests mostly check that each is treated as in the first release, and not that this is right.
- **Messages are grouped as described above.** The grouping is compared with a model that shares no code with it, and covers lookalikes, with and without frames, and when a catch-all starts. The limits behind `crowded` have tests of their own.
- **Teaching works as described above.** It's compared with a model that tries every filling of every template. That covers which messages match, where their blanks fall, that a blank has the same words alone as in its message, the reply's template, and that the earlier numbers come back with the earlier templates. Which templates can be taught, the list and the limits have tests of their own.
- **Numbers, pins and taught templates survive** restarts, crashes, power cuts and requests that race.
- **A valid new message, pin or template is accepted,** and the server copes with a disk that's slow or full, and with full memory. It's proved that memory is checked before each request's save, and that a report's check sets aside 40 bytes for each group. That this leaves enough to answer, and enough for operators after a restart, is only measured, by the scripts in test/ and slow/.
- **Datagrams, JSON and the `id` are handled correctly.** The limits on sizes are checked on each request, and tested from both sides.
- **Each refusal gets its line in the log,** with the right text and error, up to 20 in a second.
- **The token is read correctly, and stays out of the log, the data and other replies,** though a report that holds it is saved like any other. That includes ending a line at `token:` or `token=`, or at an encoded token. Nothing tests how long a guess takes.

## The code

The program is in src/, where the `_laws` files hold its proofs and the terms that they use.
- `datagrams` receives requests, `protocol` parses them and `service` answers them. `orders` pins, teaches and forgets, `operator` checks the token, and `memory` keeps room for answering.
- `words` splits a message, with `quotes`. A `sighting` is a split message with its frames, and `grouped` is the answer to one.
- `template` compares and widens a learned template, and `notation` writes one out. `pattern` checks and matches a template that an operator wrote, and `taught` holds those and chooses among them.
- `state` holds the `learned_groups`, the `taught_groups` and the `pins`. `saving` has the rules on every change, `crowding` has the limits that both kinds of group share, and `older_data` has what's only needed after an upgrade.
- `refusals` logs what's refused, and `excerpt` decides what such a line shows.

The tests in src/scenes/ run the whole server on a simulated network and disk, some of them on the data folders in src/golden/, which older builds wrote. The scripts in test/ run the built server. slow/restarts.stet does too, but takes minutes, so it's run by hand.
