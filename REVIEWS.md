# Reviews

The four bugs below have since been fixed. So have two of the gaps: `ESC(B` and terminal links beside a pinned word, and a token that's logged after `"Token":` or in JSON that's encoded twice. README.md now says how much memory a start takes.

## 2027-01-07, at 95e4e38

I tried the built server with broken and odd JSON, the largest requests and replies, and messages with emoji, terminal codes, Chinese and Japanese. I also raced 16 clients through 25 kills and restarts, damaged, linked and replaced the data folder, started a second server on it, and filled 32 to 128 MB of memory. I compared some 34,000 taught matches and 600 log lines with models of my own. Every reply that I filled in gave back its message, no race or crash moved or reused a number, and no report took long.

### Bugs

Each case starts on an empty server, and has no frames.

**1. Chinese or Japanese text between two quoted names varies freely, so opposite failures share a number.**
- Input: report `文件“a.txt”不存在于“docs”` (the file doesn't exist in docs), and then `文件“a.txt”已存在于“docs”` (it already exists there).
- Right answer: two groups. The word that differs is outside the quotes, so by README.md it's plain, and it takes two plain words that don't vary. There's only one. With a space on each side of that word, they do get two groups.
- It did: gave both group 1, with the template `文件“a.txt”{}“docs”`. The same happens with `"…"` and `「…」`.
- The reverse happens too. `“f0.txt”不存在于“docs”`, with `f1.txt` and so on, is one fault that differs only in a value, and should have one group. It took 1,000 numbers, and was then `crowded`.

**2. An invisible character, such as the one in `⚠️`, gets past pins and puts different failures together.** `⚠️` is U+26A0 U+FE0F, as it's usually typed.
- Input: pin `timeout` and `denied`. Report `⚠️timeout while reading file`, and then `⚠️denied while reading file`.
- Right answer: two groups, since messages with different pinned words never share one (SPEC.md). Without the U+FE0F they get two.
- It did: gave both group 1, with the value U+FE0F `denied`. The same happens with a byte order mark (U+FEFF) in place of the emoji, and with `404` and `500` pinned and written between the direction marks U+2068 and U+2069.
- With no pins, `⚠️ connection refused` and `⚠️ connection reset` share a group, though README.md gives that pair as one that stays apart, and it does after `❌`. `⚠️ ORA-00942` and `⚠️ ORA-00001` share one too, whose template `⚠️ {}` has no word left. `⚠️ {}` can also be taught, against rule 5, while `❌ {}` is refused.

**3. A word in half-width katakana can't be pinned, and its failures are put together.**
- Input: pin `ｴﾗｰ`. Report `ｻｰﾊﾞｰ停止` (server stopped), and then `ｻｰﾊﾞｰ過負荷` (server overloaded).
- Right answer: the pin is confirmed, and there are two groups, since a run of Japanese letters is one word (README.md and NOTES.md). That's what happens with `エラー` and `サーバー`.
- It did: refused the pin as `bad_request`, "must be one word", and gave both reports group 1, with the template `ｻｰﾊﾞｰ{}`. It also refused to pin `データ` in decomposed form (with U+3099).

### For the owner to decide

The documents allow most of these, but each could hurt a user. I saw them all.
- **Only codes that begin with `ESC[` are punctuation.** `tput sgr0` on xterm prints `ESC(B ESC[m`, and with that at their end, `connection refused` and `connection reset` share a group. Pinned words share one too if they come straight after `ESC(B`, or are the text of a terminal link (`ESC]8;;…`). Rule 2 says "colored or not".
- **A flood can still fill the disk with log lines.** Once memory is full, which any sender can bring about, each new failure writes `can't save a change: memory is full`, with no limit. One sender got 99,864 such lines (3.6 MB) in under 2 seconds, beside 40 `refused` lines. The ticket said to leave that line alone.
- **Secrets can reach the log and the data.** A refused `{"op":"pin","Token":"…"}` logs a token that has one wrong letter, and a refused report logs any password in its first 200 bytes. A report whose message holds the real token is saved with it, though rule 6 says that it's never saved.
- **Numbers can be given out again** if the data is cut short after a crash, even with `DATA_THERE=1`. With 33 of 50 groups cut off, the log only said that 52 bytes were being removed. Also, when I swapped the folder for a fresh copy while the server ran, it confirmed one more group, 51, before it began to say `unavailable`. After a restart, 51 went to another failure.
- **One Chinese fault can block others.** `用户X不存在`, with a Chinese name for X, took 2,000 numbers even with `用户{}不存在` taught. Then the unrelated `磁盘已满`, from the same frames, was `crowded`.
- **Different failures mix after 20 groups with the same frames.** `connection refused` and `connection reset` then share `connection {}`, and `5 ORA-00001` and `99 ORA-00942` share a catch-all. Pinning `timeout` and `denied` doesn't part `db.timeout` from `db.denied`.
- **Over IPv6, a datagram of more than 65,507 bytes gets no reply and no `refused` line,** even if it's a valid report. README.md doesn't give that limit.

## 2027-01-07, second review, at 7c38599

I looked where the first review didn't, and didn't try its bugs again. On the built server, I made writes and syncs fail or stall, started it on a full disk, and restarted it with 32 MB to 1 GB of memory full. I built four earlier releases, upgraded their data, and went back to them. I also tried every Unicode character across a restart, a list of 500 odd templates, a sender with port 0, a log that nobody reads, and 14 kinds of fault with realistic names, addresses and keys. No number was lost or reused, every reply that I filled in gave back its message, and upgrades and rollbacks went as README.md says.

### Bugs

**1. Once reports have filled memory, a restart locks the operator out.**
- Input: start an empty server with `STET_MEMORY=128M`. Report `disk full` with the frames `["0"]`, then `["1"]` and so on, until the reply is `unavailable`. That took 424,480 groups. Pin `404` and teach `bad payload {}`, which both succeed. Stop it with SIGTERM, and start it with the same limit. Then pin `500`, teach `bad body {}` and forget `bad payload {}`.
- Right answer: all three are confirmed. NOTES.md says that an operator can still pin, teach and forget when memory is too full for new groups, and keeps a further 5% of the limit for that. The operator has used a few bytes of it, and the data is the same as before the restart. test/run.stet expects such a pin to succeed, but tries it at 64 MB, where it does.
- It did: refused all three as `unavailable`, and logged `can't save a change: memory is full`. Known reports were still answered. The same happened at 96 MB, 512 MB and 1 GB. Waiting, a rewrite of the journal and another restart didn't help, but raising the limit did. It didn't happen at 256 MB with longer messages.

### For the owner to decide

The documents allow these or leave them open, but each could hurt a user. I saw them all.
- **A full server takes more than its memory limit to start.** With the data of bug 1, it peaked at 158 MB under `STET_MEMORY=128M`, and at 1.4 GB under `1G`, twice what it used before the restart. A container of that size would probably kill it at every start, though I couldn't try one. README.md only says to allow 32 MB.
- **Pins miss words in some everyday forms.** With `timeout`, `denied`, `404` and `500` pinned, each of these pairs shares a group:
  - Python's bytes: `server replied b'timeout'` and `server replied b'denied'`.
  - JSON inside a string: `upstream said "{\"error\":\"timeout\"}"`, and the same with `denied`.
  - A line break that's written as a backslash and `n`: `failed:\ntimeout` and `failed:\ndenied`. With no pins, so do `failed: connection\nrefused` and `failed: disk\nfull`.
  - A dash before a code: `请求失败-404` and `请求失败-500`.
  - Korean and Thai, where letters touch a number: `상태 코드 404를 받았습니다` and `상태 코드 500을 받았습니다`, or `ผิดพลาด รหัส404` and `ผิดพลาด รหัส500`.
- **`_`, `%` or `/` with no letter or digit counts as a word,** which weakens rule 5. `___ timeout ___` and `___ denied ___` share a group, and so do `___ ORA-00942 ___` and `___ ORA-00001 ___`, though both pairs stay apart with `***`. So do `% Incomplete command` and `% Ambiguous command`. `{} / {}` can be taught, and then takes both `disk / is full` and `bad password for a / b`.
- **A fault that quotes hex bytes takes many numbers,** since a byte such as `AB` is a plain word. `certificate fingerprint does not match: `, followed by a SHA-256 as `5F:EC:EB:…`, took 2,000 numbers with one list of frames, and was `crowded` after 2,370 reports. Teaching its template mended that. With frames, one MAC address took 81 numbers in 10,000 reports, and an IPv6 address took 136.
- **A stalled disk can stop answers to known messages too.** While one sync was held for 25 seconds, some 512 reports of one new failure were enough for that at 64 MB, and 10,000 with no limit. It recovered with the disk. NOTES.md only says that a request waits for its own save.
- **A request that's encoded as JSON twice can log the right token.** That happens if the token has a character that JSON escapes, as Python does with `пароль-оператора`. It's logged as `not_a_request`, with the token's escapes doubled.
- **Some ordinary reports get no number.** `"frames":null`, which Go writes for a nil slice, is `bad_request`, though `"id":null` is accepted. So is a message with half of a surrogate pair, as when JavaScript cuts an emoji in two, and its `detail` names the field as `"*"`.
