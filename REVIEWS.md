# Reviews

## 2027-01-07, at 95e4e38

I tried the built server with broken and odd JSON, the largest requests and replies, and messages with emoji, terminal codes, Chinese and Japanese. I also raced 16 clients through 25 kills and restarts, damaged, linked and replaced the data folder, started a second server on it, and filled 32 to 128 MB of memory. I compared some 34,000 taught matches and 600 log lines with models of my own. Every reply that I filled in gave back its message, no race or crash moved or reused a number, and no report took long.

### Bugs

Each case starts on an empty server, and has no frames.

**1. Chinese or Japanese text between two quoted names varies freely, so opposite failures share a number.**
- Input: report `文件“a.txt”不存在于“docs”` (the file doesn't exist in docs), and then `文件“a.txt”已存在于“docs”` (it already exists there).
- Right answer: two groups. The word that differs is outside the quotes, so by README.md it's plain, and it takes two plain words that don't vary. There's only one. With a space on each side of that word, they do get two groups.
- It did: gave both group 1, with the template `文件“a.txt”{}“docs”`. The same happens with `"…"` and `「…」`.
- The reverse happens too. `“f0.txt”不存在于“docs”`, with `f1.txt` and so on, is one fault that differs only in a value, and should have one group. It took 1,000 numbers, and was then `crowded`.

**2. An invisible character, such as the one in `⚠️`, gets past pins and puts different failures together.** `⚠️` is U+26A0 U+FE0F, as it's usually typed.
- Input: pin `timeout` and `denied`. Report `⚠️timeout while reading file`, and then `⚠️denied while reading file`.
- Right answer: two groups, since messages with different pinned words never share one (SPEC.md). Without the U+FE0F they get two.
- It did: gave both group 1, with the value U+FE0F `denied`. The same happens with a byte order mark (U+FEFF) in place of the emoji, and with `404` and `500` pinned and written between the direction marks U+2068 and U+2069.
- With no pins, `⚠️ connection refused` and `⚠️ connection reset` share a group, though README.md gives that pair as one that stays apart, and it does after `❌`. `⚠️ ORA-00942` and `⚠️ ORA-00001` share one too, whose template `⚠️ {}` has no word left. `⚠️ {}` can also be taught, against rule 5, while `❌ {}` is refused.

**3. A word in half-width katakana can't be pinned, and its failures are put together.**
- Input: pin `ｴﾗｰ`. Report `ｻｰﾊﾞｰ停止` (server stopped), and then `ｻｰﾊﾞｰ過負荷` (server overloaded).
- Right answer: the pin is confirmed, and there are two groups, since a run of Japanese letters is one word (README.md and NOTES.md). That's what happens with `エラー` and `サーバー`.
- It did: refused the pin as `bad_request`, "must be one word", and gave both reports group 1, with the template `ｻｰﾊﾞｰ{}`. It also refused to pin `データ` in decomposed form (with U+3099).

### For the owner to decide

The documents allow most of these, but each could hurt a user. I saw them all.
- **Only codes that begin with `ESC[` are punctuation.** `tput sgr0` on xterm prints `ESC(B ESC[m`, and with that at their end, `connection refused` and `connection reset` share a group. Pinned words share one too if they come straight after `ESC(B`, or are the text of a terminal link (`ESC]8;;…`). Rule 2 says "colored or not".
- **A flood can still fill the disk with log lines.** Once memory is full, which any sender can bring about, each new failure writes `can't save a change: memory is full`, with no limit. One sender got 99,864 such lines (3.6 MB) in under 2 seconds, beside 40 `refused` lines. The ticket said to leave that line alone.
- **Secrets can reach the log and the data.** A refused `{"op":"pin","Token":"…"}` logs a token that has one wrong letter, and a refused report logs any password in its first 200 bytes. A report whose message holds the real token is saved with it, though rule 6 says that it's never saved.
- **Numbers can be given out again** if the data is cut short after a crash, even with `DATA_THERE=1`. With 33 of 50 groups cut off, the log only said that 52 bytes were being removed. Also, when I swapped the folder for a fresh copy while the server ran, it confirmed one more group, 51, before it began to say `unavailable`. After a restart, 51 went to another failure.
- **One Chinese fault can block others.** `用户X不存在`, with a Chinese name for X, took 2,000 numbers even with `用户{}不存在` taught. Then the unrelated `磁盘已满`, from the same frames, was `crowded`.
- **Different failures mix after 20 groups with the same frames.** `connection refused` and `connection reset` then share `connection {}`, and `5 ORA-00001` and `99 ORA-00942` share a catch-all. Pinning `timeout` and `denied` doesn't part `db.timeout` from `db.denied`.
- **Over IPv6, a datagram of more than 65,507 bytes gets no reply and no `refused` line,** even if it's a valid report. README.md doesn't give that limit.
