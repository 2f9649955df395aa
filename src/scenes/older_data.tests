// Earlier builds wrote the folders in golden/, and gave these answers. If a change fails these
// tests, it would renumber the failures on every server that's running. So don't write the files
// again: mend the change, or have it convert the saved groups.
import server/scenarios { power_loss, send_sigterm, start }
import ../client { fill }
import ./harness {
  follow_error, forget, grouped, report, teach, templates, try_forget, warning, with_server,
}

with scenarios

const first_release = embed "../golden/first-release/"

// Each has a group's number, a message, its frames and its template.
const first_answers: List<(Int, Text, List<Text>, Text)> = [
  (1, "", [], ""),
  (2, "disk full", [], "disk full"),
  (3, "disk full", [""], "disk full"),
  (4, "disk full", ["save", "main"], "disk full"),
  (5, "disk full", ["main", "save"], "disk full"),
  (6, "disk full", ["savemain"], "disk full"),
  (7, "disk full", ["Café::保存 (a.rs:7)"], "disk full"),
  (8, "order 18 got status 502", ["charge"], `order {} got status {}`),
  (9, "order 19 got status 404", ["charge"], "order 19 got status 404"),
  (10, "ann lost keys", [], `{} lost keys`),
  (10, "bo lost keys", [], `{} lost keys`),
  (11, "bo lost hope", [], `bo lost {}`),
  (12, "KeyError: 'color'", [], `KeyError: '{}'`),
  (13, "no “bag” in «car»", [], `no “{}” in «{}»`),
  (14, `can't open /b or D:\b for c@d.org`, [], `can't open {} or {}:{} for {}`),
  (
    15,
    "read-only java.io.File NOT_FOUND at 8%, -6 +2.5e-9",
    [],
    `read-only java.io.File NOT_FOUND at {}, {} {}`,
  ),
  (16, "用户45不存在", [], `用户{}不存在`),
  (17, "サーバーdb2に接続できません。", [], `サーバー{}に接続できません。`),
  (18, " Zoë’s 💥 \{2\}\t$x\r\n", [], " Zoë’s 💥 \{\{\{\}\}\}\t$x\r\n"),
  (19, "ax can't follow ay", ["follow"], "ax can't follow ay"),
  (38, "tx can't follow ty", ["follow"], "tx can't follow ty"),
  (39, "ann can't follow bo", ["follow"], `{} can't follow {}`),
]

test "messages keep the numbers and templates that the first release gave them" {
  with_server(files: first_release, () => {
    for (number, message, frames, template) in first_answers {
      answer = report(message, frames).answer()
      expect (answer.group, answer.template) == (number, template)
      expect fill(answer.template, answer.values) == message
    }

    expect report("never seen before").group() == 40
  })
}

test "the first release's pins still hold, and its groups still widen" {
  with_server(files: first_release, () => {
    expect report("order 404 got status 500", ["charge"]).text
      == `{"group":40,"template":"order 404 got status 500","values":[]}`
    expect report("order 20 got status 404", ["charge"]).text
      == `{"group":9,"template":"order {} got status 404","values":["20"]}`
  })
}

test "teaching takes the first release's messages only until it's forgotten, and minds its pins" {
  with_server(files: first_release, () => {
    messages = ["order 18 got status 502", "order 19 got status 404"]
    teach(`order {}`)
    expect messages.map(message => report(message, ["charge"]).group()) == [40, 41]
    expect report("never seen before").group() == 42

    forget(`order {}`)
    expect messages.map(message => report(message, ["charge"]).group()) == [8, 9]
  })
}

// This build pinned `timeout` and `denied`. It gave group 1 to "call to db failed" with either word
// in red, 2 to "a ESC[31m" and "a ESC[31", 3 to "b ESC[1;31", and 4 to "disk full".
const before_terminal_codes = embed "../golden/before-terminal-codes/"

test "a message with a terminal code gets a new number once, and no other message does" {
  with_server(files: before_terminal_codes, () => {
    for _ in 0..2 {
      expect report("call to db failed \u{1b}[31mtimeout\u{1b}[0m", ["f"]).group() == 5
      expect report("call to db failed \u{1b}[31mdenied\u{1b}[0m", ["f"]).group() == 6
      expect report("a \u{1b}[31m", ["f"]).group() == 7
      expect report("a \u{1b}[31", ["f"]).group() == 2
      expect report("b \u{1b}[1;31", ["f"]).group() == 3
      expect report("disk full", ["f"]).group() == 4

      power_loss()
      start([])
    }
  })
}

// This build was sent the 54 messages below, in order.
const before_catch_alls = embed "../golden/before-catch-alls/"

test "groups that today's rules wouldn't start keep their messages, and count toward the 20" {
  with_server(files: before_catch_alls, () => {
    for _ in 0..2 {
      for n in 1..=30 { expect report("'k{n}'", ["f"]).group() == n }
      for n in 1..=22 {
        expect report(follow_error(n), ["f"]).group() == 30 + min(n, 21)
      }

      expect report("user table is now locked", ["f"]).group() == 52
      expect report("user quota has been exceeded", ["f"]).group() == 52
      expect report("'k31'", ["f"]).answer() == grouped(53, `'{}'`, ["k31"])
    }
  })
}

// This build was taught `⚠️ bad payload {}` and `⚠️ {}`, and gave the messages below groups 1 to 4.
const before_invisible_punctuation = embed "../golden/before-invisible-punctuation/"

test "a saved template keeps its number, but matches nothing if it's no longer valid" {
  with_server(files: before_invisible_punctuation, () => {
    for _ in 0..2 {
      expect report("{warning} bad payload x").group() == 1
      expect report("disk full").group() == 2
      expect report("call to db failed: timeout\u{200b}").group() == 5
      expect report("{warning} no route").group() == 6
      expect templates() == [warning + ` bad payload {}`, warning + ` {}`]

      power_loss()
      start([])
    }
  })
}

test "a template that's no longer valid can be forgotten, by an operator, and more than once" {
  with_server(files: before_invisible_punctuation, () => {
    for _ in 0..2 {
      expect try_forget(warning + ` {}`, "wrong").error() == "forbidden"
      forget(warning + ` {}`)
      expect templates() == [warning + ` bad payload {}`]
    }
  })
}

// This build pinned U+200B, "denied" with U+200B after it, and "404". It was taught `got {}`,
// `ESC(B {}`, `x {}` with U+16FF0 after it, and the templates of groups 1 to 3. It gave out:
//
//     1 ⚠️timeout in {}    5 got 404                              9 文件“{}”丢失
//     2 ESC(Bfailed {}     6 call to db failed: denied<200B>     10 文件“a.txt”{}“docs”
//     3 ｻｰﾊﾞｰ停止 {}       7 call to db failed: slow             11 ｻｰﾊﾞｰ{}
//     4 got {}             8 cafe<0301> a<200C>b
const before_new_words = embed "../golden/before-new-words/"

test "saved templates whose words have changed keep their numbers, and are only saved again once" {
  with_server(files: before_new_words, () => {
    for _ in 0..2 {
      expect report("{warning}timeout in the cache").group() == 1
      expect report("\u{1b}(Bfailed once more").group() == 2
      expect report("ｻｰﾊﾞｰ停止 the cache").group() == 3
      expect report("cafe\u{301} a\u{200c}b").group() == 8

      power_loss()
      scenarios.main_host().edit_disk(disk => { disk.free_bytes = 0 })
      start([])
    }
  })
}

test "whatever fails in the first start after an upgrade, a saved template keeps its number" {
  with_server(() => {
    send_sigterm()
    scenarios.main_host().edit_disk(disk => {
      for (path, contents) in before_new_words { disk.files[path] = copy contents }
    })

    number = simulate(() => {
      start([])
      report("\u{1b}(Bfailed once more").group()
    })

    expect number is none or number == 2
    power_loss()
    start([])
    expect report("\u{1b}(Bfailed once more").group() == 2
  })
}

test "a saved pin holds, but matches nothing if it's no longer a word" {
  with_server(files: before_new_words, () => {
    expect report("got a 404").answer() == grouped(5, `got {}404`, ["a "])
    for value in ["\u{200b}", "用\u{200b}用", "denied\u{200b}"] {
      expect report("got {value}").answer() == grouped(4, `got {}`, [value])
    }

    // The group that such a pin kept apart still takes no other group's messages.
    expect report("call to db failed: slow").group() == 7
    expect report("call to db failed: denied\u{200b}").group() == 12
  })
}

test "every saved template can be forgotten, whatever has made it invalid" {
  with_server(files: before_new_words, () => {
    expect templates().size == 6
    for template in templates() { forget(template) }
    expect templates() == []
  })
}

test "different failures that shared a number each get a new one, and quoted names keep theirs" {
  with_server(files: before_new_words, () => {
    for _ in 0..2 {
      expect report("文件“a.txt”不存在于“docs”").group() == 12
      expect report("文件“a.txt”已存在于“docs”").group() == 13
      expect report("ｻｰﾊﾞｰ故障").group() == 14
      expect report("ｻｰﾊﾞｰ過負荷").group() == 15
      expect report("文件“报告”丢失").group() == 9
    }
  })
}

// This build pinned `404`, was taught `call {} failed: {}`, and gave these reports groups 1 to 5.
const before_tidying = embed "../golden/before-tidying/"

test "a taught template's groups, and those that differ in a terminal code, keep their hashes" {
  reports: List<(Text, List<Text>)> = [
    ("call db failed: no route", ["a", "b"]),
    ("call db failed: status 404", ["a", "b"]),
    ("call db failed: no route", ["b", "a"]),
    ("\u{1b}[1wdisk full", []),
    ("\u{1b}[31mdisk full", []),
  ]

  with_server(files: before_tidying, () => {
    numbers = reports.reversed().map(((message, frames)) => report(message, frames).group())
    expect numbers == [5, 4, 3, 2, 1]
    expect report("never seen before").group() == 6
  })
}
