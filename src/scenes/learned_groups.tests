// Reports that match no taught template.
import tasks
import server/scenarios { power_loss, start }
import ../client { fill }
import ../model
import ./harness {
  follow_error, grouped, pin, report, send, try_pin, try_teach, warning, with_server,
}

with scenarios

test "a template widens as its words vary, and another failure starts a new one" {
  with_server(() => {
    expect report("user ann has 5 tries").text
      == `{"group":1,"template":"user ann has 5 tries","values":[]}`
    expect report("user ann has 4 tries").text
      == `{"group":1,"template":"user ann has {} tries","values":["4"]}`
    expect report("user bo has 4 tries").text
      == `{"group":1,"template":"user {} has {} tries","values":["bo","4"]}`
    expect report("disk sda lost 4 blocks").text
      == `{"group":2,"template":"disk sda lost 4 blocks","values":[]}`
  })
}

test "a client gets its exact message back, however odd" {
  with_server(() => {
    for odd in [`{}`, `}{{`, "\"\\", "\0\r\n\t  ", "e\u{301}\u{2028}\u{feff}", "💥用户"] {
      for count in 1..=2 {
        message = "{odd}{count}{odd} failed {odd}"
        answer = report(message).answer()
        expect fill(answer.template, answer.values) == message
      }
    }
  })
}

test "messages with different frames get different numbers" {
  with_server(() => {
    numbers = [`["a","b"]`, `["b","a"]`, `["ab"]`, `[]`, `[""]`, `["a","b"]`].map(frames => {
      send(`{"op":"report","message":"disk full","frames":` + frames + "}").group()
    })

    expect numbers == [1, 2, 3, 4, 5, 1]
    expect report("disk full").group() == 4
  })
}

test "the server agrees with a model of README.md's rules, across power failures" (seed: u64) {
  with_server(() => {
    var expected = model.Model()
    for step in model.steps(seed) {
      match step {
        :report(sent) => {
          answer = report(sent.message(), sent.frames()).answer()
          expect (answer.group, answer.template, answer.values) == expected.answer(sent)
        }
        :pin(word) => {
          pin(word.text)
          expected.pin(word)
        }
        :restart => {
          power_loss()
          start([])
        }
      }
    }
  })
}

test "the lookalikes of one failure don't put other failures together" {
  with_server(() => {
    for n in 1..=20 { expect report(follow_error(n), ["f"]).group() == n }
    for n in 21..=22 {
      answer = report(follow_error(n), ["f"]).answer()
      expect (answer.group, answer.template) == (21, `user {} can't follow {}`)
    }

    for at, message in ["user table is now locked", "user quota has been exceeded"] {
      expect report(message, ["f"]).answer() == grouped(22 + at, message)
    }
  })
}

test "codes from the same frames mix after 20 groups, until they're pinned" {
  with_server(() => {
    for minute in 0..20 {
      expect report("08:{minute.zero_pad(2)} ORA-00942", ["f"]).group() == minute + 1
    }

    expect report("08:20 ORA-00942", ["f"]).answer()
      == grouped(21, `{}:{} {}`, ["08", "20", "ORA-00942"])

    power_loss()
    start([])
    expect report("09:30 ORA-01017", ["f"]).group() == 21

    pin("ORA-01017")
    expect report("09:30 ORA-01017", ["f"]).answer() == grouped(22, `{}:{} ORA-01017`, ["09", "30"])
    expect report("09:31 disk", ["f"]).answer() == grouped(23, "09:31 disk")
  })
}

test "clients that report at once agree on one number for each failure" {
  with_server(() => {
    messages = ["disk 1 is full", "bad password", "disk 2 is full"]
    numbers = simulate(
      only: [],
      () => tasks.map(messages, message => report(message, client: message).group()),
    )
    expect numbers == [1, 2, 1] or numbers == [2, 1, 2]
  })
}

// ## What counts as a word

test "a terminal code is punctuation, unless it's unfinished" {
  with_server(() => {
    expect report("connection \u{1b}[31mrefused\u{1b}[0m", ["f"]).group() == 1
    expect report("connection \u{1b}[31mreset\u{1b}[0m", ["f"]).group() == 2

    label = "\u{1b}[01;31m\u{1b}[Kerror\u{1b}[m"
    expect report("{label} 7", ["f"]).group() == 3
    expect report("{label} 8", ["f"]).answer() == grouped(3, label + ` {}`, ["8"])

    expect report("a \u{1b}[31", ["f"]).group() == 4
    expect report("a \u{1b}[32", ["f"]).answer() == grouped(4, "a \u{1b}[\{\}", ["32"])
  })
}

test "something invisible is no word for two failures to have in common" {
  with_server(() => {
    for at, message in [
      "{warning} connection refused",
      "{warning} connection reset",
      "{warning} ORA-00942",
      "{warning} ORA-00001",
      "connection refused\u{1b}(B\u{1b}[m",
      "connection reset\u{1b}(B\u{1b}[m",
    ] {
      expect report(message).group() == at + 1
    }

    expect try_teach(warning + ` {}`).error() == "bad_request"
    for word in ["a\u{200c}b", "cafe\u{301}"] { pin(word) }
    expect try_pin("timeout\u{200b}").error() == "bad_request"
  })
}

test "Chinese between two quoted names isn't a value" {
  set_time_limit(120s)
  (opening, closing) = each(("“", "”"), ("「", "」"), ("\"", "\""), ("'", "'"))
  with_server(() => {
    for (message, number) in [("文件<a.txt>不存在于<docs>", 1), ("文件<a.txt>已存在于<docs>", 2)] {
      expect report(message.replace("<", opening).replace(">", closing)).group() == number
    }

    answer = report("文件{opening}报告{closing}不存在于{opening}文档{closing}").answer()
    expect answer.group == 1 and answer.values == ["报告", "文档"]
    for n in 0..1_100 {
      expect report("{opening}f{n}.txt{closing}不存在于{opening}docs{closing}").group() == 3
    }
  })
}

test "a run of half-width katakana is one word" {
  with_server(() => {
    for word in ["ｴﾗｰ", "テ\u{3099}ータ"] { pin(word) }

    expect report("ｻｰﾊﾞｰ停止").group() == 1
    expect report("ｻｰﾊﾞｰ過負荷").group() == 2
    expect report("ｻｰﾊﾞｰ3停止").group() == 3
    expect report("ｻｰﾊﾞｰ4停止").answer() == grouped(3, `ｻｰﾊﾞｰ{}停止`, ["4"])
  })
}
