// These tests run the real main on a simulated network, disk and clock.
import tasks
import server/scenarios {
  checkpoint, count_writes_containing, power_loss, send_sigterm, set_disk_fault, start, wait,
}
import ./client { fill }
import ./model
import ./scenes/harness {
  Reply, follow_error, grouped, pin, report, send, teach, template_request, templates, token,
  try_forget, try_pin, try_teach, warning, with_server,
}

with scenarios

test "a template widens as its words vary, and another failure starts a new one" {
  with_server(() => {
    expect report("user ann has 5 tries").text
      == `{"group":1,"template":"user ann has 5 tries","values":[]}`
    expect report("user ann has 4 tries").text
      == `{"group":1,"template":"user ann has {} tries","values":["4"]}`
    expect report("user bo has 4 tries").text
      == `{"group":1,"template":"user {} has {} tries","values":["bo","4"]}`
    expect report("disk sda lost 4 blocks").text
      == `{"group":2,"template":"disk sda lost 4 blocks","values":[]}`
  })
}

test "a client gets its exact message back, however odd" {
  with_server(() => {
    for odd in [`{}`, `}{{`, "\"\\", "\0\r\n\t  ", "e\u{301}\u{2028}\u{feff}", "💥用户"] {
      for count in 1..=2 {
        message = "{odd}{count}{odd} failed {odd}"
        answer = report(message).answer()
        expect fill(answer.template, answer.values) == message
      }
    }
  })
}

test "the server agrees with a model of README.md's rules, across power failures" (seed: u64) {
  with_server(() => {
    var expected = model.Model()
    for step in model.steps(seed) {
      match step {
        :report(sent) => {
          answer = report(sent.message(), sent.frames()).answer()
          expect (answer.group, answer.template, answer.values) == expected.answer(sent)
        }
        :pin(word) => {
          pin(word.text)
          expected.pin(word)
        }
        :restart => {
          power_loss()
          start([])
        }
      }
    }
  })
}

test "the lookalikes of one failure don't put other failures together" {
  with_server(() => {
    for n in 1..=20 { expect report(follow_error(n), ["f"]).group() == n }
    for n in 21..=22 {
      answer = report(follow_error(n), ["f"]).answer()
      expect (answer.group, answer.template) == (21, `user {} can't follow {}`)
    }

    for at, message in ["user table is now locked", "user quota has been exceeded"] {
      expect report(message, ["f"]).answer() == grouped(22 + at, message)
    }
  })
}

test "codes from the same frames mix after 20 groups, until they're pinned" {
  with_server(() => {
    for minute in 0..20 {
      expect report("08:{minute.zero_pad(2)} ORA-00942", ["f"]).group() == minute + 1
    }

    expect report("08:20 ORA-00942", ["f"]).answer()
      == grouped(21, `{}:{} {}`, ["08", "20", "ORA-00942"])

    power_loss()
    start([])
    expect report("09:30 ORA-01017", ["f"]).group() == 21

    pin("ORA-01017")
    expect report("09:30 ORA-01017", ["f"]).answer() == grouped(22, `{}:{} ORA-01017`, ["09", "30"])
    expect report("09:31 disk", ["f"]).answer() == grouped(23, "09:31 disk")
  })
}

test "clients that report at once agree on one number for each failure" {
  with_server(() => {
    messages = ["disk 1 is full", "bad password", "disk 2 is full"]
    numbers = simulate(
      only: [],
      () => tasks.map(messages, message => report(message, client: message).group()),
    )
    expect numbers == [1, 2, 1] or numbers == [2, 1, 2]
  })
}

test "a reply has its request's id, even if it's a refusal" {
  with_server(() => {
    expect send(`{"op":"report","id":"a1","message":"disk full"}`).field("id") == "a1"
    expect send(`{"op":"report","id":"a2"}`).field("id") == "a2"
  })
}

test "messages with different frames get different numbers" {
  with_server(() => {
    numbers = [`["a","b"]`, `["b","a"]`, `["ab"]`, `[]`, `[""]`, `["a","b"]`].map(frames => {
      send(`{"op":"report","message":"disk full","frames":` + frames + "}").group()
    })

    expect numbers == [1, 2, 3, 4, 5, 1]
    expect report("disk full").group() == 4
  })
}

test "a bad request is refused, and takes no number" {
  with_server(() => {
    for request in [
      `{"op":"forget"}`,
      `{"op":7}`,
      `{"op":"report"}`,
      `{"op":"report","message":"x","id":"a","id":"b"}`,
      `{"op":"report","message":7}`,
      `{"op":"report","message":"half a character: \ud800"}`,
      `{"op":"report","message":"x","frame":["a"]}`,
      `{"op":"report","message":"x","id":7}`,
    ] {
      expect send(request).error() == "bad_request"
    }

    expect report("x".repeat(8_193)).error() == "bad_request"
    expect report("x".repeat(8_192)).group() == 1
  })
}

test "a request is refused if any one of its fields has the wrong type, or is there twice" {
  with_server(() => {
    fields = each<List<(Text, Text)>>(
      [("op", `"report"`), ("id", `"a"`), ("message", `"x"`), ("frames", `["f"]`)],
      [("op", `"pin"`), ("id", `"a"`), ("token", "\"{token}\""), ("word", `"x"`)],
      [("op", `"teach"`), ("id", `"a"`), ("token", "\"{token}\""), ("template", `"x {}"`)],
      [("op", `"forget"`), ("id", `"a"`), ("token", "\"{token}\""), ("template", `"x {}"`)],
      [("op", `"templates"`), ("id", `"a"`), ("token", "\"{token}\""), ("after", `"x"`)],
    )

    for (spoiled, valid) in fields {
      twice = "{valid},\"{spoiled}\":{valid}"
      for bad in ["7", "true", `{}`, "[7]", "[".repeat(200) + "]".repeat(200), twice] {
        members =
          fields.map(((key, value)) => "\"{key}\":" + if key == spoiled { bad } else { value })
        expect send(`{` + members.join(",") + "}").error() == "bad_request"
      }
    }
  })
}

test "a report may have 100 frames, and no more" {
  with_server(() => {
    expect report("disk full", List.filled(101, "f")).error() == "bad_request"

    // The last frame counts as much as the first.
    numbers =
      ["f", "g", "f"].map(last => { report("disk full", List.filled(99, "f") + [last]).group() })

    expect numbers == [1, 2, 1]
  })
}

test "an id may have 128 bytes, and a request with a longer one does nothing" {
  with_server(() => {
    longest = each("x".repeat(128), "é".repeat(64))
    for rest in [
      `"op":"report","message":"disk full"}`,
      `"op":"pin","word":"404","token":"` + token + `"}`,
    ] {
      refusal = send(`{"id":"` + longest + `x",` + rest)
      expect refusal.error() == "bad_request" and refusal.field("id") is none
    }

    reply = send(`{"id":"` + longest + `","op":"report","message":"status 404"}`)
    expect reply.field("id") == longest and reply.group() == 1
    expect report("status 500").group() == 1
  })
}

test "the limits on a message and a pinned word count bytes" {
  with_server(() => {
    expect report("é".repeat(4_096) + "x").error() == "bad_request"
    expect report("é".repeat(4_096)).group() == 1
    expect try_pin("é".repeat(512) + "x").error() == "bad_request"
    pin("é".repeat(512))
  })
}

test "a datagram that isn't a request gets no reply, and nor does a reply" {
  with_server(() => {
    for junk in ["hello", "[]", `{}`, `{"op":`] { expect send(junk).text == "" }
    expect send([0, 1, 255]).text == ""
    expect send(report("disk full").text).text == ""
    expect send(send(`{"op":"forget"}`).text).text == ""
  })
}

test "numbers survive a power failure" {
  with_server(() => {
    expect report("disk full").group() == 1
    expect report("connection refused").group() == 2

    power_loss()
    start([])
    expect report("bad password").group() == 3
    expect report("connection refused").group() == 2
  })
}

test "a pin takes its word out of a group that had mixed it in, and survives a power failure" {
  with_server(() => {
    expect report("the payment was declined").group() == 1
    expect report("the payment was duplicated").group() == 1
    for _ in 0..2 { pin("duplicated") }

    power_loss()
    start([])
    expect report("the payment was duplicated").group() == 2
    expect report("the payment was declined").group() == 1
  })
}

test "a pin holds for a word in color" {
  with_server(() => {
    for word in ["timeout", "denied"] { pin(word) }

    answers = ["timeout", "denied", "slow", "busy"].map(word => {
      report("call to db failed \u{1b}[31m{word}\u{1b}[0m", ["f"]).answer()
    })

    expect answers.map(answer => answer.group) == [1, 2, 3, 3]
    expect answers[3].template == "call to db failed \u{1b}[31m\{\}\u{1b}[0m"
    expect answers[3].values == ["busy"]
  })
}

test "a terminal code is punctuation, unless it's unfinished" {
  with_server(() => {
    expect report("connection \u{1b}[31mrefused\u{1b}[0m", ["f"]).group() == 1
    expect report("connection \u{1b}[31mreset\u{1b}[0m", ["f"]).group() == 2

    label = "\u{1b}[01;31m\u{1b}[Kerror\u{1b}[m"
    expect report("{label} 7", ["f"]).group() == 3
    expect report("{label} 8", ["f"]).answer() == grouped(3, label + ` {}`, ["8"])

    expect report("a \u{1b}[31", ["f"]).group() == 4
    expect report("a \u{1b}[32", ["f"]).answer() == grouped(4, "a \u{1b}[\{\}", ["32"])
  })
}

test "a pin holds for a word that has something invisible beside it" {
  form = each(
    "{warning}W while reading file",
    "\u{feff}W while reading file",
    "call to db failed: W\u{200b}",
    "call to db failed: \u{2068}W\u{2069}",
    "call to db failed: \u{1b}(BW",
    "call to db failed: \u{1b}]8;;http://x/y\u{1b}\\W\u{1b}]8;;\u{1b}\\",
  )

  with_server(() => {
    for word in ["timeout", "denied"] { pin(word) }

    answers =
      ["timeout", "denied", "slow", "busy"].map(word => report(form.replace("W", word)).answer())
    expect answers.map(answer => answer.group) == [1, 2, 3, 3]
    expect answers[3].values == ["busy"]
  })
}

test "something invisible is no word for two failures to have in common" {
  with_server(() => {
    for at, message in [
      "{warning} connection refused",
      "{warning} connection reset",
      "{warning} ORA-00942",
      "{warning} ORA-00001",
      "connection refused\u{1b}(B\u{1b}[m",
      "connection reset\u{1b}(B\u{1b}[m",
    ] {
      expect report(message).group() == at + 1
    }

    expect try_teach(warning + ` {}`).error() == "bad_request"
    for word in ["a\u{200c}b", "cafe\u{301}"] { pin(word) }
    expect try_pin("timeout\u{200b}").error() == "bad_request"
  })
}

test "Chinese between two quoted names isn't a value" {
  set_time_limit(120s)
  (opening, closing) = each(("“", "”"), ("「", "」"), ("\"", "\""), ("'", "'"))
  with_server(() => {
    for (message, number) in [("文件<a.txt>不存在于<docs>", 1), ("文件<a.txt>已存在于<docs>", 2)] {
      expect report(message.replace("<", opening).replace(">", closing)).group() == number
    }

    answer = report("文件{opening}报告{closing}不存在于{opening}文档{closing}").answer()
    expect answer.group == 1 and answer.values == ["报告", "文档"]
    for n in 0..1_100 {
      expect report("{opening}f{n}.txt{closing}不存在于{opening}docs{closing}").group() == 3
    }
  })
}

test "a run of half-width katakana is one word" {
  with_server(() => {
    for word in ["ｴﾗｰ", "テ\u{3099}ータ"] { pin(word) }

    expect report("ｻｰﾊﾞｰ停止").group() == 1
    expect report("ｻｰﾊﾞｰ過負荷").group() == 2
    expect report("ｻｰﾊﾞｰ3停止").group() == 3
    expect report("ｻｰﾊﾞｰ4停止").answer() == grouped(3, `ｻｰﾊﾞｰ{}停止`, ["4"])
  })
}

test "only an operator can pin" {
  with_server(() => {
    for guess in ["", token[1..], "{token}0"] {
      expect try_pin("404", guess).error() == "forbidden"
    }

    expect report("status 404").group() == 1 and report("status 500").group() == 1
  })
}

// Returns the replies that someone gets who doesn't have the token.
fn outsider_replies() -> List<Reply> {
  guesses = ["", "0", "0123456789abcdeF", "1123456789abcdef", "0123456789ABCDEF", "{token} "]
  guesses.map(guess => try_pin("404", guess)) + [
    report("status 404"),
    report("status 500"),
    send(`{"op":"pin","word":"404"}`),
    send(`{"op":"token"}`),
  ]
}

test "an outsider gets the same replies whatever the token is" {
  with_server(() => {
    replies = outsider_replies()
    expect replies.count(reply => reply.error() == "forbidden") == 6

    start([
      "OPERATOR_TOKEN=another-token-of-another-size", "--listen", "127.0.0.1:8090", "--data",
      "other",
    ])
    expect outsider_replies() == replies
  })
}

test "the token is never logged or saved, even if its request fails" {
  with_server(() => {
    since = checkpoint()
    pin("declined")
    expect try_pin("two words").error() == "bad_request"
    expect try_pin("denied", "{token}-mistyped").error() == "forbidden"
    teach(`a {}`)
    expect try_teach("no blank").error() == "bad_request"
    expect templates() == [`a {}`]
    set_disk_fault(:full)
    expect try_pin("denied").error() == "unavailable"
    expect try_forget(`a {}`).error() == "unavailable"

    expect since.was_logged("can't save a change") and count_writes_containing("declined") > 0
    expect since.places_reached(token) == [] and count_writes_containing(token) == 0
    expect not since.output().contains(token)
  })
}

test "only a single word can be pinned" {
  with_server(() => {
    for text in ["", " ", "not found", "timeout:", "x".repeat(1_025)] {
      expect try_pin(text).error() == "bad_request"
    }

    pin("x".repeat(1_024))
  })
}

test "a pin holds from its reply on, whatever was reported at the same time" {
  with_server(() => {
    expect report("status 500").group() == 1
    (_, later) = simulate(
      only: [],
      () => tasks.all(
        () => report("status 404", client: "racer").group(),
        () => {
          pin("404")
          report("status 404").group()
        },
      ),
    )
    expect later == 2
  })
}

test "the server doesn't start without a long token" {
  with_server(() => {
    send_sigterm()
    since = checkpoint()
    start(["OPERATOR_TOKEN={each("", token[1..])}"])
    expect since.exit_codes() == [2]
  })
}

test "with a full disk, known messages are answered and new ones get no number" {
  with_server(() => {
    expect report("bad password").group() == 1
    set_disk_fault(:full)
    expect report("connection refused").error() == "unavailable"
    expect report("bad password").group() == 1

    set_disk_fault(:ok)
    expect report("connection refused").group() == 2
  })
}

test "with a full disk, an operator can still pin a word" {
  with_server(() => {
    expect report("status 500").group() == 1 and report("status 404").group() == 1

    // Unlike `set_disk_fault(:full)`, this lets the store use the room that it had set aside.
    scenarios.main_host().edit_disk(disk => { disk.free_bytes = 0 })
    expect report("connection refused").error() == "unavailable"
    pin("404")

    // The pin holds, though there's no room for the group that its word now needs.
    expect report("status 404").error() == "unavailable"
    expect report("status 500").group() == 1

    power_loss()
    scenarios.main_host().edit_disk(disk => { disk.free_bytes = 100_000_000 })
    start([])
    expect report("status 404").group() == 2
  })
}

test "if the disk takes no writes at all, a new pin is refused and an old one is confirmed" {
  with_server(() => {
    pin("404")
    set_disk_fault(:full)
    expect try_pin("500").error() == "unavailable"
    pin("404")
  })
}

test "a report is answered even if its save outlasts the request's 5 seconds" {
  with_server(() => {
    set_disk_fault(:slow(7s))
    expect send(`{"op":"report","message":"disk full"}`, patience: 60s).group() == 1
  })
}

// Returns each kind of request that needs a save, with its answer, once "status 500" is group 1.
fn each_save() -> (Text, Text) {
  each<(Text, Text)>(
    (`{"op":"report","message":"disk is full"}`, `"template":"disk is full","values":[]}`),
    (`{"op":"report","message":"status 502"}`, `"template":"status {}","values":["502"]}`),
    (`{"op":"pin","word":"404","token":"` + token + `"}`, `{"pinned":"404"}`),
    (template_request("teach", `a {}`), `{"taught":"a {}"}`),
  )
}

test "a request that can't be saved is told to try again, and then succeeds" {
  with_server(() => {
    expect report("status 500").group() == 1
    (request, answer) = each_save()
    set_disk_fault(each<scenarios.DiskFault>(:full, :error))
    expect send(request).error() == "unavailable"

    set_disk_fault(:ok)
    start([])
    expect send(request).text.ends_with(answer)
  })
}

test "however slow a save is, everyone who waits for it gets the answer" {
  with_server(() => {
    expect report("status 500").group() == 1
    (request, answer) = each_save()
    set_disk_fault(:slow(each(1s, 5s, 6s, 20s)))
    replies = tasks.map_index(3, i => {
      wait(100ms * i)
      send(request, "client-{i}", 60s)
    })

    for reply in replies { expect reply.text.ends_with(answer) }
  })
}

test "with DATA_THERE, the server starts with its data and not without" {
  with_server(() => {
    expect report("disk full").group() == 1
    send_sigterm()
    start(["DATA_THERE=1"])
    expect report("bad password").group() == 2

    send_sigterm()
    since = checkpoint()
    start(["--listen", "127.0.0.1:8090", "--data", "mistyped"])
    expect since.exit_codes() == [2] and since.was_logged("DATA_THERE")
  })
}

test "a number isn't told to anyone before it's on disk" {
  with_server(() => {
    set_disk_fault(:slow(2s))
    (numbers, _) = tasks.all(
      () => tasks.map_index(3, i => {
        wait(200ms * i)
        report("bad password", client: "client-{i}").group()
      }),
      () => {
        wait(1s)
        power_loss()
      },
    )
    expect numbers.all(number => number is none)
  })
}

// This runs many times, with a crash, a power loss, a full disk or a failed sync at each step.
test "whatever fails, a number that was given out stays with its failure" {
  with_server(() => {
    messages = ["disk 1 is full", "bad password", "disk 2 is full"]
    numbers = simulate(() => messages.map(message => report(message, client: message).group()))
    newcomer = report("connection refused").group() else panic("the server didn't recover")

    power_loss()
    start([])
    expect report("connection refused").group() == newcomer
    for at, message in messages {
      number = report(message).group() else panic("the server didn't recover")
      expect number != newcomer
      expect numbers[at] is none or numbers[at] == number
    }
  })
}

test "whatever fails, a confirmed pin is kept" {
  with_server(() => {
    expect report("status 500").group() == 1
    reply = simulate(() => try_pin("404"))
    number = report("status 404").group()
    expect number == 2 or (number == 1 and reply.field("pinned") is none)
  })
}

test "a shutdown answers a request that has begun" {
  with_server(() => {
    since = checkpoint()
    set_disk_fault(:slow(1s))
    (number, _) = tasks.all(
      () => report("disk full").group(),
      () => {
        wait(100ms)
        send_sigterm()
      },
    )
    expect number == 1
    expect since.exit_codes() == [0]
  })
}

test "a shutdown refuses a request that the disk holds up, and ends after 10 seconds" {
  with_server(() => {
    since = checkpoint()
    set_disk_fault(:slow(60s))
    (reply, took) = tasks.all(
      () => send(`{"op":"report","message":"disk full"}`, patience: 60s),
      () => {
        wait(100ms)
        began = Clock.monotonic()
        send_sigterm()
        Clock.monotonic() - began
      },
    )
    expect reply.error() == "unavailable"
    expect took < 11s and since.exit_codes() == [0]
  })
}
