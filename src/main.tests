// These tests run the real main on a simulated network, disk and clock.
import json
import tasks
import server/scenarios {
  checkpoint, count_writes_containing, power_loss, send_sigterm, set_disk_fault, start,
  udp_connect_to, udp_listen_at, wait, write_bytes,
}
import ./client { fill }
import ./model { name }
import ./protocol
import ./scenes/harness {
  Reply, forget, grouped, pin, report, send, teach, template_request, templates, token, try_forget,
  try_pin, try_teach, with_server,
}
import ./taught_model

with scenarios

test "a template widens as its words vary, and another failure starts a new one" {
  with_server(() => {
    expect report("user ann has 5 tries").text
      == `{"group":1,"template":"user ann has 5 tries","values":[]}`
    expect report("user ann has 4 tries").text
      == `{"group":1,"template":"user ann has {} tries","values":["4"]}`
    expect report("user bo has 4 tries").text
      == `{"group":1,"template":"user {} has {} tries","values":["bo","4"]}`
    expect report("disk sda lost 4 blocks").text
      == `{"group":2,"template":"disk sda lost 4 blocks","values":[]}`
  })
}

test "a client gets its exact message back, however odd" {
  with_server(() => {
    for odd in [`{}`, `}{{`, "\"\\", "\0\r\n\t  ", "e\u{301}\u{2028}\u{feff}", "💥用户"] {
      for count in 1..=2 {
        message = "{odd}{count}{odd} failed {odd}"
        answer = report(message).answer()
        expect fill(answer.template, answer.values) == message
      }
    }
  })
}

test "the server agrees with a model of README.md's rules, across power failures" (seed: u64) {
  with_server(() => {
    var expected = model.Model()
    for step in model.steps(seed) {
      match step {
        :report(sent) => {
          answer = report(sent.message(), sent.frames()).answer()
          expect (answer.group, answer.template, answer.values) == expected.answer(sent)
        }
        :pin(word) => {
          pin(word.text)
          expected.pin(word)
        }
        :restart => {
          power_loss()
          start([])
        }
      }
    }
  })
}

fn follow_error(n: Int) -> Text { "user {name(2 * n)} can't follow {name(2 * n + 1)}" }

test "the lookalikes of one failure don't put other failures together" {
  with_server(() => {
    for n in 1..=20 { expect report(follow_error(n), ["f"]).group() == n }
    for n in 21..=22 {
      answer = report(follow_error(n), ["f"]).answer()
      expect (answer.group, answer.template) == (21, `user {} can't follow {}`)
    }

    for at, message in ["user table is now locked", "user quota has been exceeded"] {
      expect report(message, ["f"]).answer() == grouped(22 + at, message)
    }
  })
}

test "codes from the same frames mix after 20 groups, until they're pinned" {
  with_server(() => {
    for minute in 0..20 {
      expect report("08:{minute.zero_pad(2)} ORA-00942", ["f"]).group() == minute + 1
    }

    expect report("08:20 ORA-00942", ["f"]).answer()
      == grouped(21, `{}:{} {}`, ["08", "20", "ORA-00942"])

    power_loss()
    start([])
    expect report("09:30 ORA-01017", ["f"]).group() == 21

    pin("ORA-01017")
    expect report("09:30 ORA-01017", ["f"]).answer() == grouped(22, `{}:{} ORA-01017`, ["09", "30"])
    expect report("09:31 disk", ["f"]).answer() == grouped(23, "09:31 disk")
  })
}

test "clients that report at once agree on one number for each failure" {
  with_server(() => {
    messages = ["disk 1 is full", "bad password", "disk 2 is full"]
    numbers = simulate(
      only: [],
      () => tasks.map(messages, message => report(message, client: message).group()),
    )
    expect numbers == [1, 2, 1] or numbers == [2, 1, 2]
  })
}

test "a reply has its request's id, even if it's a refusal" {
  with_server(() => {
    expect send(`{"op":"report","id":"a1","message":"disk full"}`).field("id") == "a1"
    expect send(`{"op":"report","id":"a2"}`).field("id") == "a2"
  })
}

test "messages with different frames get different numbers" {
  with_server(() => {
    numbers = [`["a","b"]`, `["b","a"]`, `["ab"]`, `[]`, `[""]`, `["a","b"]`].map(frames => {
      send(`{"op":"report","message":"disk full","frames":` + frames + "}").group()
    })

    expect numbers == [1, 2, 3, 4, 5, 1]
    expect report("disk full").group() == 4
  })
}

test "a bad request is refused, and takes no number" {
  with_server(() => {
    for request in [
      `{"op":"forget"}`,
      `{"op":7}`,
      `{"op":"report"}`,
      `{"op":"report","message":"x","id":"a","id":"b"}`,
      `{"op":"report","message":7}`,
      `{"op":"report","message":"half a character: \ud800"}`,
      `{"op":"report","message":"x","frame":["a"]}`,
      `{"op":"report","message":"x","id":7}`,
    ] {
      expect send(request).error() == "bad_request"
    }

    expect report("x".repeat(8_193)).error() == "bad_request"
    expect report("x".repeat(8_192)).group() == 1
  })
}

test "a request is refused if any one of its fields has the wrong type, or is there twice" {
  with_server(() => {
    fields = each<List<(Text, Text)>>(
      [("op", `"report"`), ("id", `"a"`), ("message", `"x"`), ("frames", `["f"]`)],
      [("op", `"pin"`), ("id", `"a"`), ("token", "\"{token}\""), ("word", `"x"`)],
      [("op", `"teach"`), ("id", `"a"`), ("token", "\"{token}\""), ("template", `"x {}"`)],
      [("op", `"forget"`), ("id", `"a"`), ("token", "\"{token}\""), ("template", `"x {}"`)],
      [("op", `"templates"`), ("id", `"a"`), ("token", "\"{token}\""), ("after", `"x"`)],
    )

    for (spoiled, valid) in fields {
      twice = "{valid},\"{spoiled}\":{valid}"
      for bad in ["7", "true", `{}`, "[7]", "[".repeat(200) + "]".repeat(200), twice] {
        members =
          fields.map(((key, value)) => "\"{key}\":" + if key == spoiled { bad } else { value })
        expect send(`{` + members.join(",") + "}").error() == "bad_request"
      }
    }
  })
}

test "a report may have 100 frames, and no more" {
  with_server(() => {
    expect report("disk full", List.filled(101, "f")).error() == "bad_request"

    // The last frame counts as much as the first.
    numbers =
      ["f", "g", "f"].map(last => { report("disk full", List.filled(99, "f") + [last]).group() })

    expect numbers == [1, 2, 1]
  })
}

test "an id may have 128 bytes, and a request with a longer one does nothing" {
  with_server(() => {
    longest = each("x".repeat(128), "é".repeat(64))
    for rest in [
      `"op":"report","message":"disk full"}`,
      `"op":"pin","word":"404","token":"` + token + `"}`,
    ] {
      refusal = send(`{"id":"` + longest + `x",` + rest)
      expect refusal.error() == "bad_request" and refusal.field("id") is none
    }

    reply = send(`{"id":"` + longest + `","op":"report","message":"status 404"}`)
    expect reply.field("id") == longest and reply.group() == 1
    expect report("status 500").group() == 1
  })
}

test "the limits on a message and a pinned word count bytes" {
  with_server(() => {
    expect report("é".repeat(4_096) + "x").error() == "bad_request"
    expect report("é".repeat(4_096)).group() == 1
    expect try_pin("é".repeat(512) + "x").error() == "bad_request"
    pin("é".repeat(512))
  })
}

test "a datagram that isn't a request gets no reply, and nor does a reply" {
  with_server(() => {
    for junk in ["hello", "[]", `{}`, `{"op":`] { expect send(junk).text == "" }
    expect send([0, 1, 255]).text == ""
    expect send(report("disk full").text).text == ""
    expect send(send(`{"op":"forget"}`).text).text == ""
  })
}

test "numbers survive a power failure" {
  with_server(() => {
    expect report("disk full").group() == 1
    expect report("connection refused").group() == 2

    power_loss()
    start([])
    expect report("bad password").group() == 3
    expect report("connection refused").group() == 2
  })
}

test "a pin takes its word out of a group that had mixed it in, and survives a power failure" {
  with_server(() => {
    expect report("the payment was declined").group() == 1
    expect report("the payment was duplicated").group() == 1
    for _ in 0..2 { pin("duplicated") }

    power_loss()
    start([])
    expect report("the payment was duplicated").group() == 2
    expect report("the payment was declined").group() == 1
  })
}

test "a pin holds for a word in color" {
  with_server(() => {
    for word in ["timeout", "denied"] { pin(word) }

    answers = ["timeout", "denied", "slow", "busy"].map(word => {
      report("call to db failed \u{1b}[31m{word}\u{1b}[0m", ["f"]).answer()
    })

    expect answers.map(answer => answer.group) == [1, 2, 3, 3]
    expect answers[3].template == "call to db failed \u{1b}[31m\{\}\u{1b}[0m"
    expect answers[3].values == ["busy"]
  })
}

test "a terminal code is punctuation, unless it's unfinished" {
  with_server(() => {
    expect report("connection \u{1b}[31mrefused\u{1b}[0m", ["f"]).group() == 1
    expect report("connection \u{1b}[31mreset\u{1b}[0m", ["f"]).group() == 2

    label = "\u{1b}[01;31m\u{1b}[Kerror\u{1b}[m"
    expect report("{label} 7", ["f"]).group() == 3
    expect report("{label} 8", ["f"]).answer() == grouped(3, label + ` {}`, ["8"])

    expect report("a \u{1b}[31", ["f"]).group() == 4
    expect report("a \u{1b}[32", ["f"]).answer() == grouped(4, "a \u{1b}[\{\}", ["32"])
  })
}

const warning = "\u{26a0}\u{fe0f}"

test "a pin holds for a word that has something invisible beside it" {
  form = each(
    "{warning}W while reading file",
    "\u{feff}W while reading file",
    "call to db failed: W\u{200b}",
    "call to db failed: \u{2068}W\u{2069}",
    "call to db failed: \u{1b}(BW",
    "call to db failed: \u{1b}]8;;http://x/y\u{1b}\\W\u{1b}]8;;\u{1b}\\",
  )

  with_server(() => {
    for word in ["timeout", "denied"] { pin(word) }

    answers =
      ["timeout", "denied", "slow", "busy"].map(word => report(form.replace("W", word)).answer())
    expect answers.map(answer => answer.group) == [1, 2, 3, 3]
    expect answers[3].values == ["busy"]
  })
}

test "something invisible is no word for two failures to have in common" {
  with_server(() => {
    for at, message in [
      "{warning} connection refused",
      "{warning} connection reset",
      "{warning} ORA-00942",
      "{warning} ORA-00001",
      "connection refused\u{1b}(B\u{1b}[m",
      "connection reset\u{1b}(B\u{1b}[m",
    ] {
      expect report(message).group() == at + 1
    }

    expect try_teach(warning + ` {}`).error() == "bad_request"
    for word in ["a\u{200c}b", "cafe\u{301}"] { pin(word) }
    expect try_pin("timeout\u{200b}").error() == "bad_request"
  })
}

test "Chinese between two quoted names isn't a value" {
  set_time_limit(120s)
  (opening, closing) = each(("“", "”"), ("「", "」"), ("\"", "\""), ("'", "'"))
  with_server(() => {
    for (message, number) in [("文件<a.txt>不存在于<docs>", 1), ("文件<a.txt>已存在于<docs>", 2)] {
      expect report(message.replace("<", opening).replace(">", closing)).group() == number
    }

    answer = report("文件{opening}报告{closing}不存在于{opening}文档{closing}").answer()
    expect answer.group == 1 and answer.values == ["报告", "文档"]
    for n in 0..1_100 {
      expect report("{opening}f{n}.txt{closing}不存在于{opening}docs{closing}").group() == 3
    }
  })
}

test "a run of half-width katakana is one word" {
  with_server(() => {
    for word in ["ｴﾗｰ", "テ\u{3099}ータ"] { pin(word) }

    expect report("ｻｰﾊﾞｰ停止").group() == 1
    expect report("ｻｰﾊﾞｰ過負荷").group() == 2
    expect report("ｻｰﾊﾞｰ3停止").group() == 3
    expect report("ｻｰﾊﾞｰ4停止").answer() == grouped(3, `ｻｰﾊﾞｰ{}停止`, ["4"])
  })
}

test "only an operator can pin" {
  with_server(() => {
    for guess in ["", token[1..], "{token}0"] {
      expect try_pin("404", guess).error() == "forbidden"
    }

    expect report("status 404").group() == 1 and report("status 500").group() == 1
  })
}

// Returns the replies that someone gets who doesn't have the token.
fn outsider_replies() -> List<Reply> {
  guesses = ["", "0", "0123456789abcdeF", "1123456789abcdef", "0123456789ABCDEF", "{token} "]
  guesses.map(guess => try_pin("404", guess)) + [
    report("status 404"),
    report("status 500"),
    send(`{"op":"pin","word":"404"}`),
    send(`{"op":"token"}`),
  ]
}

test "an outsider gets the same replies whatever the token is" {
  with_server(() => {
    replies = outsider_replies()
    expect replies.count(reply => reply.error() == "forbidden") == 6

    start([
      "OPERATOR_TOKEN=another-token-of-another-size", "--listen", "127.0.0.1:8090", "--data",
      "other",
    ])
    expect outsider_replies() == replies
  })
}

test "the token is never logged or saved, even if its request fails" {
  with_server(() => {
    since = checkpoint()
    pin("declined")
    expect try_pin("two words").error() == "bad_request"
    expect try_pin("denied", "{token}-mistyped").error() == "forbidden"
    teach(`a {}`)
    expect try_teach("no blank").error() == "bad_request"
    expect templates() == [`a {}`]
    set_disk_fault(:full)
    expect try_pin("denied").error() == "unavailable"
    expect try_forget(`a {}`).error() == "unavailable"

    expect since.was_logged("can't save a change") and count_writes_containing("declined") > 0
    expect since.places_reached(token) == [] and count_writes_containing(token) == 0
    expect not since.output().contains(token)
  })
}

test "only a single word can be pinned" {
  with_server(() => {
    for text in ["", " ", "not found", "timeout:", "x".repeat(1_025)] {
      expect try_pin(text).error() == "bad_request"
    }

    pin("x".repeat(1_024))
  })
}

test "a pin holds from its reply on, whatever was reported at the same time" {
  with_server(() => {
    expect report("status 500").group() == 1
    (_, later) = simulate(
      only: [],
      () => tasks.all(
        () => report("status 404", client: "racer").group(),
        () => {
          pin("404")
          report("status 404").group()
        },
      ),
    )
    expect later == 2
  })
}

test "the server doesn't start without a long token" {
  with_server(() => {
    send_sigterm()
    since = checkpoint()
    start(["OPERATOR_TOKEN={each("", token[1..])}"])
    expect since.exit_codes() == [2]
  })
}

test "with a full disk, known messages are answered and new ones get no number" {
  with_server(() => {
    expect report("bad password").group() == 1
    set_disk_fault(:full)
    expect report("connection refused").error() == "unavailable"
    expect report("bad password").group() == 1

    set_disk_fault(:ok)
    expect report("connection refused").group() == 2
  })
}

test "with a full disk, an operator can still pin a word" {
  with_server(() => {
    expect report("status 500").group() == 1 and report("status 404").group() == 1

    // Unlike `set_disk_fault(:full)`, this lets the store use the room that it had set aside.
    scenarios.main_host().edit_disk(disk => { disk.free_bytes = 0 })
    expect report("connection refused").error() == "unavailable"
    pin("404")

    // The pin holds, though there's no room for the group that its word now needs.
    expect report("status 404").error() == "unavailable"
    expect report("status 500").group() == 1

    power_loss()
    scenarios.main_host().edit_disk(disk => { disk.free_bytes = 100_000_000 })
    start([])
    expect report("status 404").group() == 2
  })
}

test "if the disk takes no writes at all, a new pin is refused and an old one is confirmed" {
  with_server(() => {
    pin("404")
    set_disk_fault(:full)
    expect try_pin("500").error() == "unavailable"
    pin("404")
  })
}

test "a report is answered even if its save outlasts the request's 5 seconds" {
  with_server(() => {
    set_disk_fault(:slow(7s))
    expect send(`{"op":"report","message":"disk full"}`, patience: 60s).group() == 1
  })
}

// Returns each kind of request that needs a save, with its answer, once "status 500" is group 1.
fn each_save() -> (Text, Text) {
  each<(Text, Text)>(
    (`{"op":"report","message":"disk is full"}`, `"template":"disk is full","values":[]}`),
    (`{"op":"report","message":"status 502"}`, `"template":"status {}","values":["502"]}`),
    (`{"op":"pin","word":"404","token":"` + token + `"}`, `{"pinned":"404"}`),
    (template_request("teach", `a {}`), `{"taught":"a {}"}`),
  )
}

test "a request that can't be saved is told to try again, and then succeeds" {
  with_server(() => {
    expect report("status 500").group() == 1
    (request, answer) = each_save()
    set_disk_fault(each<scenarios.DiskFault>(:full, :error))
    expect send(request).error() == "unavailable"

    set_disk_fault(:ok)
    start([])
    expect send(request).text.ends_with(answer)
  })
}

test "however slow a save is, everyone who waits for it gets the answer" {
  with_server(() => {
    expect report("status 500").group() == 1
    (request, answer) = each_save()
    set_disk_fault(:slow(each(1s, 5s, 6s, 20s)))
    replies = tasks.map_index(3, i => {
      wait(100ms * i)
      send(request, "client-{i}", 60s)
    })

    for reply in replies { expect reply.text.ends_with(answer) }
  })
}

test "with DATA_THERE, the server starts with its data and not without" {
  with_server(() => {
    expect report("disk full").group() == 1
    send_sigterm()
    start(["DATA_THERE=1"])
    expect report("bad password").group() == 2

    send_sigterm()
    since = checkpoint()
    start(["--listen", "127.0.0.1:8090", "--data", "mistyped"])
    expect since.exit_codes() == [2] and since.was_logged("DATA_THERE")
  })
}

test "a number isn't told to anyone before it's on disk" {
  with_server(() => {
    set_disk_fault(:slow(2s))
    (numbers, _) = tasks.all(
      () => tasks.map_index(3, i => {
        wait(200ms * i)
        report("bad password", client: "client-{i}").group()
      }),
      () => {
        wait(1s)
        power_loss()
      },
    )
    expect numbers.all(number => number is none)
  })
}

// This runs many times, with a crash, a power loss, a full disk or a failed sync at each step.
test "whatever fails, a number that was given out stays with its failure" {
  with_server(() => {
    messages = ["disk 1 is full", "bad password", "disk 2 is full"]
    numbers = simulate(() => messages.map(message => report(message, client: message).group()))
    newcomer = report("connection refused").group() else panic("the server didn't recover")

    power_loss()
    start([])
    expect report("connection refused").group() == newcomer
    for at, message in messages {
      number = report(message).group() else panic("the server didn't recover")
      expect number != newcomer
      expect numbers[at] is none or numbers[at] == number
    }
  })
}

test "whatever fails, a confirmed pin is kept" {
  with_server(() => {
    expect report("status 500").group() == 1
    reply = simulate(() => try_pin("404"))
    number = report("status 404").group()
    expect number == 2 or (number == 1 and reply.field("pinned") is none)
  })
}

test "a shutdown answers a request that has begun" {
  with_server(() => {
    since = checkpoint()
    set_disk_fault(:slow(1s))
    (number, _) = tasks.all(
      () => report("disk full").group(),
      () => {
        wait(100ms)
        send_sigterm()
      },
    )
    expect number == 1
    expect since.exit_codes() == [0]
  })
}

test "a shutdown refuses a request that the disk holds up, and ends after 10 seconds" {
  with_server(() => {
    since = checkpoint()
    set_disk_fault(:slow(60s))
    (reply, took) = tasks.all(
      () => send(`{"op":"report","message":"disk full"}`, patience: 60s),
      () => {
        wait(100ms)
        began = Clock.monotonic()
        send_sigterm()
        Clock.monotonic() - began
      },
    )
    expect reply.error() == "unavailable"
    expect took < 11s and since.exit_codes() == [0]
  })
}

// ## Teaching, forgetting and listing

test "a template that can't be taught is refused, with the reason" {
  with_server(() => {
    for (template, reason) in [
      (`{}`, "needs a word"),
      (`{}: {}`, "needs a word"),
      ("disk full", "needs a blank"),
      (`took {}ms`, "whole word"),
      (warning + ` took {}ms`, "whole word"),
      (`GET /users/{}`, "whole word"),
      (`a {}{}`, "whole word"),
      (`a {} }`, "brace"),
      (`a {0}`, "brace"),
      (`{} ` + "a".repeat(1_022), "1024 bytes"),
    ] {
      for op in ["teach", "forget"] {
        refusal = json.decode<protocol.Refusal>(send(template_request(op, template)).text)
        expect refusal.error == :bad_request and refusal.detail.contains(reason)
      }
    }

    expect templates() == []
    teach(`{} ` + "a".repeat(1_021))
  })
}

test "only an operator can teach, forget or list" {
  with_server(() => {
    for count in 0..=1 {
      taught = List<Text>.filled(count, `a {}`)
      for template in taught { teach(template) }
      for guess in ["", token[1..], "{token}0"] {
        listing = json.object().put("op", "templates").put("token", guess).finish()
        for request in [
          template_request("teach", `a {}`, guess),
          template_request("forget", `a {}`, guess),
          listing,
        ] {
          expect send(request).text == `{"error":"forbidden","detail":"wrong token"}`
        }
      }

      expect send(`{"op":"templates"}`).error() == "bad_request"
      expect templates() == taught
    }
  })
}

fn numbered(n: Int) -> Text { "t{n.zero_pad(3)} " + `{}` }

test "500 templates may be taught, and they're listed ten at a time" {
  with_server(() => {
    for n in 0..500 { teach(numbered(n)) }
    expect try_teach(numbered(500)).error() == "crowded"
    teach(numbered(7))

    expect templates() == List.filled_by(10, n => numbered(n))
    expect templates(numbered(497)) == [`t498 {}`, `t499 {}`]

    for _ in 0..2 { forget(numbered(0)) }
    teach(numbered(500))

    power_loss()
    start([])
    expect templates() == List.filled_by(10, n => numbered(n + 1))
    expect templates(numbered(499)) == [`t500 {}`]

    // The refusal needs no save, so nothing runs into this fault.
    set_disk_fault(:full, optional: true)
    expect try_teach(numbered(0)).error() == "crowded"
  })
}

test "operators who teach at once can't pass the limit" {
  with_server(() => {
    for n in 0..499 { teach(numbered(n)) }
    set_disk_fault(:slow(1s))
    replies =
      tasks.map_index(3, i => send(template_request("teach", numbered(499 + i)), "operator-{i}"))
    expect replies.count(reply => reply.error() == "crowded") == 2
    expect templates(numbered(498)) == replies.filter_map(reply => reply.field("taught"))
  })
}

test "templates are listed in byte order, after any text at all" {
  with_server(() => {
    starts = ["\0a", "B", "a\0", "a\u{1}", "a", "a" + " ".repeat(1_020), "ab", "é", "\u{ffff}", "𝐀"]
    sorted = starts.map(start => start + ` {}`).sorted()
    for template in sorted.reversed() { teach(template) }

    expect templates() == sorted
    for text in sorted + starts + ["", "💥"] {
      for rest in ["", "\0".repeat(9_000), "é".repeat(30_000)] {
        expect templates(text + rest) == sorted.filter(template => template > text + rest)
      }
    }
  })
}

test "with a full disk, an operator can still teach and forget" {
  with_server(() => {
    teach(`a {}`)
    scenarios.main_host().edit_disk(disk => { disk.free_bytes = 0 })
    expect report("connection refused").error() == "unavailable"
    teach(`b {}`)
    forget(`a {}`)

    power_loss()
    scenarios.main_host().edit_disk(disk => { disk.free_bytes = 100_000_000 })
    start([])
    expect templates() == [`b {}`]
  })
}

test "if the disk takes no writes at all, only a repeated teaching or forgetting is confirmed" {
  with_server(() => {
    teach(`a {}`)
    set_disk_fault(:full)
    expect try_teach(`b {}`).error() == "unavailable"
    expect try_forget(`a {}`).error() == "unavailable"
    teach(`a {}`)
    forget(`b {}`)
    expect templates() == [`a {}`]
  })
}

// A request that wasn't confirmed may still have reached the disk, and mustn't undo a later one.
test "whatever fails, the last teaching or forgetting is kept if it was confirmed" {
  with_server(() => {
    (first, last) = each(("teach", "forget"), ("forget", "teach"))
    if first == "forget" { teach(`a {}`) }
    reply = simulate(() => {
      _ = send(template_request(first, `a {}`), "first", 60s)
      send(template_request(last, `a {}`), "last", 60s)
    })

    power_loss()
    start([])
    if reply.field("taught") is not none { expect templates() == [`a {}`] }
    if reply.field("forgotten") is not none { expect templates() == [] }
  })
}

// ## Reports that match a taught template

test "a taught blank holds any text, and each list of frames has its own group" {
  with_server(() => {
    teach(`bad payload {}`)
    for payload in [`{"a": 1}`, "[1, 2, 3]", ""] {
      expect report("bad payload {payload}", ["f"]).answer()
        == grouped(1, `bad payload {}`, [payload])
    }

    expect report("bad payload", ["f"]).answer() == grouped(2, "bad payload")
    expect report("bad payload x", ["g"]).group() == 3
    expect report("bad payload x").group() == 4
  })
}

test "forgetting brings back the learned numbers, and teaching again brings back its own" {
  with_server(() => {
    messages = ["no items [1]", "no items [1, 2]", "no items [7, 8, 9]"]
    expect report(messages[0], ["f"]).group() == 1 and report(messages[1], ["f"]).group() == 2

    teach(`no items [{}]`)
    for message in messages { expect report(message, ["f"]).group() == 3 }

    forget(`no items [{}]`)
    power_loss()
    start([])
    for at, number in [1, 2, 4] {
      expect report(messages[at], ["f"]).answer() == grouped(number, messages[at])
    }

    teach(`no items [{}]`)
    expect report("no items []", ["f"]).group() == 3
  })
}

test "a taught blank is cut around its pinned words, and each arrangement has its own group" {
  with_server(() => {
    teach(`call {} failed: {}`)
    expect report("call db failed: read timeout (5 s)", ["f"]).group() == 1
    for word in ["timeout", "failed"] { pin(word) }

    expect report("call db failed: read timeout (5 s)", ["f"]).answer()
      == grouped(2, `call {} failed: {}timeout{}`, ["db", "read ", " (5 s)"])
    expect report("call the cache failed: timeout", ["f"]).answer()
      == grouped(2, `call {} failed: timeout`, ["the cache"])
    expect report("call timeout failed: no route", ["f"]).answer()
      == grouped(3, `call timeout failed: {}`, ["no route"])
    expect report("call db failed: timeout, timeout", ["f"]).answer()
      == grouped(4, `call {} failed: timeout{}timeout`, ["db", ", "])
    expect report("call db failed: timeouts", ["f"]).answer()
      == grouped(1, `call {} failed: {}`, ["db", "timeouts"])
  })
}

test "the most fixed text wins, then byte order, and a blank takes as little as it can" {
  with_server(() => {
    teach(`copy {} to {}`)
    expect report("copy a to b to c", ["f"]).answer()
      == grouped(1, `copy {} to {}`, ["a", "b to c"])

    teach(`copy {} to disk {}`)
    expect report("copy a to b to disk 2", ["f"]).answer()
      == grouped(2, `copy {} to disk {}`, ["a to b", "2"])

    teach(`{} up`)
    teach(`up {}`)
    expect report("up and up", ["f"]).answer() == grouped(3, `up {}`, ["and up"])
  })
}

test "a taught blank can't split a word, and may stand between braces" {
  with_server(() => {
    teach(`用户{}不存在`)
    expect report("用户ann lee不存在", ["f"]).answer() == grouped(1, `用户{}不存在`, ["ann lee"])
    expect report("用户张三不存在", ["f"]).answer() == grouped(2, "用户张三不存在")

    teach(`bad {{{}}}`)
    expect report(`bad {a: {b}}`, ["f"]).answer() == grouped(3, `bad {{{}}}`, [`a: {b}`])
  })
}

test "teaching gives a crowded message a number, and a template may have a hundred blanks" {
  set_time_limit(120s)
  with_server(() => {
    for n in 1..=1_000 { expect report("{n} ORA-00942").group() == n }
    expect report("1001 ORA-00942").error() == "crowded"

    teach(`{} ORA-00942`)
    expect report("1001 ORA-00942").answer() == grouped(1_001, `{} ORA-00942`, ["1001"])

    template = "x" + ` {} a`.repeat(100) + ` {} b`
    teach(template)
    message = "x" + " a".repeat(4_000)
    expect report(message, ["f"]).answer() == grouped(1_002, message)
    expect report(message + " b", ["f"]).answer()
      == grouped(1_003, template, List<Text>.filled(100, "a") + ["a" + " a".repeat(3_799)])
  })
}

test "teaching agrees with a model of README.md's rules, across power failures" (seed: u64) {
  with_server(() => {
    var expected = taught_model.Model()
    for step in taught_model.steps(seed, 40) {
      match step {
        :report(message, frames) =>
          expect report(message, frames).answer() == expected.answer(message, frames)
        :teach(template) => {
          teach(template)
          expected.teach(template)
        }
        :forget(template) => {
          forget(template)
          expected.forget(template)
        }
        :pin(word) => {
          pin(word)
          expected.pin(word)
        }
        :restart => {
          power_loss()
          start([])
        }
      }
    }
  })
}

test "a taught template that's full is crowded, and its known groups are still answered" {
  with_server(() => {
    teach(`got {}`)
    frames = List<Text>.filled(100, "f".repeat(630))
    pin("a")
    for n in 1..=61 { expect report("got" + " a".repeat(n), frames).group() == n }

    expect report("got" + " a".repeat(62), frames).error() == "crowded"
    expect report("got just a word", frames).group() == 1
  })
}

test "with a full disk, a known taught group takes new messages, and a new one gets no number" {
  with_server(() => {
    teach(`bad payload {}`)
    expect report("bad payload [1]", ["f"]).group() == 1
    set_disk_fault(:full)
    expect report("bad payload [1]", ["g"]).error() == "unavailable"
    expect report("bad payload 2, 3", ["f"]).answer() == grouped(1, `bad payload {}`, ["2, 3"])

    set_disk_fault(:ok)
    expect report("bad payload [1]", ["g"]).group() == 2
  })
}

test "clients that report at once agree on one number for a taught group" {
  with_server(() => {
    teach(`got {}`)
    messages = ["got [1]", "bad password", "got two words"]
    numbers = simulate(
      only: [],
      () => tasks.map(messages, message => report(message, client: message).group()),
    )
    expect numbers == [1, 2, 1] or numbers == [2, 1, 2]
  })
}

test "teaching and forgetting hold from their reply on, whatever was reported at the same time" {
  with_server(() => {
    op = each("teach", "forget")
    if op == "forget" { teach(`got {}`) }
    (racer, later) = simulate(
      only: [],
      () => tasks.all(
        () => report("got [1]", client: "racer").answer(),
        () => {
          if op == "teach" { teach(`got {}`) } else { forget(`got {}`) }
          report("got [1]").answer()
        },
      ),
    )

    expect later.template == if op == "teach" { `got {}` } else { "got [1]" }
    expect racer.group == 1
    expect later.group == if racer.template == later.template { 1 } else { 2 }
  })
}

test "whatever fails, a taught group's number stays with it, even while it's forgotten" {
  with_server(() => {
    teach(`got {}`)
    given = simulate(() => report("got [1]", client: "first").group())
    forget(`got {}`)
    learned = report("got [1]").group() else panic("the server didn't recover")

    power_loss()
    start([])
    teach(`got {}`)
    number = report("got [1]").group() else panic("the server didn't recover")
    expect number != learned
    expect given is none or given == number
  })
}

// ## The log of refusals

// This leaves out the line that the store writes a little after its first start.
fn logged(since: scenarios.Checkpoint) -> List<Text> {
  since.log_lines().filter(line => not line.starts_with("journal: state wasn't in data"))
}

// Sends a datagram from port 5000, and returns the reply's error and the lines that were logged.
fn send_and_read_log(datagram: [u8]) -> (Text?, List<Text>) {
  since = checkpoint()
  udp_listen_at("sender", 5000)
  error = send(datagram, "sender").error()
  scenarios.close("sender")
  (error, logged(since))
}

fn refusal_line(error: Str, shown: Str) -> Text { "refused {error} from 127.0.0.1:5000: {shown}" }

fn expect_refusal(datagram: [u8], error: Str, shown: Str) {
  expect send_and_read_log(datagram) == (error, [refusal_line(error, shown)])
}

fn expect_no_reply(datagram: [u8], shown: Str) {
  expect send_and_read_log(datagram) == (none, [refusal_line("not_a_request", shown)])
}

test "a refused request is logged, and one that succeeds isn't" {
  with_server(() => {
    since = checkpoint()
    expect report("disk full").group() == 1
    pin("404")
    teach(`a {}`)
    expect templates() == [`a {}`]
    forget(`a {}`)
    expect send(`{"op":"report","id":"error","message":"bad_request"}`).group() == 2
    expect logged(since) == []

    misspelled = `{"op":"report","message":"disk full","frame":["f"]}`
    expect_refusal(misspelled, "bad_request", misspelled)
  })
}

test "a crowded report is logged" {
  set_time_limit(120s)
  with_server(() => {
    since = checkpoint()
    for n in 1..=1_000 { expect report("{n} ORA-00942").group() == n }
    expect logged(since) == []

    last = `{"op":"report","message":"1001 ORA-00942"}`
    expect_refusal(last, "crowded", last)
  })
}

test "a request that can't be saved is logged, after the line that says why" {
  with_server(() => {
    set_disk_fault(:full)
    request = `{"op":"report","message":"disk full"}`
    (error, lines) = send_and_read_log(request)
    expect error == "unavailable"
    expect lines.count(line => line.starts_with("can't save a change: ")) == 1
    expect lines.count(line => line.starts_with("refused ")) == 1
    expect lines.last() == refusal_line("unavailable", request)
  })
}

test "a datagram that isn't a request is logged, in one line whatever it holds" {
  with_server(() => {
    for junk in ["hello", `{"message":"disk full"}`, `a\n "b" {}`] { expect_no_reply(junk, junk) }
    expect_no_reply(concat(["a\n\u{1b}[31m", List<u8>.filled(1, 0xff), "é"]), "a??[31m?é")

    forged = refusal_line("crowded", "x")
    for end in ["\n", "\r", "\u{85}", "\u{2028}"] {
      expect_no_reply("a{end}{forged}", "a?{forged}")
    }
  })
}

test "a long request's line has its first 200 bytes, and ends between characters" {
  with_server(() => {
    opening = `{"op":"report","message":"`
    for (message, shown) in [
      ("a".repeat(8_193), "a".repeat(174)),
      ("x" + "é".repeat(4_100), "x" + "é".repeat(86)),
    ] {
      expect_refusal(opening + message + `"}`, "bad_request", "{opening}{shown}...")
    }
  })
}

test "an operator's refused request is logged up to its token, right or wrong" {
  with_server(() => {
    expect_refusal(
      template_request("teach", "no blank"),
      "bad_request",
      `{"op":"teach","token":...`,
    )
    expect_refusal(
      template_request("forget", `a {}`, token[1..]),
      "forbidden",
      `{"op":"forget","token":...`,
    )

    misspelled = `{"op":"templates","tokn":"`
    expect_refusal(misspelled + token + `"}`, "bad_request", misspelled + "...")
    expect_no_reply("pin 404 {token}", "pin 404 ...")
  })
}

test "a token is left out of the log even if its request was encoded wrongly" {
  with_server(() => {
    send_sigterm()
    start(["OPERATOR_TOKEN=kJ8/abc+0123456789XYZ=="])

    expect_no_reply("op=pin&token=[REDACTED]", "op=pin&token=...")

    request = `{"op":"pin","token":"kJ8\/abc+0123456789XYZ=="}`
    expect_no_reply(json.quote(request), `"{\"op\":\"pin\",\"token\":...`)
    expect_no_reply(
      request.bytes.flat_map(byte => List<u8>.filled(1, byte) + [0]),
      `{?"?o?p?"?:?"?p?i?n?"?,?"?t?o?k?e?n?"?:...`,
    )

    expect_refusal(`{"op":"pin","Token":"wrong"}`, "bad_request", `{"op":"pin","Token":...`)

    harmless = `{"op":"report","message":"Unexpected token < in JSON","x":1}`
    expect_refusal(harmless, "bad_request", harmless)
  })
}

// Sends each datagram at the same time, from a client of its own, and returns the replies.
fn send_together(datagrams: [Text]) -> List<Reply> {
  tasks.map_index(datagrams.size, i => send(datagrams[i], "client-{i}", 100ms))
}

test "a flood of refusals writes 20 lines, and gets every reply" {
  with_server(() => {
    request = `{"op":"report"}`
    reply = send(request)
    expect reply.error() == "bad_request"
    wait(2s)

    since = checkpoint()
    expect send_together(List<Text>.filled(500, request)) == List.filled(500, reply)
    expect logged(since).size == 20

    wait(2s)
    expect_no_reply("hello", "hello")
  })
}

test "all errors share the 20 lines of any one second, and a success or a dropped line takes none" {
  with_server(() => {
    wait(each(0ms, 400ms, 800ms))
    mixed = [
      "hello",
      `{"op":7}`,
      template_request("teach", `a {}`, "wrong"),
      `{"op":"report","message":"x"}`,
    ]
    since = checkpoint()
    began = Clock.monotonic()
    for (at, total) in [(0ms, 15), (500ms, 20), (900ms, 20), (1_200ms, 35), (1_700ms, 40)] {
      wait(began + at - Clock.monotonic())
      _ = send_together(List.filled_by(20, i => mixed[i % 4]))
      expect logged(since).size == total
    }
  })
}

test "refusals are still logged after the date is set back" {
  with_server(() => {
    _ = send_together(List<Text>.filled(20, "hello"))
    scenarios.move_clock(-1h)
    wait(1s)
    expect_no_reply("hello", "hello")
  })
}

// ## Data that an earlier build saved
//
// Earlier builds wrote these files, and gave these answers. If a change fails these tests, it
// would renumber the failures on every server that's running. So don't write the files again: mend
// the change, or have it convert the saved groups.

const first_release = embed "golden/first-release/"

// Each has a group's number, a message, its frames and its template.
const first_answers: List<(Int, Text, List<Text>, Text)> = [
  (1, "", [], ""),
  (2, "disk full", [], "disk full"),
  (3, "disk full", [""], "disk full"),
  (4, "disk full", ["save", "main"], "disk full"),
  (5, "disk full", ["main", "save"], "disk full"),
  (6, "disk full", ["savemain"], "disk full"),
  (7, "disk full", ["Café::保存 (a.rs:7)"], "disk full"),
  (8, "order 18 got status 502", ["charge"], `order {} got status {}`),
  (9, "order 19 got status 404", ["charge"], "order 19 got status 404"),
  (10, "ann lost keys", [], `{} lost keys`),
  (10, "bo lost keys", [], `{} lost keys`),
  (11, "bo lost hope", [], `bo lost {}`),
  (12, "KeyError: 'color'", [], `KeyError: '{}'`),
  (13, "no “bag” in «car»", [], `no “{}” in «{}»`),
  (14, `can't open /b or D:\b for c@d.org`, [], `can't open {} or {}:{} for {}`),
  (
    15,
    "read-only java.io.File NOT_FOUND at 8%, -6 +2.5e-9",
    [],
    `read-only java.io.File NOT_FOUND at {}, {} {}`,
  ),
  (16, "用户45不存在", [], `用户{}不存在`),
  (17, "サーバーdb2に接続できません。", [], `サーバー{}に接続できません。`),
  (18, " Zoë’s 💥 \{2\}\t$x\r\n", [], " Zoë’s 💥 \{\{\{\}\}\}\t$x\r\n"),
  (19, "ax can't follow ay", ["follow"], "ax can't follow ay"),
  (38, "tx can't follow ty", ["follow"], "tx can't follow ty"),
  (39, "ann can't follow bo", ["follow"], `{} can't follow {}`),
]

test "messages keep the numbers and templates that the first release gave them" {
  with_server(files: first_release, () => {
    for (number, message, frames, template) in first_answers {
      answer = report(message, frames).answer()
      expect (answer.group, answer.template) == (number, template)
      expect fill(answer.template, answer.values) == message
    }

    expect report("never seen before").group() == 40
  })
}

test "the first release's pins still hold, and its groups still widen" {
  with_server(files: first_release, () => {
    expect report("order 404 got status 500", ["charge"]).text
      == `{"group":40,"template":"order 404 got status 500","values":[]}`
    expect report("order 20 got status 404", ["charge"]).text
      == `{"group":9,"template":"order {} got status 404","values":["20"]}`
  })
}

test "teaching takes the first release's messages only until it's forgotten, and minds its pins" {
  with_server(files: first_release, () => {
    messages = ["order 18 got status 502", "order 19 got status 404"]
    teach(`order {}`)
    expect messages.map(message => report(message, ["charge"]).group()) == [40, 41]
    expect report("never seen before").group() == 42

    forget(`order {}`)
    expect messages.map(message => report(message, ["charge"]).group()) == [8, 9]
  })
}

// This build pinned `timeout` and `denied`. It gave group 1 to "call to db failed" with either word
// in red, 2 to "a ESC[31m" and "a ESC[31", 3 to "b ESC[1;31", and 4 to "disk full".
const before_terminal_codes = embed "golden/before-terminal-codes/"

test "a message with a terminal code gets a new number once, and no other message does" {
  with_server(files: before_terminal_codes, () => {
    for _ in 0..2 {
      expect report("call to db failed \u{1b}[31mtimeout\u{1b}[0m", ["f"]).group() == 5
      expect report("call to db failed \u{1b}[31mdenied\u{1b}[0m", ["f"]).group() == 6
      expect report("a \u{1b}[31m", ["f"]).group() == 7
      expect report("a \u{1b}[31", ["f"]).group() == 2
      expect report("b \u{1b}[1;31", ["f"]).group() == 3
      expect report("disk full", ["f"]).group() == 4

      power_loss()
      start([])
    }
  })
}

// This build was sent the 54 messages below, in order.
const before_catch_alls = embed "golden/before-catch-alls/"

test "groups that today's rules wouldn't start keep their messages, and count toward the 20" {
  with_server(files: before_catch_alls, () => {
    for _ in 0..2 {
      for n in 1..=30 { expect report("'k{n}'", ["f"]).group() == n }
      for n in 1..=22 {
        expect report(follow_error(n), ["f"]).group() == 30 + min(n, 21)
      }

      expect report("user table is now locked", ["f"]).group() == 52
      expect report("user quota has been exceeded", ["f"]).group() == 52
      expect report("'k31'", ["f"]).answer() == grouped(53, `'{}'`, ["k31"])
    }
  })
}

// This build was taught `⚠️ bad payload {}` and `⚠️ {}`, and gave the messages below groups 1 to 4.
const before_invisible_punctuation = embed "golden/before-invisible-punctuation/"

test "a saved template keeps its number, but matches nothing if it's no longer valid" {
  with_server(files: before_invisible_punctuation, () => {
    for _ in 0..2 {
      expect report("{warning} bad payload x").group() == 1
      expect report("disk full").group() == 2
      expect report("call to db failed: timeout\u{200b}").group() == 5
      expect report("{warning} no route").group() == 6
      expect templates() == [warning + ` bad payload {}`, warning + ` {}`]

      power_loss()
      start([])
    }
  })
}

test "a template that's no longer valid can be forgotten, by an operator, and more than once" {
  with_server(files: before_invisible_punctuation, () => {
    for _ in 0..2 {
      expect try_forget(warning + ` {}`, "wrong").error() == "forbidden"
      forget(warning + ` {}`)
      expect templates() == [warning + ` bad payload {}`]
    }
  })
}

// This build pinned U+200B, "denied" with U+200B after it, and "404". It was taught `got {}`,
// `ESC(B {}`, `x {}` with U+16FF0 after it, and the templates of groups 1 to 3. It gave out:
//
//     1 ⚠️timeout in {}    5 got 404                              9 文件“{}”丢失
//     2 ESC(Bfailed {}     6 call to db failed: denied<200B>     10 文件“a.txt”{}“docs”
//     3 ｻｰﾊﾞｰ停止 {}       7 call to db failed: slow             11 ｻｰﾊﾞｰ{}
//     4 got {}             8 cafe<0301> a<200C>b
const before_new_words = embed "golden/before-new-words/"

test "saved templates whose words have changed keep their numbers, and are only saved again once" {
  with_server(files: before_new_words, () => {
    for _ in 0..2 {
      expect report("{warning}timeout in the cache").group() == 1
      expect report("\u{1b}(Bfailed once more").group() == 2
      expect report("ｻｰﾊﾞｰ停止 the cache").group() == 3
      expect report("cafe\u{301} a\u{200c}b").group() == 8

      power_loss()
      scenarios.main_host().edit_disk(disk => { disk.free_bytes = 0 })
      start([])
    }
  })
}

test "whatever fails in the first start after an upgrade, a saved template keeps its number" {
  with_server(() => {
    send_sigterm()
    scenarios.main_host().edit_disk(disk => {
      for (path, contents) in before_new_words { disk.files[path] = copy contents }
    })

    number = simulate(() => {
      start([])
      report("\u{1b}(Bfailed once more").group()
    })

    expect number is none or number == 2
    power_loss()
    start([])
    expect report("\u{1b}(Bfailed once more").group() == 2
  })
}

test "a saved pin holds, but matches nothing if it's no longer a word" {
  with_server(files: before_new_words, () => {
    expect report("got a 404").answer() == grouped(5, `got {}404`, ["a "])
    for value in ["\u{200b}", "用\u{200b}用", "denied\u{200b}"] {
      expect report("got {value}").answer() == grouped(4, `got {}`, [value])
    }

    // The group that such a pin kept apart still takes no other group's messages.
    expect report("call to db failed: slow").group() == 7
    expect report("call to db failed: denied\u{200b}").group() == 12
  })
}

test "every saved template can be forgotten, whatever has made it invalid" {
  with_server(files: before_new_words, () => {
    expect templates().size == 6
    for template in templates() { forget(template) }
    expect templates() == []
  })
}

test "different failures that shared a number each get a new one, and quoted names keep theirs" {
  with_server(files: before_new_words, () => {
    for _ in 0..2 {
      expect report("文件“a.txt”不存在于“docs”").group() == 12
      expect report("文件“a.txt”已存在于“docs”").group() == 13
      expect report("ｻｰﾊﾞｰ故障").group() == 14
      expect report("ｻｰﾊﾞｰ過負荷").group() == 15
      expect report("文件“报告”丢失").group() == 9
    }
  })
}
