// The log of refusals.
import json
import tasks
import server/scenarios { checkpoint, send_sigterm, set_disk_fault, start, udp_listen_at, wait }
import ./harness {
  Reply, forget, pin, report, send, teach, template_request, templates, token, with_server,
}

with scenarios

// This leaves out the line that the store writes a little after its first start.
fn logged(since: scenarios.Checkpoint) -> List<Text> {
  since.log_lines().filter(line => not line.starts_with("journal: state wasn't in data"))
}

// Sends a datagram from port 5000, and returns the reply's error and the lines that were logged.
fn send_and_read_log(datagram: [u8]) -> (Text?, List<Text>) {
  since = checkpoint()
  udp_listen_at("sender", 5000)
  error = send(datagram, "sender").error()
  scenarios.close("sender")
  (error, logged(since))
}

fn refusal_line(error: Str, shown: Str) -> Text { "refused {error} from 127.0.0.1:5000: {shown}" }

fn expect_refusal(datagram: [u8], error: Str, shown: Str) {
  expect send_and_read_log(datagram) == (error, [refusal_line(error, shown)])
}

fn expect_no_reply(datagram: [u8], shown: Str) {
  expect send_and_read_log(datagram) == (none, [refusal_line("not_a_request", shown)])
}

test "a refused request is logged, and one that succeeds isn't" {
  with_server(() => {
    since = checkpoint()
    expect report("disk full").group() == 1
    pin("404")
    teach(`a {}`)
    expect templates() == [`a {}`]
    forget(`a {}`)
    expect send(`{"op":"report","id":"error","message":"bad_request"}`).group() == 2
    expect logged(since) == []

    misspelled = `{"op":"report","message":"disk full","frame":["f"]}`
    expect_refusal(misspelled, "bad_request", misspelled)
  })
}

test "a crowded report is logged" {
  set_time_limit(120s)
  with_server(() => {
    since = checkpoint()
    for n in 1..=1_000 { expect report("{n} ORA-00942").group() == n }
    expect logged(since) == []

    last = `{"op":"report","message":"1001 ORA-00942"}`
    expect_refusal(last, "crowded", last)
  })
}

test "a request that can't be saved is logged, after the line that says why" {
  with_server(() => {
    set_disk_fault(:full)
    request = `{"op":"report","message":"disk full"}`
    (error, lines) = send_and_read_log(request)
    expect error == "unavailable"
    expect lines.count(line => line.starts_with("can't save a change: ")) == 1
    expect lines.count(line => line.starts_with("refused ")) == 1
    expect lines.last() == refusal_line("unavailable", request)
  })
}

test "a datagram that isn't a request is logged, in one line whatever it holds" {
  with_server(() => {
    for junk in ["hello", `{"message":"disk full"}`, `a\n "b" {}`] { expect_no_reply(junk, junk) }
    expect_no_reply(concat(["a\n\u{1b}[31m", List<u8>.filled(1, 0xff), "é"]), "a??[31m?é")

    forged = refusal_line("crowded", "x")
    for end in ["\n", "\r", "\u{85}", "\u{2028}"] {
      expect_no_reply("a{end}{forged}", "a?{forged}")
    }
  })
}

test "the private characters that the log can't write are question marks" {
  with_server(() => {
    expect_no_reply("a\u{10fe7f}b\u{10fe80}c\u{10feff}d\u{10ff00}", "a\u{10fe7f}b?c?d\u{10ff00}")
  })
}

test "a long request's line has its first 200 bytes, and ends between characters" {
  with_server(() => {
    opening = `{"op":"report","message":"`
    for (message, shown) in [
      ("a".repeat(8_193), "a".repeat(174)),
      ("x" + "é".repeat(4_100), "x" + "é".repeat(86)),
    ] {
      expect_refusal(opening + message + `"}`, "bad_request", "{opening}{shown}...")
    }
  })
}

test "an operator's refused request is logged up to its token, right or wrong" {
  with_server(() => {
    expect_refusal(
      template_request("teach", "no blank"),
      "bad_request",
      `{"op":"teach","token":...`,
    )
    expect_refusal(
      template_request("forget", `a {}`, token[1..]),
      "forbidden",
      `{"op":"forget","token":...`,
    )

    misspelled = `{"op":"templates","tokn":"`
    expect_refusal(misspelled + token + `"}`, "bad_request", misspelled + "...")
    expect_no_reply("pin 404 {token}", "pin 404 ...")
  })
}

test "a token is left out of the log even if its request was encoded wrongly" {
  with_server(() => {
    send_sigterm()
    start(["OPERATOR_TOKEN=kJ8/abc+0123456789XYZ=="])

    expect_no_reply("op=pin&token=[REDACTED]", "op=pin&token=...")

    request = `{"op":"pin","token":"kJ8\/abc+0123456789XYZ=="}`
    expect_no_reply(json.quote(request), `"{\"op\":\"pin\",\"token\":...`)
    expect_no_reply(
      request.bytes.flat_map(byte => List<u8>.filled(1, byte) + [0]),
      `{?"?o?p?"?:?"?p?i?n?"?,?"?t?o?k?e?n?"?:...`,
    )

    expect_refusal(`{"op":"pin","Token":"wrong"}`, "bad_request", `{"op":"pin","Token":...`)

    harmless = `{"op":"report","message":"Unexpected token < in JSON","x":1}`
    expect_refusal(harmless, "bad_request", harmless)
  })
}

// Sends each datagram at the same time, from a client of its own, and returns the replies.
fn send_together(datagrams: [Text]) -> List<Reply> {
  tasks.map_index(datagrams.size, i => send(datagrams[i], "client-{i}", 100ms))
}

test "a flood of refusals writes 20 lines, and gets every reply" {
  with_server(() => {
    request = `{"op":"report"}`
    reply = send(request)
    expect reply.error() == "bad_request"
    wait(2s)

    since = checkpoint()
    expect send_together(List<Text>.filled(500, request)) == List.filled(500, reply)
    expect logged(since).size == 20

    wait(2s)
    expect_no_reply("hello", "hello")
  })
}

test "all errors share the 20 lines of any one second, and a success or a dropped line takes none" {
  with_server(() => {
    wait(each(0ms, 400ms, 800ms))
    mixed = [
      "hello",
      `{"op":7}`,
      template_request("teach", `a {}`, "wrong"),
      `{"op":"report","message":"x"}`,
    ]
    since = checkpoint()
    began = Clock.monotonic()
    for (at, total) in [(0ms, 15), (500ms, 20), (900ms, 20), (1_200ms, 35), (1_700ms, 40)] {
      wait(began + at - Clock.monotonic())
      _ = send_together(List.filled_by(20, i => mixed[i % 4]))
      expect logged(since).size == total
    }
  })
}

test "refusals are still logged after the date is set back" {
  with_server(() => {
    _ = send_together(List<Text>.filled(20, "hello"))
    scenarios.move_clock(-1h)
    wait(1s)
    expect_no_reply("hello", "hello")
  })
}
