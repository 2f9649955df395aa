// Which datagrams are requests, the limits on their fields, and how replies are worded.
import server/scenarios
import ./harness { pin, report, send, token, teach, try_pin, try_teach, with_server }

with scenarios

test "a reply has its request's id, even if it's a refusal" {
  with_server(() => {
    expect send(`{"op":"report","id":"a1","message":"disk full"}`).field("id") == "a1"
    expect send(`{"op":"report","id":"a2"}`).field("id") == "a2"
  })
}

test "a bad request is refused, and takes no number" {
  with_server(() => {
    for request in [
      `{"op":"forget"}`,
      `{"op":7}`,
      `{"op":"report"}`,
      `{"op":"report","message":"x","id":"a","id":"b"}`,
      `{"op":"report","message":7}`,
      `{"op":"report","message":"half a character: \ud800"}`,
      `{"op":"report","message":"x","frame":["a"]}`,
      `{"op":"report","message":"x","id":7}`,
    ] {
      expect send(request).error() == "bad_request"
    }

    expect report("x".repeat(8_193)).error() == "bad_request"
    expect report("x".repeat(8_192)).group() == 1
  })
}

test "a request is refused if any one of its fields has the wrong type, or is there twice" {
  with_server(() => {
    fields = each<List<(Text, Text)>>(
      [("op", `"report"`), ("id", `"a"`), ("message", `"x"`), ("frames", `["f"]`)],
      [("op", `"pin"`), ("id", `"a"`), ("token", "\"{token}\""), ("word", `"x"`)],
      [("op", `"teach"`), ("id", `"a"`), ("token", "\"{token}\""), ("template", `"x {}"`)],
      [("op", `"forget"`), ("id", `"a"`), ("token", "\"{token}\""), ("template", `"x {}"`)],
      [("op", `"templates"`), ("id", `"a"`), ("token", "\"{token}\""), ("after", `"x"`)],
    )

    for (spoiled, valid) in fields {
      twice = "{valid},\"{spoiled}\":{valid}"
      for bad in ["7", "true", `{}`, "[7]", "[".repeat(200) + "]".repeat(200), twice] {
        members =
          fields.map(((key, value)) => "\"{key}\":" + if key == spoiled { bad } else { value })
        expect send(`{` + members.join(",") + "}").error() == "bad_request"
      }
    }
  })
}

test "a report may have 100 frames, and no more" {
  with_server(() => {
    expect report("disk full", List.filled(101, "f")).error() == "bad_request"

    // The last frame counts as much as the first.
    numbers =
      ["f", "g", "f"].map(last => { report("disk full", List.filled(99, "f") + [last]).group() })

    expect numbers == [1, 2, 1]
  })
}

test "an id may have 128 bytes, and a request with a longer one does nothing" {
  with_server(() => {
    longest = each("x".repeat(128), "é".repeat(64))
    for rest in [
      `"op":"report","message":"disk full"}`,
      `"op":"pin","word":"404","token":"` + token + `"}`,
    ] {
      refusal = send(`{"id":"` + longest + `x",` + rest)
      expect refusal.error() == "bad_request" and refusal.field("id") is none
    }

    reply = send(`{"id":"` + longest + `","op":"report","message":"status 404"}`)
    expect reply.field("id") == longest and reply.group() == 1
    expect report("status 500").group() == 1
  })
}

test "the limits on a message and a pinned word count bytes" {
  with_server(() => {
    expect report("é".repeat(4_096) + "x").error() == "bad_request"
    expect report("é".repeat(4_096)).group() == 1
    expect try_pin("é".repeat(512) + "x").error() == "bad_request"
    pin("é".repeat(512))
  })
}

test "a datagram that isn't a request gets no reply, and nor does a reply" {
  with_server(() => {
    for junk in ["hello", "[]", `{}`, `{"op":`] { expect send(junk).text == "" }
    expect send([0, 1, 255]).text == ""
    expect send(report("disk full").text).text == ""
    expect send(send(`{"op":"forget"}`).text).text == ""
  })
}

test "an id or an `after` may be null, but frames may not" {
  with_server(() => {
    expect send(`{"op":"report","message":"disk full","frames":null}`).error() == "bad_request"
    expect send(`{"op":"report","message":"disk full","id":null}`).text
      == `{"group":1,"template":"disk full","values":[]}`

    teach(`got {}`)
    expect send(`{"op":"templates","token":"` + token + `","after":null}`).text
      == `{"templates":["got {}"]}`
  })
}

// ## The exact words of replies

test "each of an operator's requests has its own reply" {
  with_server(() => {
    for (request, reply) in [
      (`{"op":"pin","id":"a","token":"T","word":"404"}`, `{"id":"a","pinned":"404"}`),
      (`{"op":"teach","id":"b","token":"T","template":"got {}"}`, `{"id":"b","taught":"got {}"}`),
      (`{"op":"templates","id":"c","token":"T"}`, `{"id":"c","templates":["got {}"]}`),
      (
        `{"op":"forget","id":"d","token":"T","template":"got {}"}`,
        `{"id":"d","forgotten":"got {}"}`,
      ),
      (
        `{"op":"templates","id":"e","token":"wrong"}`,
        `{"id":"e","error":"forbidden","detail":"wrong token"}`,
      ),
    ] {
      expect send(request.replace("T", token)).text == reply
    }
  })
}

fn crowded(detail: Str) -> Text { `{"error":"crowded","detail":"` + detail + `"}` }

test "each kind of `crowded` has its own detail" {
  set_time_limit(120s)
  with_server(() => {
    for n in 1..=1_000 { expect report("{n} ORA-00942").group() == n }
    expect report("1001 ORA-00942").text
      == crowded("too many groups have these frames and this punctuation")

    teach(`got {}`)
    for n in 1..=2_001 { pin("{n}") }
    for n in 1..=2_000 { expect report("got {n}").group() == 1_000 + n }
    expect report("got 2001").text == crowded("too many groups have these frames and this template")

    for n in 1..=499 { teach("t{n} " + `{}`) }
    expect try_teach(`t500 {}`).text == crowded("too many templates are taught")
  })
}
