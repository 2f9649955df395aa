// What the operators' token allows, and that it stays secret.
import json
import server/scenarios { checkpoint, count_writes_containing, set_disk_fault, start }
import ./harness {
  Reply, forget, pin, report, send, teach, template_request, templates, token, try_forget, try_pin,
  try_teach, warning, with_server,
}

with scenarios

test "only an operator can pin" {
  with_server(() => {
    for guess in ["", token[1..], "{token}0"] {
      expect try_pin("404", guess).error() == "forbidden"
    }

    expect report("status 404").group() == 1 and report("status 500").group() == 1
  })
}

test "only an operator can teach, forget or list" {
  with_server(() => {
    for count in 0..=1 {
      taught = List<Text>.filled(count, `a {}`)
      for template in taught { teach(template) }
      for guess in ["", token[1..], "{token}0"] {
        listing = json.object().put("op", "templates").put("token", guess).finish()
        for request in [
          template_request("teach", `a {}`, guess),
          template_request("forget", `a {}`, guess),
          listing,
        ] {
          expect send(request).text == `{"error":"forbidden","detail":"wrong token"}`
        }
      }

      expect send(`{"op":"templates"}`).error() == "bad_request"
      expect templates() == taught
    }
  })
}

test "a word or a template is checked before the token is" {
  with_server(() => {
    expect try_pin("two words", "wrong").error() == "bad_request"
    expect try_teach("disk full", "wrong").error() == "bad_request"
    expect try_teach(warning + ` {}`, "wrong").error() == "bad_request"
    for given in ["wrong", token] { expect try_forget(`❌ {}`, given).error() == "bad_request" }

    // An older build could be taught this one.
    expect try_forget(warning + ` {}`, "wrong").error() == "forbidden"
    forget(warning + ` {}`)
  })
}

// Returns the replies that someone gets who doesn't have the token.
fn outsider_replies() -> List<Reply> {
  guesses = ["", "0", "0123456789abcdeF", "1123456789abcdef", "0123456789ABCDEF", "{token} "]
  guesses.map(guess => try_pin("404", guess)) + [
    report("status 404"),
    report("status 500"),
    send(`{"op":"pin","word":"404"}`),
    send(`{"op":"token"}`),
  ]
}

test "an outsider gets the same replies whatever the token is" {
  with_server(() => {
    replies = outsider_replies()
    expect replies.count(reply => reply.error() == "forbidden") == 6

    start([
      "OPERATOR_TOKEN=another-token-of-another-size", "--listen", "127.0.0.1:8090", "--data",
      "other",
    ])
    expect outsider_replies() == replies
  })
}

test "the token is never logged or saved, even if its request fails" {
  with_server(() => {
    since = checkpoint()
    pin("declined")
    expect try_pin("two words").error() == "bad_request"
    expect try_pin("denied", "{token}-mistyped").error() == "forbidden"
    teach(`a {}`)
    expect try_teach("no blank").error() == "bad_request"
    expect templates() == [`a {}`]
    set_disk_fault(:full)
    expect try_pin("denied").error() == "unavailable"
    expect try_forget(`a {}`).error() == "unavailable"

    expect since.was_logged("can't save a change") and count_writes_containing("declined") > 0
    expect since.places_reached(token) == [] and count_writes_containing(token) == 0
    expect not since.output().contains(token)
  })
}
