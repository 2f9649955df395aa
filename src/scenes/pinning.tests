// Pinning words.
import tasks
import server/scenarios { power_loss, start }
import ./harness { pin, report, try_pin, warning, with_server }

with scenarios

test "only a single word can be pinned" {
  with_server(() => {
    for text in ["", " ", "not found", "timeout:", "x".repeat(1_025)] {
      expect try_pin(text).error() == "bad_request"
    }

    pin("x".repeat(1_024))
  })
}

test "a pin takes its word out of a group that had mixed it in, and survives a power failure" {
  with_server(() => {
    expect report("the payment was declined").group() == 1
    expect report("the payment was duplicated").group() == 1
    for _ in 0..2 { pin("duplicated") }

    power_loss()
    start([])
    expect report("the payment was duplicated").group() == 2
    expect report("the payment was declined").group() == 1
  })
}

test "a pin holds for a word in color" {
  with_server(() => {
    for word in ["timeout", "denied"] { pin(word) }

    answers = ["timeout", "denied", "slow", "busy"].map(word => {
      report("call to db failed \u{1b}[31m{word}\u{1b}[0m", ["f"]).answer()
    })

    expect answers.map(answer => answer.group) == [1, 2, 3, 3]
    expect answers[3].template == "call to db failed \u{1b}[31m\{\}\u{1b}[0m"
    expect answers[3].values == ["busy"]
  })
}

test "a pin holds for a word that has something invisible beside it" {
  form = each(
    "{warning}W while reading file",
    "\u{feff}W while reading file",
    "call to db failed: W\u{200b}",
    "call to db failed: \u{2068}W\u{2069}",
    "call to db failed: \u{1b}(BW",
    "call to db failed: \u{1b}]8;;http://x/y\u{1b}\\W\u{1b}]8;;\u{1b}\\",
  )

  with_server(() => {
    for word in ["timeout", "denied"] { pin(word) }

    answers =
      ["timeout", "denied", "slow", "busy"].map(word => report(form.replace("W", word)).answer())
    expect answers.map(answer => answer.group) == [1, 2, 3, 3]
    expect answers[3].values == ["busy"]
  })
}

test "a pin holds from its reply on, whatever was reported at the same time" {
  with_server(() => {
    expect report("status 500").group() == 1
    (_, later) = simulate(
      only: [],
      () => tasks.all(
        () => report("status 404", client: "racer").group(),
        () => {
          pin("404")
          report("status 404").group()
        },
      ),
    )
    expect later == 2
  })
}
