// Teaching, forgetting and listing templates.
import json
import tasks
import server/scenarios { power_loss, set_disk_fault, start }
import ../protocol
import ./harness {
  forget, report, send, teach, template_request, templates, try_forget, try_teach, warning,
  with_server,
}

with scenarios

test "a template that can't be taught is refused, with the reason" {
  with_server(() => {
    for (template, reason) in [
      (`{}`, "needs a word"),
      (`{}: {}`, "needs a word"),
      ("disk full", "needs a blank"),
      (`took {}ms`, "whole word"),
      (warning + ` took {}ms`, "whole word"),
      (`GET /users/{}`, "whole word"),
      (`a {}{}`, "whole word"),
      (`a {} }`, "brace"),
      (`a {0}`, "brace"),
      (`{} ` + "a".repeat(1_022), "1024 bytes"),
    ] {
      for op in ["teach", "forget"] {
        refusal = json.decode<protocol.Refusal>(send(template_request(op, template)).text)
        expect refusal.error == :bad_request and refusal.detail.contains(reason)
      }
    }

    expect templates() == []
    teach(`{} ` + "a".repeat(1_021))
  })
}

fn numbered(n: Int) -> Text { "t{n.zero_pad(3)} " + `{}` }

test "500 templates may be taught, and they're listed ten at a time" {
  with_server(() => {
    for n in 0..500 { teach(numbered(n)) }
    expect try_teach(numbered(500)).error() == "crowded"
    teach(numbered(7))

    expect templates() == List.filled_by(10, n => numbered(n))
    expect templates(numbered(497)) == [`t498 {}`, `t499 {}`]

    for _ in 0..2 { forget(numbered(0)) }
    teach(numbered(500))

    power_loss()
    start([])
    expect templates() == List.filled_by(10, n => numbered(n + 1))
    expect templates(numbered(499)) == [`t500 {}`]

    // The refusal needs no save, so nothing runs into this fault.
    set_disk_fault(:full, optional: true)
    expect try_teach(numbered(0)).error() == "crowded"
  })
}

test "operators who teach at once can't pass the limit" {
  with_server(() => {
    for n in 0..499 { teach(numbered(n)) }
    set_disk_fault(:slow(1s))
    replies =
      tasks.map_index(3, i => send(template_request("teach", numbered(499 + i)), "operator-{i}"))
    expect replies.count(reply => reply.error() == "crowded") == 2
    expect templates(numbered(498)) == replies.filter_map(reply => reply.field("taught"))
  })
}

test "templates are listed in byte order, after any text at all" {
  with_server(() => {
    starts = ["\0a", "B", "a\0", "a\u{1}", "a", "a" + " ".repeat(1_020), "ab", "é", "\u{ffff}", "𝐀"]
    sorted = starts.map(start => start + ` {}`).sorted()
    for template in sorted.reversed() { teach(template) }

    expect templates() == sorted
    for text in sorted + starts + ["", "💥"] {
      for rest in ["", "\0".repeat(9_000), "é".repeat(30_000)] {
        expect templates(text + rest) == sorted.filter(template => template > text + rest)
      }
    }
  })
}

test "with a full disk, an operator can still teach and forget" {
  with_server(() => {
    teach(`a {}`)
    scenarios.main_host().edit_disk(disk => { disk.free_bytes = 0 })
    expect report("connection refused").error() == "unavailable"
    teach(`b {}`)
    forget(`a {}`)

    power_loss()
    scenarios.main_host().edit_disk(disk => { disk.free_bytes = 100_000_000 })
    start([])
    expect templates() == [`b {}`]
  })
}

test "if the disk takes no writes at all, only a repeated teaching or forgetting is confirmed" {
  with_server(() => {
    teach(`a {}`)
    set_disk_fault(:full)
    expect try_teach(`b {}`).error() == "unavailable"
    expect try_forget(`a {}`).error() == "unavailable"
    teach(`a {}`)
    forget(`b {}`)
    expect templates() == [`a {}`]
  })
}

// A request that wasn't confirmed may still have reached the disk, and mustn't undo a later one.
test "whatever fails, the last teaching or forgetting is kept if it was confirmed" {
  with_server(() => {
    (first, last) = each(("teach", "forget"), ("forget", "teach"))
    if first == "forget" { teach(`a {}`) }
    reply = simulate(() => {
      _ = send(template_request(first, `a {}`), "first", 60s)
      send(template_request(last, `a {}`), "last", 60s)
    })

    power_loss()
    start([])
    if reply.field("taught") is not none { expect templates() == [`a {}`] }
    if reply.field("forgotten") is not none { expect templates() == [] }
  })
}
