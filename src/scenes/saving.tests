// Reports and pins when the disk is full or slow, or the server crashes.
import tasks
import server/scenarios { power_loss, set_disk_fault, start, wait }
import ./harness { pin, report, send, template_request, token, try_pin, with_server }

with scenarios

// ## A full disk

test "with a full disk, known messages are answered and new ones get no number" {
  with_server(() => {
    expect report("bad password").group() == 1
    set_disk_fault(:full)
    expect report("connection refused").error() == "unavailable"
    expect report("bad password").group() == 1

    set_disk_fault(:ok)
    expect report("connection refused").group() == 2
  })
}

test "with a full disk, an operator can still pin a word" {
  with_server(() => {
    expect report("status 500").group() == 1 and report("status 404").group() == 1

    // Unlike `set_disk_fault(:full)`, this lets the store use the room that it had set aside.
    scenarios.main_host().edit_disk(disk => { disk.free_bytes = 0 })
    expect report("connection refused").error() == "unavailable"
    pin("404")

    // The pin holds, though there's no room for the group that its word now needs.
    expect report("status 404").error() == "unavailable"
    expect report("status 500").group() == 1

    power_loss()
    scenarios.main_host().edit_disk(disk => { disk.free_bytes = 100_000_000 })
    start([])
    expect report("status 404").group() == 2
  })
}

test "if the disk takes no writes at all, a new pin is refused and an old one is confirmed" {
  with_server(() => {
    pin("404")
    set_disk_fault(:full)
    expect try_pin("500").error() == "unavailable"
    pin("404")
  })
}

// ## Saves that fail or are slow

// Returns each kind of request that needs a save, with its answer, once "status 500" is group 1.
fn each_save() -> (Text, Text) {
  each<(Text, Text)>(
    (`{"op":"report","message":"disk is full"}`, `"template":"disk is full","values":[]}`),
    (`{"op":"report","message":"status 502"}`, `"template":"status {}","values":["502"]}`),
    (`{"op":"pin","word":"404","token":"` + token + `"}`, `{"pinned":"404"}`),
    (template_request("teach", `a {}`), `{"taught":"a {}"}`),
  )
}

test "a request that can't be saved is told to try again, and then succeeds" {
  with_server(() => {
    expect report("status 500").group() == 1
    (request, answer) = each_save()
    set_disk_fault(each<scenarios.DiskFault>(:full, :error))
    expect send(request).error() == "unavailable"

    set_disk_fault(:ok)
    start([])
    expect send(request).text.ends_with(answer)
  })
}

test "a report is answered even if its save outlasts the request's 5 seconds" {
  with_server(() => {
    set_disk_fault(:slow(7s))
    expect send(`{"op":"report","message":"disk full"}`, patience: 60s).group() == 1
  })
}

test "however slow a save is, everyone who waits for it gets the answer" {
  with_server(() => {
    expect report("status 500").group() == 1
    (request, answer) = each_save()
    set_disk_fault(:slow(each(1s, 5s, 6s, 20s)))
    replies = tasks.map_index(3, i => {
      wait(100ms * i)
      send(request, "client-{i}", 60s)
    })

    for reply in replies { expect reply.text.ends_with(answer) }
  })
}

// ## Crashes and power failures

test "numbers survive a power failure" {
  with_server(() => {
    expect report("disk full").group() == 1
    expect report("connection refused").group() == 2

    power_loss()
    start([])
    expect report("bad password").group() == 3
    expect report("connection refused").group() == 2
  })
}

test "a number isn't told to anyone before it's on disk" {
  with_server(() => {
    set_disk_fault(:slow(2s))
    (numbers, _) = tasks.all(
      () => tasks.map_index(3, i => {
        wait(200ms * i)
        report("bad password", client: "client-{i}").group()
      }),
      () => {
        wait(1s)
        power_loss()
      },
    )
    expect numbers.all(number => number is none)
  })
}

// This runs many times, with a crash, a power loss, a full disk or a failed sync at each step.
test "whatever fails, a number that was given out stays with its failure" {
  with_server(() => {
    messages = ["disk 1 is full", "bad password", "disk 2 is full"]
    numbers = simulate(() => messages.map(message => report(message, client: message).group()))
    newcomer = report("connection refused").group() else panic("the server didn't recover")

    power_loss()
    start([])
    expect report("connection refused").group() == newcomer
    for at, message in messages {
      number = report(message).group() else panic("the server didn't recover")
      expect number != newcomer
      expect numbers[at] is none or numbers[at] == number
    }
  })
}

test "whatever fails, a confirmed pin is kept" {
  with_server(() => {
    expect report("status 500").group() == 1
    reply = simulate(() => try_pin("404"))
    number = report("status 404").group()
    expect number == 2 or (number == 1 and reply.field("pinned") is none)
  })
}
