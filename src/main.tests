// Starting and stopping the server. The scenes on other subjects are in scenes/.
import tasks
import server/scenarios { checkpoint, send_sigterm, set_disk_fault, start, wait }
import ./scenes/harness { report, send, token, with_server }

with scenarios

test "the server doesn't start without a long token" {
  with_server(() => {
    send_sigterm()
    since = checkpoint()
    start(["OPERATOR_TOKEN={each("", token[1..])}"])
    expect since.exit_codes() == [2]
  })
}

test "with DATA_THERE, the server starts with its data and not without" {
  with_server(() => {
    expect report("disk full").group() == 1
    send_sigterm()
    start(["DATA_THERE=1"])
    expect report("bad password").group() == 2

    send_sigterm()
    since = checkpoint()
    start(["--listen", "127.0.0.1:8090", "--data", "mistyped"])
    expect since.exit_codes() == [2] and since.was_logged("DATA_THERE")
  })
}

test "a shutdown answers a request that has begun" {
  with_server(() => {
    since = checkpoint()
    set_disk_fault(:slow(1s))
    (number, _) = tasks.all(
      () => report("disk full").group(),
      () => {
        wait(100ms)
        send_sigterm()
      },
    )
    expect number == 1
    expect since.exit_codes() == [0]
  })
}

test "a shutdown refuses a request that the disk holds up, and ends after 10 seconds" {
  with_server(() => {
    since = checkpoint()
    set_disk_fault(:slow(60s))
    (reply, took) = tasks.all(
      () => send(`{"op":"report","message":"disk full"}`, patience: 60s),
      () => {
        wait(100ms)
        began = Clock.monotonic()
        send_sigterm()
        Clock.monotonic() - began
      },
    )
    expect reply.error() == "unavailable"
    expect took < 11s and since.exit_codes() == [0]
  })
}
