// Checks the built server with the largest messages and replies, and with many reports.
import exec
import json
import net
import settings
import ./driver { Grouped, Refusal, group_of, long_message, name, report, start_server }

fn check_one_fault(socket: net.Socket) {
  var numbers = Set<Int>()
  for order in 0..20_000 {
    user = ["ann", "bo", "cy"][order % 3]
    numbers.add(group_of(socket, "can't charge {user} for order {order}"))
  }

  if numbers.size != 1 { panic("one fault got several numbers") }
}

// Each message has 8,192 bytes, chosen to make its reply as large as it can be.
fn check_largest_replies(socket: net.Socket) {
  _ = group_of(socket, "\u{1}".repeat(8_192))
  for gap in ["\u{1}", `{`] {
    _ = group_of(socket, long_message(gap: gap))
    for value in ["2", `\`] {
      reply = json.decode<Grouped>(report(socket, long_message(value: value, gap: gap)))
      if reply.values.join("") != value.repeat(4_095) { panic("a large reply lost values") }
    }
  }
}

fn check_crowding(socket: net.Socket, frames: List<Text> = []) {
  for n in 0..29 { _ = group_of(socket, name(n) + " 1".repeat(4_000), frames) }

  refusal = json.decode<Refusal>(report(socket, name(29) + " 1".repeat(4_000), frames))
  if refusal.error != "crowded" { panic("a full shape wasn't reported") }
}

// With frames, a new group is first compared with its lookalikes.
fn check_crowding_with_frames(socket: net.Socket, port: net.Port) {
  server = start_server(port, "crowding", "32M")
  check_crowding(socket, ["main"])
  _ = exec.stop(server, :kill, 10s)
}

fn check_largest_catch_all(socket: net.Socket, port: net.Port) {
  server = start_server(port, "catch-all", "32M")
  for n in 1..=30 {
    number = group_of(socket, n.zero_pad(2) + " 1".repeat(4_095), ["main"])
    if number != min(n, 21) { panic("a long fault with no plain word got group {number}") }
  }

  _ = exec.stop(server, :kill, 10s)
}

// These lookalikes nearly fill their shape, and only the last place has a word that most share.
fn check_largest_lookalikes(socket: net.Socket, port: net.Port) {
  server = start_server(port, "lookalikes", "32M")
  for n in 1..=202 {
    last = if n <= 200 { "usual" } else { name(n) }
    number = group_of(socket, "x" + " {name(n)}".repeat(540) + " {last}")
    if number != n { panic("a long lookalike got group {number}") }
  }

  _ = exec.stop(server, :kill, 10s)
}

fn main() {
  port = settings.port("PORT") else panic("PORT isn't set")
  :ok(socket) = Udp.connect("127.0.0.1", port) else panic("there's no socket")

  server = start_server(port)
  check_one_fault(socket)
  check_largest_replies(socket)
  check_crowding(socket)
  _ = exec.stop(server, :kill, 10s)

  check_crowding_with_frames(socket, port)
  check_largest_catch_all(socket, port)
  check_largest_lookalikes(socket, port)
}
