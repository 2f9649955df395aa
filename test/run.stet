// Checks the built server, for what a simulation can't show: real sockets, files and sizes.
import exec
import json
import net
import settings
import tasks
import ./driver {
  Grouped, Refusal, fill_memory, fill_memory_by_shape, group_of, long_message, long_pin, name, pin,
  report, report_from, report_request, start_server,
}

fn check_one_fault(socket: net.Socket) {
  var numbers = Set<Int>()
  for order in 0..20_000 {
    user = ["ann", "bo", "cy"][order % 3]
    numbers.add(group_of(socket, "can't charge {user} for order {order}"))
  }

  if numbers.size != 1 { panic("one fault got several numbers") }
}

// Each message has 8,192 bytes, chosen to make its reply as large as it can be.
fn check_largest_replies(socket: net.Socket) {
  _ = group_of(socket, "\u{1}".repeat(8_192))
  for gap in ["\u{1}", `{`] {
    _ = group_of(socket, long_message(gap: gap))
    for value in ["2", `\`] {
      reply = json.decode<Grouped>(report(socket, long_message(value: value, gap: gap)))
      if reply.values.join("") != value.repeat(4_095) { panic("a large reply lost values") }
    }
  }
}

fn check_crowding(socket: net.Socket, frames: List<Text> = []) {
  for n in 0..29 { _ = group_of(socket, name(n) + " 1".repeat(4_000), frames) }

  refusal = json.decode<Refusal>(report(socket, name(29) + " 1".repeat(4_000), frames))
  if refusal.error != "crowded" { panic("a full shape wasn't reported") }
}

// A message with the most pieces takes the most memory to answer.
fn check_full_memory(socket: net.Socket, port: net.Port) {
  largest = long_message()
  first = start_server(port, "small", "64M")
  number = group_of(socket, largest)
  fill_memory(socket, place => report_from(place, largest))
  fill_memory(socket, place => report_from(place, "disk full"))
  if group_of(socket, largest) != number { panic("a number changed when memory filled") }
  pin(socket, "404")
  _ = exec.stop(first, :kill, 10s)

  second = start_server(port, "small", "64M")
  fill_memory(socket, place => report_from(place, "bad password"))
  if group_of(socket, largest) != number { panic("a full server forgot a number") }
  pin(socket, "500")
  _ = exec.stop(second, :kill, 10s)
}

// Neither groups nor pins may take the memory that the largest known report needs.
fn check_room_to_answer(socket: net.Socket, port: net.Port, memory: Setting) {
  (largest, frames) = (long_message(value: "2"), List.filled(100, "f".repeat(550)))
  for run in 0..2 {
    server = start_server(port, "room-{memory}", memory)
    if run == 0 { _ = group_of(socket, long_message(), frames) }
    if group_of(socket, largest, frames) != 1 { panic("a full server forgot a number") }
    fill_memory(socket, place => report_from(place, "a b ".repeat(200)))
    if run == 0 { pin(socket, "404") }
    fill_memory(socket, long_pin)
    for _ in 0..5 {
      if group_of(socket, largest, frames) != 1 { panic("a number changed when memory filled") }
    }

    _ = exec.stop(server, :kill, 10s)
  }
}

// Reports a message from 5,000 places, faster than the server can answer, so that many are lost.
fn flood(port: net.Port, message: Str) {
  :ok(socket) = Udp.connect("127.0.0.1", port) else panic("there's no socket")
  for place in 0..5_000 {
    _ = Udp.write(socket, report_from(place, message, padding: "flood "))
    if place % 10 == 0 { _ = tasks.sleep(2ms) }
  }

  var replies = List<u8>()
  while tasks.limit_waits(1s, () => Udp.receive(socket, edit replies, 65_507)) is :ok(_, _) {}
}

// Reports that arrive together mustn't take more memory than they could one after another.
fn check_flood(socket: net.Socket, port: net.Port, memory: Setting, values: Int) {
  largest = long_message()
  server = start_server(port, "flooded-{memory}-{values}", memory)
  number = group_of(socket, largest)
  flood(port, long_message(values))
  fill_memory(socket, place => report_from(place, "a b ".repeat(200)))
  if group_of(socket, largest) != number { panic("a number changed in a flood") }
  pin(socket, "404")
  _ = exec.stop(server, :kill, 10s)
}

// With frames, a new group is first compared with its lookalikes.
fn check_least_memory(socket: net.Socket, port: net.Port) {
  server = start_server(port, "least", "32M")
  check_crowding(socket, ["main"])
  _ = exec.stop(server, :kill, 10s)
}

fn check_largest_catch_all(socket: net.Socket, port: net.Port) {
  server = start_server(port, "catch-all", "32M")
  for n in 1..=30 {
    number = group_of(socket, n.zero_pad(2) + " 1".repeat(4_095), ["main"])
    if number != min(n, 21) { panic("a long fault with no plain word got group {number}") }
  }

  _ = exec.stop(server, :kill, 10s)
}

// These lookalikes nearly fill their shape, and only the last place has a word that most share.
fn check_largest_lookalikes(socket: net.Socket, port: net.Port) {
  server = start_server(port, "lookalikes", "32M")
  for n in 1..=202 {
    last = if n <= 200 { "usual" } else { name(n) }
    number = group_of(socket, "x" + " {name(n)}".repeat(540) + " {last}")
    if number != n { panic("a long lookalike got group {number}") }
  }

  _ = exec.stop(server, :kill, 10s)
}

// However little memory is left, and whatever a shape holds, a report gets a number or a refusal.
fn check_filling_memory(socket: net.Socket, port: net.Port) {
  for values in [1_000, 4_000] {
    for frame_size in [0, 10, 50_000] {
      server = start_server(port, "filling-{values}-{frame_size}", "32M")
      frames: List<Text> = if frame_size == 0 { [] } else { ["f".repeat(frame_size)] }

      // Each failure is reported three times, to start a group, widen it and be recognized.
      fill_memory_by_shape(socket, (shape, n) => {
        report_request(name(n / 3) + " {1 + n % 3}".repeat(values + shape), frames)
      })

      _ = exec.stop(server, :kill, 10s)
    }
  }
}

fn main() {
  port = settings.port("PORT") else panic("PORT isn't set")
  :ok(socket) = Udp.connect("127.0.0.1", port) else panic("there's no socket")

  first = start_server(port)
  check_one_fault(socket)
  check_largest_replies(socket)
  check_crowding(socket)
  number = group_of(socket, "disk full")
  _ = exec.stop(first, :kill, 10s)

  second = start_server(port)
  if group_of(socket, "bad password") != number + 1 { panic("a number was reused or skipped") }
  if group_of(socket, "disk full") != number { panic("a number was forgotten") }
  if exec.stop(second, :term, 10s) is not :exited(0) { panic("the server didn't stop cleanly") }

  for values in [4_095, 1_000, 100] { check_flood(socket, port, "32M", values) }
  check_flood(socket, port, "128M", 4_095)
  check_room_to_answer(socket, port, "32M")
  check_room_to_answer(socket, port, "16M")
  check_filling_memory(socket, port)
  check_least_memory(socket, port)
  check_largest_catch_all(socket, port)
  check_largest_lookalikes(socket, port)
  check_full_memory(socket, port)
}
