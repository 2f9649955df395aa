// Checks that the built server goes on answering as its memory fills, and once it's full.
import exec
import net
import settings
import tasks
import ./driver {
  fill_memory, fill_memory_by_shape, group_of, long_message, long_pin, name, pin, report_from,
  report_request, start_server,
}

// Neither groups nor pins may take the memory that the largest known report needs.
fn check_room_to_answer(socket: net.Socket, port: net.Port, memory: Setting) {
  (largest, frames) = (long_message(value: "2"), List.filled(100, "f".repeat(550)))
  for run in 0..2 {
    server = start_server(port, "room-{memory}", memory)
    if run == 0 { _ = group_of(socket, long_message(), frames) }
    if group_of(socket, largest, frames) != 1 { panic("a full server forgot a number") }
    fill_memory(socket, place => report_from(place, "a b ".repeat(200)))
    if run == 0 { pin(socket, "404") }
    fill_memory(socket, long_pin)
    for _ in 0..5 {
      if group_of(socket, largest, frames) != 1 { panic("a number changed when memory filled") }
    }

    _ = exec.stop(server, :kill, 10s)
  }
}

// Reports a message from 5,000 places, faster than the server can answer, so that many are lost.
fn flood(port: net.Port, message: Str) {
  :ok(socket) = Udp.connect("127.0.0.1", port) else panic("there's no socket")
  for place in 0..5_000 {
    _ = Udp.write(socket, report_from(place, message, padding: "flood "))
    if place % 10 == 0 { _ = tasks.sleep(2ms) }
  }

  var replies = List<u8>()
  while tasks.limit_waits(1s, () => Udp.receive(socket, edit replies, 65_507)) is :ok(_, _) {}
}

// Reports that arrive together mustn't take more memory than they could one after another.
fn check_flood(socket: net.Socket, port: net.Port, memory: Setting, values: Int) {
  largest = long_message()
  server = start_server(port, "flooded-{memory}-{values}", memory)
  number = group_of(socket, largest)
  flood(port, long_message(values))
  fill_memory(socket, place => report_from(place, "a b ".repeat(200)))
  if group_of(socket, largest) != number { panic("a number changed in a flood") }
  pin(socket, "404")
  _ = exec.stop(server, :kill, 10s)
}

// However little memory is left, and whatever a shape holds, a report gets a number or a refusal.
fn check_filling_memory(socket: net.Socket, port: net.Port) {
  for values in [1_000, 4_000] {
    for frame_size in [0, 10, 50_000] {
      server = start_server(port, "filling-{values}-{frame_size}", "32M")
      frames: List<Text> = if frame_size == 0 { [] } else { ["f".repeat(frame_size)] }

      // Each failure is reported three times, to start a group, widen it and be recognized.
      fill_memory_by_shape(socket, (shape, n) => {
        report_request(name(n / 3) + " {1 + n % 3}".repeat(values + shape), frames)
      })

      _ = exec.stop(server, :kill, 10s)
    }
  }
}

fn main() {
  port = settings.port("PORT") else panic("PORT isn't set")
  :ok(socket) = Udp.connect("127.0.0.1", port) else panic("there's no socket")

  for values in [4_095, 1_000, 100] { check_flood(socket, port, "32M", values) }
  check_flood(socket, port, "128M", 4_095)
  check_room_to_answer(socket, port, "32M")
  check_room_to_answer(socket, port, "16M")
  check_filling_memory(socket, port)
}
