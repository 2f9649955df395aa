// Checks what the built server keeps across a restart, even once reports have filled its memory.
import exec
import net
import settings
import ./driver {
  fill_memory, forget, group_of, long_message, name, pin, report_from, start_server, teach,
}

// The journal that's read back has the largest groups, some of them widened, and a full shape.
fn check_numbers(socket: net.Socket, port: net.Port) {
  first = start_server(port, "numbers")
  _ = group_of(socket, "\u{1}".repeat(8_192))
  for gap in ["\u{1}", `{`] {
    for value in ["1", "2"] { _ = group_of(socket, long_message(value: value, gap: gap)) }
  }

  for n in 0..29 { _ = group_of(socket, name(n) + " 1".repeat(4_000)) }
  number = group_of(socket, "disk full")
  _ = exec.stop(first, :kill, 10s)

  second = start_server(port, "numbers")
  if group_of(socket, "bad password") != number + 1 { panic("a number was reused or skipped") }
  if group_of(socket, "disk full") != number { panic("a number was forgotten") }
  if exec.stop(second, :term, 10s) is not :exited(0) { panic("the server didn't stop cleanly") }
}

fn check_numbers_with_full_memory(socket: net.Socket, port: net.Port) {
  largest = long_message()
  first = start_server(port, "small", "64M")
  number = group_of(socket, largest)
  fill_memory(socket, place => report_from(place, largest))
  fill_memory(socket, place => report_from(place, "disk full"))
  if group_of(socket, largest) != number { panic("a number changed when memory filled") }
  pin(socket, "404")
  _ = exec.stop(first, :kill, 10s)

  second = start_server(port, "small", "64M")
  fill_memory(socket, place => report_from(place, "bad password"))
  if group_of(socket, largest) != number { panic("a full server forgot a number") }
  pin(socket, "500")
  _ = exec.stop(second, :kill, 10s)
}

// Small groups take the most extra memory when they're read back.
fn check_operator_isnt_locked_out(socket: net.Socket, port: net.Port) {
  first = start_server(port, memory: "96M")
  _ = group_of(socket, "disk full", ["0"])
  fill_memory(socket, at_once: 100, place => report_from(place, "disk full"))
  pin(socket, "404")
  teach(socket, `bad payload {}`)
  if exec.stop(first, :term, 30s) is not :exited(0) { panic("the server didn't stop cleanly") }

  second = start_server(port, memory: "96M")
  pin(socket, "500")
  teach(socket, `bad body {}`)
  forget(socket, `bad payload {}`)
  if group_of(socket, "disk full", ["0"]) != 1 { panic("a full server forgot a number") }
  _ = exec.stop(second, :kill, 10s)
}

fn main() {
  port = settings.port("PORT") else panic("PORT isn't set")
  :ok(socket) = Udp.connect("127.0.0.1", port) else panic("there's no socket")

  check_numbers(socket, port)
  check_numbers_with_full_memory(socket, port)
  check_operator_isnt_locked_out(socket, port)
}
