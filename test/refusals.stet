// Checks the built server's log of refusals, with the largest datagrams and with a flood.
import exec
import io
import json
import net
import settings
import tasks
import ./driver { Refusal, ask, group_of, send, start_server, token }

const largest = 65_507

fn send_bad_request(socket: net.Socket, request: Str) {
  if json.decode<Refusal>(ask(socket, request)).error != "bad_request" {
    panic("a bad request got another reply")
  }
}

// Returns what the log has of refusals, without the sender's port, once it has had time to write.
fn read_refusals() -> List<Text> {
  _ = tasks.sleep(2s)
  io.read("log").utf8_lossy().lines().filter_map(line => {
    (error, rest) = (try line.strip_prefix("refused ")).cut_text(" from 127.0.0.1:")
    (_, shown) = (try rest).cut_text(": ")
    "{error} {try shown}"
  })
}

// Escapes take the most work, since any of them could begin the token.
fn check_odd_datagrams(socket: net.Socket) {
  send(socket, "")
  send(socket, "\n".repeat(largest))
  opening = `{"op":"report","message":"`
  escapes = opening + `\ud83d\udca5`.repeat(5_456)
  send_bad_request(socket, escapes.pad_end(largest - 2, 'a') + `"}`)
  padding = opening.pad_end(190, 'a')
  send_bad_request(socket, (padding + token).pad_end(largest - 2, 'a') + `"}`)

  expected: List<Text> = [
    "not_a_request ",
    "not_a_request {"?".repeat(200)}...",
    "bad_request {escapes[..200]}...",
    "bad_request {padding}...",
  ]

  if read_refusals() != expected { panic("an odd datagram got the wrong line") }
}

fn check_flood(socket: net.Socket) {
  earlier = read_refusals().size
  began = Clock.monotonic()
  for _ in 0..500 { send_bad_request(socket, `{"op":"report"}`) }
  seconds_begun = (Clock.monotonic() - began).seconds() + 1
  written = read_refusals().size - earlier
  if written < 20 or written > 20 * seconds_begun { panic("a flood wrote {written} lines") }

  send(socket, "hello")
  if read_refusals().last() != "not_a_request hello" { panic("a flood stopped the log for good") }
}

// Every write to this log fails.
fn check_full_log(socket: net.Socket, port: net.Port) {
  server = start_server(port, log: :file("/dev/full", :append))
  for _ in 0..50 { send_bad_request(socket, `{"op":"report"}`) }
  if group_of(socket, "disk full") != 1 { panic("a full log changed a reply") }
  _ = exec.stop(server, :kill, 10s)
}

fn main() {
  port = settings.port("PORT") else panic("PORT isn't set")
  :ok(socket) = Udp.connect("127.0.0.1", port) else panic("there's no socket")

  server = start_server(port, memory: "32M", log: :file("log", :append))
  check_odd_datagrams(socket)
  check_flood(socket)
  _ = exec.stop(server, :kill, 10s)

  check_full_log(socket, port)
}
