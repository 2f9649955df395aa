// What the scripts share: starting the built server, and asking it things.
//
// A script runs in an empty folder, with the program's path in PROGRAM and a free port in PORT.
import exec
import json { Json }
import net
import tasks

pub const token = "0123456789abcdef"

pub data Grouped is Json { group: Int, template: Text, values: List<Text> }
pub data Refusal is Json { error: Text }

// It takes the most room that an id can in JSON.
const longest_id = "\u{1}".repeat(128)

pub fn start_server(
  port: net.Port,
  folder: Str = "data",
  memory: Setting = "1G",
  take log: exec.Stdio = :inherit,
) -> exec.Child {
  program = Env.get("PROGRAM") else panic("PROGRAM isn't set")
  command = exec.any_program(program, ["--listen", "127.0.0.1:{port}", "--data", folder])
  :started(server) = exec.start(command, exec.Start {
    output: :pipe,
    error: log,
    settings: [
      exec.EnvVar { name: "OPERATOR_TOKEN", value: token },
      exec.EnvVar { name: "STET_MEMORY", value: memory },
    ],
  }) else panic("the server didn't start")

  if Exec.stream(server, :output)?.next() is none { panic("the server didn't listen") }
  server
}

pub fn ask(socket: net.Socket, request: Str) -> List<u8> {
  send(socket, request)
  receive(socket)
}

pub fn send(socket: net.Socket, datagram: Str) {
  if Udp.write(socket, datagram) is not :sent { panic("a datagram wasn't sent") }
}

fn receive(socket: net.Socket) -> List<u8> {
  var reply = List<u8>()
  received = tasks.limit_waits(30s, () => Udp.receive(socket, edit reply, 65_507))
  if received is not :ok(_, _) { panic("a request got no reply") }
  reply
}

// ## Reporting

pub fn report_request(message: Str, frames: List<Text> = [], id: Str = longest_id) -> Text {
  request = json.object().put("op", "report").put("id", id)
  request.put("message", message).put("frames", frames).finish()
}

pub fn report(socket: net.Socket, message: Str, frames: List<Text> = []) -> List<u8> {
  ask(socket, report_request(message, frames))
}

pub fn group_of(socket: net.Socket, message: Str, frames: List<Text> = []) -> Int {
  json.decode<Grouped>(report(socket, message, frames)).group
}

// Returns a different plain word for each number.
pub fn name(number: Int) -> Text {
  "{number}".bytes.map(digit => "{Char(digit - '0' + 'a')}").join("")
}

// By default it has the most bytes and pieces that a message can, and so takes the most memory.
pub fn long_message(values: Size = 4_095, value: Str = "1", gap: Str = " ") -> Text {
  "x{gap}" + "{value}{gap}".repeat(values)
}

// ## Operators

pub fn operator_request(op: Str, field: Str, text: Str) -> Text {
  json.object().put("op", op).put("id", longest_id).put("token", token).put(field, text).finish()
}

pub fn pin(socket: net.Socket, word: Str) { order(socket, "pin", "word", word, "pinned") }

pub fn teach(socket: net.Socket, template: Str) {
  order(socket, "teach", "template", template, "taught")
}

pub fn forget(socket: net.Socket, template: Str) {
  order(socket, "forget", "template", template, "forgotten")
}

fn order(socket: net.Socket, op: Str, field: Str, text: Str, confirmation: Str) {
  reply = ask(socket, operator_request(op, field, text))
  if json.parse(reply).at(confirmation).text() != text { panic("something else was confirmed") }
}

// ## Filling memory

// Sends the request for 0, then for 1 and so on, until there's no room for another.
pub fn fill_memory(socket: net.Socket, at_once: Int = 1, request_for: fn(Int) -> Text) {
  error = first_refusal(socket, at_once, 100_000, request_for)
  if error != "unavailable" { panic("a full memory was reported as {error}") }
}

// The same, for requests that crowd one shape after another. `request_for` takes the shape first.
pub fn fill_memory_by_shape(socket: net.Socket, request_for: fn(Int, Int) -> Text) {
  for shape in 0..100 {
    error = first_refusal(socket, 1, 6_003, n => request_for(shape, n))
    if error == "unavailable" { return }
    if error != "crowded" { panic("a full shape was reported as {error}") }
  }

  panic("shapes never filled memory")
}

// Sends up to `batches` batches of requests, and returns the error that stops them.
fn first_refusal(
  socket: net.Socket,
  at_once: Int,
  batches: Int,
  request_for: fn(Int) -> Text,
) -> Text {
  var count = at_once, sent = 0
  for _ in 0..batches {
    for n in sent..sent + count { send(socket, request_for(n)) }
    sent += count

    replies = List.filled_by(count, _ => receive(socket).utf8_lossy())
    errors = replies.filter_map(reply => json.try_decode<Refusal>(reply)?.error)
    if errors.is_empty() { continue }
    if errors.first_where(error => error != "unavailable") is some(other) { return other }

    // Changes that wait for the disk count as memory too, so one alone may still fit.
    if count == 1 { return "unavailable" }
    count = 1
  }

  panic("no request was refused")
}

// Each place has a frame of its own, and so starts a group. The id is empty, so that a batch of
// these fits in a socket's buffer.
pub fn report_from(place: Int, message: Str, padding: Str = "") -> Text {
  report_request(message, ["{padding}{place}"], id: "")
}

// Each number has a word of its own, of the largest size.
pub fn long_pin(number: Int) -> Text {
  operator_request("pin", "word", "{number}".pad_end(1_024, 'x'))
}
