// What the scripts share: starting the built server, and asking it things.
//
// A script runs in an empty folder, with the program's path in PROGRAM and a free port in PORT.
import exec
import json { Json }
import net
import tasks

pub const token = "0123456789abcdef"

pub data Grouped is Json { group: Int, template: Text, values: List<Text> }
pub data Refusal is Json { error: Text }

// It takes the most room that an id can in JSON.
const longest_id = "\u{1}".repeat(128)

pub fn start_server(
  port: net.Port,
  folder: Str = "data",
  memory: Setting = "1G",
  take log: exec.Stdio = :inherit,
) -> exec.Child {
  program = Env.get("PROGRAM") else panic("PROGRAM isn't set")
  command = exec.any_program(program, ["--listen", "127.0.0.1:{port}", "--data", folder])
  :started(server) = exec.start(command, exec.Start {
    output: :pipe,
    error: log,
    settings: [
      exec.EnvVar { name: "OPERATOR_TOKEN", value: token },
      exec.EnvVar { name: "STET_MEMORY", value: memory },
    ],
  }) else panic("the server didn't start")

  if Exec.stream(server, :output)?.next() is none { panic("the server didn't listen") }
  server
}

pub fn ask(socket: net.Socket, request: Str) -> List<u8> {
  send(socket, request)
  receive(socket)
}

pub fn send(socket: net.Socket, datagram: Str) {
  if Udp.write(socket, datagram) is not :sent { panic("a datagram wasn't sent") }
}

fn receive(socket: net.Socket) -> List<u8> {
  var reply = List<u8>()
  received = tasks.limit_waits(30s, () => Udp.receive(socket, edit reply, 65_507))
  if received is not :ok(_, _) { panic("a request got no reply") }
  reply
}

// ## Reporting

pub fn report_request(message: Str, frames: List<Text> = [], id: Str = longest_id) -> Text {
  request = json.object().put("op", "report").put("id", id)
  request.put("message", message).put("frames", frames).finish()
}

pub fn report(socket: net.Socket, message: Str, frames: List<Text> = []) -> List<u8> {
  ask(socket, report_request(message, frames))
}

pub fn group_of(socket: net.Socket, message: Str, frames: List<Text> = []) -> Int {
  json.decode<Grouped>(report(socket, message, frames)).group
}

// Returns a different plain word for each number.
pub fn name(number: Int) -> Text {
  "{number}".bytes.map(digit => "{Char(digit - '0' + 'a')}").join("")
}

// By default it has the most bytes and pieces that a message can, and so takes the most memory.
pub fn long_message(values: Size = 4_095, value: Str = "1", gap: Str = " ") -> Text {
  "x{gap}" + "{value}{gap}".repeat(values)
}

// ## Operators

pub fn operator_request(op: Str, field: Str, text: Str) -> Text {
  json.object().put("op", op).put("id", longest_id).put("token", token).put(field, text).finish()
}

pub fn pin(socket: net.Socket, word: Str) { order(socket, "pin", "word", word, "pinned") }

pub fn teach(socket: net.Socket, template: Str) {
  order(socket, "teach", "template", template, "taught")
}

pub fn forget(socket: net.Socket, template: Str) {
  order(socket, "forget", "template", template, "forgotten")
}

fn order(socket: net.Socket, op: Str, field: Str, text: Str, confirmation: Str) {
  reply = ask(socket, operator_request(op, field, text))
  if json.parse(reply).at(confirmation).text() != text { panic("something else was confirmed") }
}

// Pins one long word after another, until there's no room for another.
pub fn fill_with_pins(socket: net.Socket) {
  for n in 0..100_000 {
    refusal = json.decode<Refusal>(
      ask(socket, operator_request("pin", "word", "{n}".pad_end(1_024, 'x')))
    ) catch _ {
      continue
    }

    if refusal.error != "unavailable" { panic("a full memory was reported as {refusal.error}") }
    return
  }

  panic("pins never filled memory")
}

// Reports a message from one place after another, `at_once` at a time, until memory is full. Each
// place's frame is its number, after the padding.
pub fn fill_with_groups(socket: net.Socket, message: Str, at_once: Int, padding: Str = "") {
  var count = at_once, place = 0
  loop {
    for _ in 0..count {
      request = json.object().put("op", "report").put("message", message)
      send(socket, request.put("frames", ["{padding}{place}"]).finish())
      place += 1
    }

    refusals =
      List.filled_by(count, _ => json.try_decode<Refusal>(receive(socket).utf8_lossy())?.error)
    if refusals.all(error => error is none) { continue }
    if refusals.any(error => error is not none and error != "unavailable") {
      panic("a full memory got another refusal")
    }

    // Changes that wait for the disk count as memory too, so one alone may still fit.
    if count == 1 { return }
    count = 1
  }
}
