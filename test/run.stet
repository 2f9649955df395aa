// Checks the built server, for what a simulation can't show: real sockets, files and sizes.
//
// It runs in an empty folder, with the program's path in PROGRAM and a free port in PORT.
import exec
import json { Json }
import net
import settings
import tasks

const token = "0123456789abcdef"

data Grouped is Json { group: Int }

fn start_server(port: net.Port) -> exec.Child {
  program = Env.get("PROGRAM") else panic("PROGRAM isn't set")
  command = exec.any_program(program, ["--listen", "127.0.0.1:{port}"])
  variable = exec.EnvVar { name: "OPERATOR_TOKEN", value: token }
  :started(server) = exec.start(command, exec.Start {
    output: :pipe,
    error: :inherit,
    settings: [variable],
  }) else panic("the server didn't start")

  if Exec.stream(server, :output)?.next() is none { panic("the server didn't listen") }
  server
}

fn ask(socket: net.Socket, request: Str) -> List<u8> {
  if Udp.write(socket, request) is not :sent { panic("a request wasn't sent") }
  var reply = List<u8>()
  received = tasks.limit_waits(30s, () => Udp.receive(socket, edit reply, 65_507))
  if received is not :ok(_, _) { panic("a request got no reply") }
  reply
}

fn group_of(socket: net.Socket, message: Str) -> Int {
  request = json.object().put("op", "report").put("message", message).finish()
  json.decode<Grouped>(ask(socket, request)).group
}

fn main() {
  port = settings.port("PORT") else panic("PORT isn't set")
  :ok(socket) = Udp.connect("127.0.0.1", port) else panic("there's no socket")

  first = start_server(port)
  number = group_of(socket, "disk full")
  _ = exec.stop(first, :kill, 10s)

  second = start_server(port)
  if group_of(socket, "bad password") != number + 1 { panic("a number was reused or skipped") }
  if group_of(socket, "disk full") != number { panic("a number was forgotten") }
  if exec.stop(second, :term, 10s) is not :exited(0) { panic("the server didn't stop cleanly") }
}
