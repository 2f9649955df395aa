// Checks the built server's taught templates at their largest sizes, and with little memory.
import exec
import json { Json }
import net
import settings
import ./driver {
  Grouped, ask, fill_memory, fill_memory_by_shape, forget, group_of, long_message, long_pin, name,
  operator_request, pin, report, report_request, start_server, teach,
}

data Templates is Json { templates: List<Text> }

fn check_payloads(socket: net.Socket) {
  teach(socket, `bad payload {}`)
  var numbers = Set<Int>()
  for n in 0..3_000 {
    payload = json.object().put(name(n), List.filled(n % 50, n)).finish()
    numbers.add(group_of(socket, "bad payload {payload}", ["parse"]))
  }

  if numbers.size != 1 { panic("a taught fault got several numbers") }
}

fn report_within_a_second(socket: net.Socket, message: Str) -> Grouped {
  began = Clock.monotonic()
  answer = json.decode<Grouped>(report(socket, message, ["timed"]))
  if Clock.monotonic() - began > 1s { panic("a report took over a second") }
  answer
}

// A search that went back to try other fillings would never finish.
fn check_many_blanks(socket: net.Socket) {
  teach(socket, "x" + ` {} a`.repeat(100) + ` {} b`)
  message = "x" + " a".repeat(4_000)
  if report_within_a_second(socket, message).values.size != 0 { panic("a message matched") }
  if report_within_a_second(socket, message + " b").values.size != 101 {
    panic("a message didn't match")
  }
}

// There are 500 templates of the largest size, and the largest message nearly matches each of them
// at every offset. The replies take as much room in JSON as they can.
fn check_largest_templates(socket: net.Socket, port: net.Port) {
  server = start_server(port, "taught", "32M")
  templates = List.filled_by(500, n => {
    (`\ {}` + "\u{1}".repeat(500 + n) + "\u{2}" + `{}`).pad_end(1_024, '\u{1}')
  })

  for template in templates { teach(socket, template) }
  listed = json.decode<Templates>(ask(socket, operator_request("templates", "after", ""))).templates
  if listed != templates.sorted()[..10] { panic("the largest list was wrong") }
  if group_of(socket, `\ ` + "\u{1}".repeat(8_190)) != 1 { panic("a large message got no number") }

  forget(socket, templates[0])
  teach(socket, "x\u{1}" + `{}`)
  pin(socket, `\`)
  reply = json.decode<Grouped>(report(socket, long_message(value: `\`, gap: "\u{1}")))
  if reply.values.size != 4_095 { panic("a large reply lost values") }
  _ = exec.stop(server, :kill, 10s)
}

// Taught groups with many pinned words fill one template after another, and then memory.
fn check_filling_taught_groups(socket: net.Socket, port: net.Port) {
  server = start_server(port, "taught-groups", "32M")
  teach(socket, `x {}`)
  pin(socket, "1")
  fill_memory_by_shape(socket, (place, n) => report_request(long_message(4_095 - n), ["{place}"]))
  teach(socket, `y {}`)
  forget(socket, `y {}`)
  fill_memory(socket, long_pin)
  if group_of(socket, long_message(), ["0"]) != 1 { panic("a full server forgot a taught group") }
  _ = exec.stop(server, :kill, 10s)
}

fn main() {
  port = settings.port("PORT") else panic("PORT isn't set")
  :ok(socket) = Udp.connect("127.0.0.1", port) else panic("there's no socket")

  server = start_server(port)
  check_payloads(socket)
  check_many_blanks(socket)
  _ = exec.stop(server, :kill, 10s)

  check_largest_templates(socket, port)
  check_filling_taught_groups(socket, port)
}
