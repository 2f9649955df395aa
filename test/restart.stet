// Checks that an operator isn't locked out by a restart, once reports have filled memory.
import exec
import net
import settings
import ./driver { fill_memory, forget, group_of, pin, report_from, start_server, teach }

// Small groups take the most extra memory when they're read back.
fn main() {
  port = settings.port("PORT") else panic("PORT isn't set")
  :ok(socket) = Udp.connect("127.0.0.1", port) else panic("there's no socket")

  first = start_server(port, memory: "96M")
  _ = group_of(socket, "disk full", ["0"])
  fill_memory(socket, at_once: 100, place => report_from(place, "disk full"))
  pin(socket, "404")
  teach(socket, `bad payload {}`)
  if exec.stop(first, :term, 30s) is not :exited(0) { panic("the server didn't stop cleanly") }

  second = start_server(port, memory: "96M")
  pin(socket, "500")
  teach(socket, `bad body {}`)
  forget(socket, `bad payload {}`)
  if group_of(socket, "disk full", ["0"]) != 1 { panic("a full server forgot a number") }
  _ = exec.stop(second, :kill, 10s)
}
