// Fills memory with each kind of group, and checks that restarts leave room for operators and for
// the largest known report. It takes several minutes, so run it by hand, from an empty folder:
//
//     PROGRAM=PROJECT/tmp/main PORT=9000 stet run PROJECT/slow/restarts.stet
import exec
import net
import settings
import ../test/driver {
  fill_memory, forget, group_of, long_message, pin, report_from, start_server, teach,
}

fn check(socket: net.Socket, port: net.Port, memory: Setting, message: Str, frame_size: Int) {
  for run in 0..3 {
    server = start_server(port, "{memory}-{message.size}-{frame_size}", memory, log: :discard)
    teach(socket, `got {}`)
    if group_of(socket, long_message()) != 1 { panic("a full server forgot a number") }

    // A restart may leave more room or less, so each run fills whatever there is.
    padding = "{run}-" + "f".repeat(frame_size)
    at_once = 100_000 / (1_000 + frame_size)
    fill_memory(socket, at_once, place => report_from(place, message, padding))
    pin(socket, "40{run}")
    forget(socket, `got {}`)
    _ = exec.stop(server, if run == 0 { :term } else { :kill }, 30s)
  }

  Console.line("{memory}, a message of {message.size} bytes and a frame of {frame_size}: passed")
}

fn main() {
  port = settings.port("PORT") else panic("PORT isn't set")
  :ok(socket) = Udp.connect("127.0.0.1", port) else panic("there's no socket")

  for message in ["", "disk full", "got it", "a ".repeat(30)] {
    check(socket, port, "128M", message, 0)
  }

  for frame_size in [100, 900, 2_100, 17_000] { check(socket, port, "128M", "a", frame_size) }
  check(socket, port, "32M", "", 0)
  check(socket, port, "512M", "", 0)
}
