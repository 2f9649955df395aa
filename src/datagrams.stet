// Receives datagrams, and answers each in a task of its own.
import net
import tasks
import ./operator { Token }
import ./protocol { max_datagram_size }
import ./refusals
import ./service

const request_timeout = 5s
const reply_timeout = 1s

data Datagram { sender: net.Peer, bytes: List<u8> }

pub data SocketFailed {}

// Serves until the process is told to stop, and then finishes the requests that have begun.
pub fn serve(socket: net.Socket, token: Token) {
  tasks.cancel_when(
    () => {
      tasks.workers<Datagram>(
        limits: tasks.request_limits,
        () => receive(socket),
        datagram => answer(socket, datagram, token),
      )
      if not tasks.is_canceled() { fail SocketFailed {} }
    },
    () => { _ = Signal.wait_for_term() },
  )
}

fn receive(socket: net.Socket) -> tasks.Next<Datagram> {
  var bytes = List<u8>()
  match Udp.receive(socket, edit bytes, max_datagram_size) {
    :ok(_, sender) => :ok(Datagram { sender, bytes })
    :refused | :timed_out => :not_yet
    :closed | :canceled | :malformed => :done
  }
}

// The reply has a deadline of its own, since a slow save can outlast the request's.
fn answer(socket: net.Socket, datagram: Datagram, token: Token) {
  // A datagram makes one line at most, and none if it succeeds.
  claim refusals.log.calls.size <= 1
  claim before refusals.log(problem, _, _, _) {
    any service.respond(_, _) returned response {
      problem == response?.problem and (response is none or problem is not none)
    }
  }

  // Whatever becomes of that line, the reply is sent as it is.
  claim after service.respond(_, _) returned response {
    if response is some(given) {
      any Udp.reply(_, to, sent) returned _ { to == datagram.sender and sent == given.reply.bytes }
    }
  }

  Datagram { sender, bytes } = datagram
  response = tasks.uncanceled(request_timeout, () => service.respond(bytes, token)) else {
    refusals.log(none, sender, bytes, token)
    return
  }

  if response.problem is some(problem) { refusals.log(problem, sender, bytes, token) }

  // A reply that can't be sent is like one that's lost on the way: the client asks again.
  _ = tasks.uncanceled(reply_timeout, () => Udp.reply(socket, sender, response.reply))
}
