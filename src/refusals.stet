// Tells the operator of each datagram that's refused, since many senders never look at a refusal.
import net
import rate_limit
import system
import ./excerpt
import ./operator { Token }
import ./protocol { Problem }

// The rest are dropped, so that a flood can't fill the disk.
const line_limit = rate_limit.WindowLimit { n: 20, per: 1s }

shared port Lines = rate_limit.Window { try_take }
default Lines = rate_limit.Window.new()

// `problem` is none for a datagram that isn't a request.
pub fn log(problem: Problem?, sender: net.Peer, datagram: [u8], token: Token) {
  claim Log.line.calls.size <= 1

  if Lines.try_take(line_limit, Clock.monotonic()) is not :allowed { return }

  error = problem?.name else "not_a_request"
  address = sender.endpoint() else panic("only a Unix socket's sender has no address")
  Log.line(system.unquoted_line("refused {error} from {address}: {excerpt.of(datagram, token)}"))
}
