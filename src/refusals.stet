// Tells the operator of each datagram that's refused, since many senders never look at a refusal.
import net
import system
import ./excerpt
import ./operator { Token }
import ./protocol { Problem }

// `problem` is none for a datagram that isn't a request.
pub fn log(problem: Problem?, sender: net.Peer, datagram: [u8], token: Token) {
  error = problem?.name else "not_a_request"
  address = sender.endpoint() else panic("only a Unix socket's sender has no address")
  Log.line(system.unquoted_line("refused {error} from {address}: {excerpt.of(datagram, token)}"))
}
