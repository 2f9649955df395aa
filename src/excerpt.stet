// The start of a datagram, in a form that's safe to put in the log.
import ./operator { Token }

const max_size = 200

// It ends early rather than show any of the token, even one that runs past the limit.
pub fn of(datagram: [u8], token: Token) -> Text {
  var shown = "", at = 0
  while at < datagram.size {
    (char, size) = datagram.decode_char(at) else (Char('?'), 1)
    if at + size > max_size
        or announces_token(datagram[..at])
        or token.is_at_start_of(datagram[at..]) {
      return shown + "..."
    }

    shown.push_char(if char.is_unsafe_to_print() { '?' } else { char })
    at += size
  }

  shown
}

// Whatever follows `"token":` is left out, since a wrong token is often nearly the right one.
fn announces_token(bytes: [u8]) -> Bool {
  name = bytes.strip_suffix(":") else return false
  name.trim_end().ends_with(`"token"`)
}
