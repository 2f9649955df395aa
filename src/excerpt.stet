// The start of a datagram, in a form that's safe to put in the log.
import ./operator { Token }

const max_size = 200

// What quoting, layout and UTF-16 put in and around a field's name.
const wrapping = ascii_set("\"'\\ \t\n\u{b}\u{c}\r\0")

pub fn of(datagram: [u8], token: Token) -> Text {
  claim never panics

  // It can't break its line, or send a code to a terminal.
  claim every byte in result.bytes { byte >= ' ' and byte != 0x7f }

  // It has no more bytes than may be shown.
  claim result.size <= showable_size(datagram, token) + "...".size

  end = showable_size(datagram, token)
  var shown = "", at = 0
  while at < datagram.size {
    (char, size) = datagram.decode_char(at) else (Char('?'), 1)
    if at + size > end { return shown + "..." }
    shown.push_char(if char.is_unsafe_to_print() { '?' } else { char })
    at += size
  }

  shown
}

// This stops short of the token, even one that runs past the limit.
fn showable_size(datagram: [u8], token: Token) -> Size {
  claim result <= 200 and result <= datagram.size
  claim every at in 0..result { not token.begins(datagram[at..]) }

  end = min(datagram.size, max_size)
  for at in 0..end {
    if announces_token(datagram[..at]) or token.is_at_start_of(datagram[at..]) { return at }
  }

  end
}

// Whatever follows `token:` or `token=` is left out, since a wrong token is often nearly the right
// one, and the right one can be encoded in any way.
fn announces_token(bytes: [u8]) -> Bool {
  if bytes.last() is not some(':' | '=') { return false }
  name = bytes[..bytes.size - 1].filter(byte => not wrapping.has(byte))
  name.last_items("token".size).equals_no_case_ascii("token")
}
