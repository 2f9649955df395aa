// The start of a datagram, in a form that's safe to put in the log.

const max_size = 200

pub fn of(datagram: [u8]) -> Text {
  var shown = "", at = 0
  while at < datagram.size {
    (char, size) = datagram.decode_char(at) else (Char('?'), 1)
    if at + size > max_size { return shown + "..." }
    shown.push_char(if char.is_unsafe_to_print() { '?' } else { char })
    at += size
  }

  shown
}
