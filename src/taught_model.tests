// A slow model of README.md's rules for taught templates. It tries every filling of every template.
// It takes the server's word for what a message's words are, since words.tests has a model of that.
import random
import ./words

// A range of a message's bytes.
pub data Span { start: Int, end: Int }

fn word_spans(message: Str) -> List<Span> {
  var spans = List<Span>(), start = 0
  for piece in words.split(message) {
    if piece.kind is not :gap { spans.push(Span { start, end: start + piece.text.size }) }
    start += piece.text.size
  }

  spans
}

fn is_terminal_code(run: [u8]) -> Bool {
  run is [0x1b, '[', .., last]
    and last.is_letter()
    and run[2..run.size - 1].all(byte => "0123456789;:?".bytes.has(byte))
}

// Returns the offsets at which a blank may begin or end.
fn edges(message: Str) -> List<Int> {
  var whole = word_spans(message)
  for start, byte in message.bytes {
    if byte != 0x1b { continue }
    for end in start..=message.size {
      if is_terminal_code(message.bytes[start..end]) { whole.push(Span { start, end }) }
    }
  }

  List.filled_by(message.size + 1, at => at).filter(at => {
    message.is_boundary(at) and not whole.any(span => span.start < at < span.end)
  })
}

fn blanks_from(start: Int, template: [u8], message: Str, allowed: [Int]) -> List<Span>? {
  if template.is_empty() {
    return if start == message.size { some([]) } else { none }
  }

  if template is not ['{', '}', ..] {
    if message.get(start) != template[0] { return none }
    width = if template[0] is '{' | '}' { 2 } else { 1 }
    return blanks_from(start + 1, template[width..], message, allowed)
  }

  if not allowed.has(start) { return none }
  for end in allowed.filter(at => at >= start) {
    later = blanks_from(end, template[2..], message, allowed) else continue
    return [Span { start, end }] + later
  }

  none
}

// Returns what each blank holds, or none if the message doesn't match.
pub fn blanks_of(template: Str, message: Str) -> List<Span>? {
  blanks_from(0, template, message, edges(message))
}

// ## Drawing cases

// These run together into words, signs, quotes and terminal codes, finished or not.
const scraps: List<Text> = [
  "a",
  "a",
  "b",
  "5",
  "用",
  "用",
  " ",
  " ",
  " ",
  " ",
  " ",
  "-",
  ".",
  "'",
  ";",
  "—",
  `{`,
  `}`,
  "\u{1b}",
  "[",
  "\u{1b}[",
  "\u{1b}[5;m",
]

fn drawn_text(edit rng: random.Rng, most: Int) -> Text {
  List.filled_by(rng.below(most + 1), _ => scraps[rng.below(scraps.size)]).join("")
}

// Returns the text before, between and after a template's blanks. Many can't be taught.
pub fn drawn_parts(edit rng: random.Rng) -> List<Text> {
  List.filled_by(2 + rng.below(3), _ => drawn_text(edit rng, 3))
}

pub fn template_of(parts: [Text]) -> Text {
  parts.map(part => part.replace(`{`, `{{`).replace(`}`, `}}`)).join(`{}`)
}

// A blank often repeats some of the template's own text, so that there are several fillings.
pub fn drawn_message(edit rng: random.Rng, parts: [Text]) -> Text {
  var message = copy parts[0]
  for part in parts[1..] {
    message.add(drawn_text(edit rng, 3))
    if rng.below(2) == 0 {
      message.add(parts[rng.below(parts.size)] + drawn_text(edit rng, 2))
    }

    message.add(part)
  }

  message
}
