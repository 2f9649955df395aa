// Splits a message into its words and the gaps between them. Saved templates are made of these
// pieces, so a change to how a message is split would give it a new number.
import unicode

// A gap is spaces and punctuation. A value is a word that looks like data, such as a number, a path
// or a quoted name. Any other word is plain.
pub type Kind = gap | plain | value

pub data Piece { kind: Kind, text: Text }

// A piece is a run of characters of one class. Chinese and Japanese have no spaces, so their
// letters are a class apart from the numbers and names that stand among them.
type Class = gap | spaced | unspaced

const quotes = "\"'`‘’“”„«»「」"
const closing_quotes = "’”»」"
const code_parameters = ascii_set("0123456789;:?")

pub spec fn joined(pieces: [Piece]) -> [u8] {
  last = pieces.last() else return []
  joined(pieces[..pieces.size - 1]) + last.text.bytes
}

pub fn split(message: Str) -> List<Piece> {
  claim joined(result) == message.bytes

  masked = with_terminal_codes_masked(message)
  var pieces = List<Piece>(), start = 0, seen = StraightQuotes {}
  for end in boundaries(masked) {
    invariant 0 <= start <= message.size and joined(pieces) == message.bytes[..start]

    found = piece(message, masked, start, end, seen)
    if found.kind is :gap { seen.add(found.text) }
    pieces.push(found)
    start = end
  }

  if start != message.size {
    pieces.push(piece(message, masked, start, message.size, seen))
  }

  pieces
}

pub fn join(pieces: [Piece]) -> Text {
  claim result.bytes == joined(pieces)

  var message = ""
  for each in pieces { message.add(each.text) }

  message
}

pub fn is_word(text: Str) -> Bool { split(text)[..] is [only] and only.kind is not :gap }

// A terminal code, such as the ESC[31m that turns text red, is punctuation even though it has
// letters and digits. So this puts a space in place of each of its bytes.
fn with_terminal_codes_masked(message: Str) -> Text {
  var masked = copy message.bytes
  for start in 0..message.size {
    if terminal_code_end(message, start) is some(end) { masked[start..end].fill(' ') }
  }

  masked.into_text() else panic("a terminal code is ASCII, so masking it can't break a character")
}

// Returns the offset just past the terminal code that begins at `start`, if one does.
fn terminal_code_end(text: Str, start: Int) -> Int? {
  if text[start] != 0x1b { return none }
  match text.bytes[start + 1..] {
    ['[', ..] => {
      last = text.bytes.skip(start + 2, code_parameters)
      if (try text.get(last)).is_letter() { last + 1 } else { none }
    }
    ['(', 'B', ..] => start + 3
    ['\\', ..] => start + 2
    else => none
  }
}

// For each offset in the message, its end included, returns whether a cut there would leave every
// word, terminal code and character whole.
pub fn cut_points(pieces: [Piece]) -> List<Bool> {
  var can_cut = List<Bool>()
  for Piece { kind, text } in pieces {
    var whole_until = if kind is :gap { 0 } else { text.size }
    for at in 0..text.size {
      can_cut.push(at == 0 or (at >= whole_until and text.is_boundary(at)))
      if terminal_code_end(text, at) is some(end) { whole_until = end }
    }
  }

  can_cut + [true]
}

fn piece(message: Str, masked: Str, start: Int, end: Int, seen: StraightQuotes) -> Piece {
  kind = kind_of(masked[..start], masked[start..end], masked[end..], seen)
  Piece { kind, text: message[start..end] }
}

fn kind_of(before: Str, text: Str, after: Str, seen: StraightQuotes) -> Kind {
  if text.chars.all(c => class_of(c) is :gap) { return :gap }

  // With no spaces, what stands between two quoted names has a quote on each side too.
  is_quoted = quotes.chars.any(quote => before.ends_with("{quote}"))
    and quotes.chars.any(quote => after.starts_with("{quote}"))
    and not (text.chars.any(c => class_of(c) is :unspaced)
      and ends_with_closing_quote(before, seen))
  looks_like_data = text.chars.any(c => unicode.is_digit(c) or c is '/' | '\\' | '@')
  if is_quoted or looks_like_data { :value } else { :plain }
}

fn ends_with_closing_quote(before: Str, seen: StraightQuotes) -> Bool {
  closing_quotes.chars.any(quote => before.ends_with("{quote}"))
    or seen.counts.any((quote, count) => before.bytes.last() == quote and count % 2 == 0)
}

// These look the same whether they open or close, so the ones outside words are counted.
type StraightQuotes { counts: Map<u8, Int> = Map() }

fn StraightQuotes.add(edit self, gap: Str) {
  for byte in gap.bytes {
    if byte is '"' | '\'' | '`' { @counts.increment(byte) }
  }
}

// Returns the byte offset of each piece but the first.
fn boundaries(message: Str) -> List<Int> {
  // A mark belongs with the character before it, so it starts no piece and is nobody's neighbor.
  chars = message.char_list().filter(c => not is_mark(c))
  var offsets = List<Int>(), at = 0, previous = Class.gap
  for (offset, c) in unicode.char_indices(message) {
    if is_mark(c) { continue }
    class = if joins_word(chars.get(at - 1), c, chars.get(at + 1)) { :spaced } else { class_of(c) }
    if offset > 0 and previous != class { offsets.push(offset) }
    previous = class
    at += 1
  }

  offsets
}

// Some punctuation belongs to a word, as in 10.0.0.1, can't, read-only and -5. So do the soft
// hyphen and the two joiners, which can't be seen.
fn joins_word(before: Char?, c: Char, after: Char?) -> Bool {
  if c is not '.' | '\'' | '’' | '-' | '+' | '\u{ad}' | '\u{200c}' | '\u{200d}' { return false }
  next = after else return false
  is_sign = c is '-' | '+' and next.is_digit()
  is_sign or (before is some(last) and class_of(last) is :spaced and class_of(next) is :spaced)
}

// Returns the class that a character has by itself.
fn class_of(c: Char) -> Class {
  if c is '_' | '/' | '\\' | '@' | '%' { return :spaced }
  if unicode.is_punctuation_or_symbol(c) or is_mark_or_format(c) { return :gap }
  if unicode.category(c) is :space_separator | :line_separator | :paragraph_separator | :control {
    return :gap
  }

  // Both kinds of kana use the signs for a long vowel and for voicing, so they have no script.
  if c is 'ー' | 'ｰ' | 'ﾞ' | 'ﾟ' { return :unspaced }
  if unicode.script(c) is :han | :hiragana | :katakana { :unspaced } else { :spaced }
}

pub fn is_mark_or_format(c: Char) -> Bool {
  unicode.category(c) is :nonspacing_mark | :spacing_mark | :enclosing_mark | :format
}

// Unicode counts the variation selectors as marks too, but here they're ordinary punctuation.
fn is_mark(c: Char) -> Bool {
  unicode.category(c) is :nonspacing_mark | :spacing_mark | :enclosing_mark
    and c is not '\u{fe00}'..='\u{fe0f}'
}
