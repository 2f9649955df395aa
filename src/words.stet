// Splits a message into its words and the gaps between them. Saved templates are made of these
// pieces, so a change to how a message is split would give it a new number.
import unicode
import ./quotes { Quotes }

// A gap is spaces and punctuation. A value is a word that looks like data, such as a number, a path
// or a quoted name. Any other word is plain.
pub type Kind = gap | plain | value

pub data Piece { kind: Kind, text: Text }

pub spec fn joined(pieces: [Piece]) -> [u8] {
  last = pieces.last() else return []
  joined(pieces[..pieces.size - 1]) + last.text.bytes
}

pub fn split(message: Str) -> List<Piece> {
  claim joined(result) == message.bytes

  var pieces = List<Piece>(), start = 0, seen = Quotes()
  for Run { class, end } in runs(with_terminal_codes_masked(message)) {
    invariant 0 <= start <= message.size and joined(pieces) == message.bytes[..start]

    text = message[start..end]
    if class is :gap {
      pieces.push(Piece { kind: :gap, text })
      seen.read_gap(text)
    } else {
      is_value = looks_like_data(text) or is_alone_in_quotes(seen.last, class, message[end..])
      pieces.push(Piece { kind: if is_value { :value } else { :plain }, text })
      seen.skip_word()
    }

    start = end
  }

  pieces
}

pub fn join(pieces: [Piece]) -> Text {
  claim result.bytes == joined(pieces)

  var message = ""
  for each in pieces { message.add(each.text) }

  message
}

pub fn is_word(text: Str) -> Bool { split(text)[..] is [only] and only.kind is not :gap }

// For each offset in the message, its end included, returns whether a cut there would leave every
// word, terminal code and character whole.
pub fn cut_points(pieces: [Piece]) -> List<Bool> {
  var can_cut = List<Bool>()
  for Piece { kind, text } in pieces {
    var whole_until = if kind is :gap { 0 } else { text.size }
    for at in 0..text.size {
      can_cut.push(at == 0 or (at >= whole_until and text.is_boundary(at)))
      if terminal_code_end(text, at) is some(end) { whole_until = end }
    }
  }

  can_cut + [true]
}

// ## Values

fn looks_like_data(word: Str) -> Bool {
  word.chars.any(c => unicode.is_digit(c) or c is '/' | '\\' | '@')
}

// Chinese and Japanese have no spaces, so what stands between two quoted names has a quote on each
// side too. That's why such a word needs an opening quote, where any other takes either.
fn is_alone_in_quotes(before: quotes.Side?, class: Class, after: Str) -> Bool {
  is_opened = if class is :unspaced { before == :opening } else { before is not none }
  is_opened and quotes.is_at_start_of(after)
}

// ## Terminal codes

const code_parameters = ascii_set("0123456789;:?")

// A terminal code, such as the ESC[31m that turns text red, is punctuation even though it has
// letters and digits. So this puts a space in place of each of its bytes.
fn with_terminal_codes_masked(message: Str) -> Text {
  claim result.size == message.size

  var masked = copy message.bytes
  for start in 0..message.size {
    if terminal_code_end(message, start) is some(end) { masked[start..end].fill(' ') }
  }

  masked.into_text() else panic("a terminal code is ASCII, so masking it can't break a character")
}

// Returns the offset just past the terminal code that begins at `start`, if one does.
fn terminal_code_end(text: Str, start: Int) -> Int? {
  if text[start] != 0x1b { return none }
  match text.bytes[start + 1..] {
    ['[', ..] => {
      last = text.bytes.skip(start + 2, code_parameters)
      if (try text.get(last)).is_letter() { last + 1 } else { none }
    }
    ['(', 'B', ..] => start + 3
    ['\\', ..] => start + 2
    else => none
  }
}

// ## Where pieces end

// A piece is a run of characters of one class. Chinese and Japanese have no spaces, so their
// letters are a class apart from the numbers and names that stand among them.
type Class = gap | spaced | unspaced

// `end` is the byte offset at which the next run starts.
data Run { class: Class, end: Int }

fn runs(message: Str) -> List<Run> {
  claim (result.last()?.end else 0) == message.size

  // A mark starts no run and is nobody's neighbor, since it belongs with the character before it.
  chars = message.char_list().filter(c => not is_attached_mark(c))
  var found = List<Run>(), at = 0, current = Class.gap
  for (offset, c) in unicode.char_indices(message) {
    if is_attached_mark(c) { continue }
    class = if joins_word(chars.get(at - 1), c, chars.get(at + 1)) { :spaced } else { class_of(c) }
    if offset > 0 and class != current { found.push(Run { class: current, end: offset }) }
    current = class
    at += 1
  }

  if not message.is_empty() { found.push(Run { class: current, end: message.size }) }
  found
}

// Some punctuation belongs to a word, as in 10.0.0.1, can't, read-only and -5. So do the soft
// hyphen and the two joiners, which can't be seen.
fn joins_word(before: Char?, c: Char, after: Char?) -> Bool {
  if c is not '.' | '\'' | '’' | '-' | '+' | '\u{ad}' | '\u{200c}' | '\u{200d}' { return false }
  next = after else return false
  is_sign = c is '-' | '+' and next.is_digit()
  is_sign or (before is some(last) and class_of(last) is :spaced and class_of(next) is :spaced)
}

// Returns the class that a character has by itself.
fn class_of(c: Char) -> Class {
  if c is '_' | '/' | '\\' | '@' | '%' { return :spaced }
  if unicode.is_punctuation_or_symbol(c) or is_mark_or_format(c) { return :gap }
  if unicode.category(c) is :space_separator | :line_separator | :paragraph_separator | :control {
    return :gap
  }

  // Both kinds of kana use the signs for a long vowel and for voicing, so they have no script.
  if c is 'ー' | 'ｰ' | 'ﾞ' | 'ﾟ' { return :unspaced }
  if unicode.script(c) is :han | :hiragana | :katakana { :unspaced } else { :spaced }
}

pub fn is_mark_or_format(c: Char) -> Bool {
  category = unicode.category(c)
  is_mark(category) or category is :format
}

// Unicode counts the variation selectors as marks too, but here they're ordinary punctuation.
fn is_attached_mark(c: Char) -> Bool {
  is_mark(unicode.category(c)) and c is not '\u{fe00}'..='\u{fe0f}'
}

fn is_mark(category: unicode.Category) -> Bool {
  category is :nonspacing_mark | :spacing_mark | :enclosing_mark
}
