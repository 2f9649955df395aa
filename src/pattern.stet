// A pattern is a template as an operator writes it. Its blanks hold any text, and it never widens.
part pattern_laws

import ./notation { Written }
import ./pins { Pins }
import ./words { Piece }

const max_pattern_size = 1_024

pub type Pattern = ValidTo<ThisBuild>

// Whether a template is valid depends on what's taken for a word, and that differs between builds.
pub type ValidTo<R: Reader> = Text
  where it.size <= max_pattern_size, "must have at most 1024 bytes",
    notation.fixed_parts(it) is not none,
    `has a brace that isn't doubled or part of {}`,
    notation.fixed_parts(it)?.size != 1,
    `needs a blank, which is written {}`,
    R.fixed_words(it) is not none, "has a blank in which 0 wouldn't be a whole word",
    R.fixed_words(it)?.size != 0, "needs a word outside its blanks"

pub trait Reader { fixed_words(template: Str) -> List<Text>? uses nothing }

pub data ThisBuild {}

pub ThisBuild is Reader {
  fn fixed_words(template: Str) -> List<Text>? { fixed_words(template) }
}

// Returns the words outside a template's blanks, or none unless a 0 in each blank is a whole word.
pub fn fixed_words(template: Str) -> List<Text>? {
  parts = try notation.fixed_parts(template)
  var blanks = Set<Int>(), offset = 0
  for part in parts[..parts.size - 1] {
    blanks.add(offset + part.size)
    offset += part.size + 1
  }

  var found = List<Text>(), start = 0, whole_blanks = 0
  for piece in words.split(parts.join("0")) {
    if piece.text == "0" and blanks.has(start) {
      whole_blanks += 1
    } else if piece.kind is not :gap {
      found.push(piece.text)
    }

    start += piece.text.size
  }

  if whole_blanks == blanks.size { found } else { none }
}

// ## Matching

// A message, as a pattern divides it. `fixed` has the text before, between and after the blanks.
pub type Match { pub readonly pattern: Text, fixed: List<Text>, blanks: List<List<Piece>> }
  claim @fixed.size == @blanks.size + 1

// Each blank takes as little as it can. That leaves the most for the rest of the pattern, so
// there's never a reason to go back and try another filling.
pub fn match_of(pattern: Str, pieces: [Piece]) -> Match? {
  claim if result is some(found) {
    found.pattern == pattern and found.message() == words.joined(pieces)
  }

  fixed = try notation.fixed_parts(pattern)
  (message, can_cut) = (words.join(pieces), words.cut_points(pieces))
  if fixed.size < 2 or not stands_at(fixed[0], 0, message, can_cut) { return none }

  var values = List<Str>(), start = fixed[0].size
  for at in 1..fixed.size {
    invariant values.size == at - 1 and 0 <= start <= message.size
    invariant interleaved(fixed, values.map(value => value.bytes), at - 1) == message.bytes[..start]
    invariant if at == fixed.size { start == message.size }

    part = fixed[at]
    earliest = if at == fixed.size - 1 { max(start, message.size - part.size) } else { start }
    end = try find_part(part, earliest, message, can_cut)
    spec before = values.map(value => value.bytes)
    values.push(message[start..end])
    proof only_earlier_values_count(fixed, before, values.map(value => value.bytes), at - 1)
    start = end + part.size
  }

  // No word or terminal code was cut, so a value has the same words as it had in the message.
  found = Match { pattern, fixed, blanks: values.map(value => words.split(value)) }
  proof only_earlier_values_count(
    found.fixed,
    values.map(value => value.bytes),
    found.values(),
    values.size,
  )
  found
}

fn find_part(part: Str, earliest: Int, message: Str, can_cut: [Bool]) -> Int? {
  claim if result is some(at) { earliest <= at and appears_at(message.bytes, part.bytes, at) }

  for at in earliest..=message.size - part.size {
    if stands_at(part, at, message, can_cut) { return at }
  }

  none
}

fn stands_at(part: Str, at: Int, message: Str, can_cut: [Bool]) -> Bool {
  can_cut[at] and message.bytes[at..].starts_with(part) and can_cut[at + part.size]
}

// ## Pinned words in blanks

pub data PinnedWord { blank: Int, word: Text }

pub fn Match.pinned_words(self, pins: Pins) -> List<PinnedWord> {
  claim result == @arrangement(pins)

  var found = List<PinnedWord>()
  for blank, pieces in @blanks {
    for at, piece in pieces {
      invariant found == @pinned_in_first(blank, pins) + pinned_among(pieces, at, blank, pins)

      if pins.has_piece(piece) { found.push(PinnedWord { blank, word: piece.text }) }
    }
  }

  found
}

// Returns the template that a client is sent, and its values.
pub fn Match.write(self, pins: Pins) -> Written {
  claim result.message() == @message()
  claim @has_unpinned(result.values, pins)

  var written = Written {}
  written.add_text(@fixed[0])
  for at, pieces in @blanks {
    invariant written.message() == interleaved(@fixed, @values(), at)

    write_blank(edit written, pieces, pins)
    written.add_text(@fixed[at + 1])
  }

  written
}

// Pinned words become fixed text, and each stretch around them is a blank unless it's empty.
fn write_blank(edit written: Written, pieces: [Piece], pins: Pins) {
  claim if (old written).message() is some(before) {
    written.message() == before + words.joined(pieces)
  }

  claim every value in written.values {
    (old written).values.has(value) or is_unpinned_run(value, pieces, pins)
  }

  var start = 0
  for at, piece in pieces {
    invariant 0 <= start <= at and every each in start..at { not pins.has_piece(pieces[each]) }
    invariant if (old written).message() is some(before) {
      written.message() == before + words.joined(pieces[..start])
    }

    invariant every value in written.values {
      (old written).values.has(value) or is_unpinned_run(value, pieces, pins)
    }

    if not pins.has_piece(piece) { continue }
    proof joined_in_two(pieces, start, at)
    if start < at { written.add_blank(words.join(pieces[start..at])) }
    written.add_text(piece.text)
    start = at + 1
  }

  proof joined_in_two(pieces, start, pieces.size)
  if start < pieces.size or pieces.is_empty() { written.add_blank(words.join(pieces[start..])) }
}
