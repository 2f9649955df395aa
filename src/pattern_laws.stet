// What's proved about matches, and the terms that it's stated in. None of this runs.
part of pattern

// The message, as far as the fixed text that follows the first `count` blanks.
spec fn interleaved(fixed: [Text], values: [[u8]], count: Int) -> [u8] {
  if count < 0 or count >= fixed.size or count > values.size { return [] }
  if count == 0 { return fixed[0].bytes }
  interleaved(fixed, values, count - 1) + values[count - 1] + fixed[count].bytes
}

proof fn only_earlier_values_count(fixed: [Text], a: [[u8]], b: [[u8]], count: Int) {
  require count <= a.size and count <= b.size and every at in 0..count { a[at] == b[at] }
  claim interleaved(fixed, a, count) == interleaved(fixed, b, count)

  if count > 0 { only_earlier_values_count(fixed, a, b, count - 1) }
}

spec fn Match.values(self) -> [[u8]] { @blanks.map(blank => words.joined(blank)) }

pub spec fn Match.message(self) -> [u8] { interleaved(@fixed, @values(), @blanks.size) }

// Whether the value is a run of these pieces, in which none is pinned.
spec fn is_unpinned_run(value: Text, pieces: [Piece], pins: Pins) -> Bool {
  any start in 0..=pieces.size {
    any end in start..=pieces.size {
      value.bytes == words.joined(pieces[start..end])
        and every at in start..end { not pins.lists(pieces[at]) }
    }
  }
}

// Whether each value is a part of some blank, and holds no pinned word.
pub spec fn Match.has_unpinned(self, values: [Text], pins: Pins) -> Bool {
  every value in values {
    any blank in @blanks { is_unpinned_run(value, blank, pins) }
  }
}

// No pin is ever removed, so a word whose pin differs has been pinned since.
pub spec fn Match.has_new_pin(self, earlier: Pins, later: Pins) -> Bool {
  any blank in @blanks {
    any piece in blank { later.lists(piece) != earlier.lists(piece) }
  }
}

// The pinned words among the first `end` pieces of one blank.
spec fn pinned_among(pieces: [Piece], end: Int, blank: Size, pins: Pins) -> [PinnedWord] {
  if end <= 0 or end > pieces.size { return [] }
  (before, piece) = (pinned_among(pieces, end - 1, blank, pins), pieces[end - 1])
  if pins.lists(piece) { before + [PinnedWord { blank, word: piece.text }] } else { before }
}

spec fn Match.pinned_in_first(self, count: Int, pins: Pins) -> [PinnedWord] {
  if count <= 0 or count > @blanks.size { return [] }
  last = @blanks[count - 1]
  @pinned_in_first(count - 1, pins) + pinned_among(last, last.size, count - 1, pins)
}

// The pinned words in the blanks, in order, and which blank each is in.
pub spec fn Match.arrangement(self, pins: Pins) -> [PinnedWord] {
  @pinned_in_first(@blanks.size, pins)
}

// ## Only the words in its blanks bear on a match's arrangement

proof fn same_in_first(found: Match, count: Int, a: Pins, b: Pins) {
  require every blank in found.blanks {
    every piece in blank { a.lists(piece) == b.lists(piece) }
  }

  claim found.pinned_in_first(count, a) == found.pinned_in_first(count, b)

  if 0 < count <= found.blanks.size { same_in_first(found, count - 1, a, b) }
}

pub proof fn other_pins_change_nothing(found: Match, earlier: Pins, later: Pins) {
  require not found.has_new_pin(earlier, later)
  claim found.arrangement(later) == found.arrangement(earlier)

  same_in_first(found, found.blanks.size, earlier, later)
}

proof fn joined_in_two(pieces: [Piece], start: Int, end: Int) {
  require 0 <= start <= end <= pieces.size
  claim words.joined(pieces[..end])
    == words.joined(pieces[..start]) + words.joined(pieces[start..end])

  if start < end { joined_in_two(pieces, start, end - 1) }
}
