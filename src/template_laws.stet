// What's proved about templates, and the terms that it's stated in. None of this runs.
part of template

// Whether the message differs from the template only in its blanks.
pub spec fn Template.covers(self, pieces: [Piece]) -> Bool {
  pieces.size == @slots.size and every at in 0..pieces.size {
    if @slots[at] is :fixed(own) { own == pieces[at] }
  }
}

// Those of the message's first `end` pieces that stand in blanks.
pub spec fn Template.words_in_blanks(self, pieces: [Piece], end: Int) -> [Text] {
  if end <= 0 or end > pieces.size or end > @slots.size { return [] }
  before = @words_in_blanks(pieces, end - 1)
  if @slots[end - 1] is :blank(_) { before + [pieces[end - 1].text] } else { before }
}

// How many of the message's first `end` pieces fit in this way.
spec fn Template.tally(self, pieces: [Piece], fit: Fit, end: Int) -> Int {
  claim result >= 0
  claim if end <= pieces.size and end <= @slots.size {
    (result > 0) == any at in 0..end { @slots[at].fit(pieces[at]) == fit }
  }

  if end <= 0 or end > pieces.size or end > @slots.size { return 0 }
  @tally(pieces, fit, end - 1) + Int(@slots[end - 1].fit(pieces[end - 1]) == fit)
}

// What `accepts` decides.
pub spec fn Template.would_accept(self, pieces: [Piece], pins: Pins) -> Bool {
  size = pieces.size
  size == @slots.size
    and @tally(pieces, :clash, size) == 0
    and @tally(pieces, :same_word, size) >= 2 * @tally(pieces, :other_name, size)
    and (@tally(pieces, :same_word, size) > 0 or @tally(pieces, :other_value, size) == 0)
    and every at in 0..size { not @slots[at].would_blank_a_pin(pieces[at], pins) }
}

// Whether the template accepts the message without having to widen.
pub spec fn Template.holds(self, pieces: [Piece], pins: Pins) -> Bool {
  @would_accept(pieces, pins)
    and @covers(pieces)
    and every at in 0..pieces.size { @slots[at].widened(pieces[at]) == @slots[at] }
}

// ## A template keeps its messages as it widens

proof fn same_fits(a: Template, a_pieces: [Piece], b: Template, b_pieces: [Piece], end: Int) {
  require a.slots.size == a_pieces.size == b.slots.size == b_pieces.size
  require every at in 0..a_pieces.size {
    a.slots[at].fit(a_pieces[at]) == b.slots[at].fit(b_pieces[at])
  }

  claim every fit: Fit { a.tally(a_pieces, fit, end) == b.tally(b_pieces, fit, end) }

  if end > 0 { same_fits(a, a_pieces, b, b_pieces, end - 1) }
}

pub spec fn Template.is_widening(self, earlier: Template, pieces: [Piece], pins: Pins) -> Bool {
  earlier.would_accept(pieces, pins)
    and @covers(pieces)
    and every at in 0..pieces.size { @slots[at] == earlier.slots[at].widened(pieces[at]) }
}

pub proof fn widening_keeps_messages(
  earlier: Template,
  later: Template,
  added: [Piece],
  kept: [Piece],
  pins: Pins,
) {
  require later.is_widening(earlier, added, pins)
  claim later.holds(added, pins)
  claim if earlier.holds(kept, pins) { later.holds(kept, pins) }

  same_fits(earlier, added, later, added, added.size)
  if earlier.holds(kept, pins) { same_fits(earlier, added, later, kept, added.size) }
}

// ## A template never accepts a message that it once refused

proof fn fits_only_worsen(earlier: Template, later: Template, pieces: [Piece], end: Int) {
  require later.grew_from(earlier)
  claim later.tally(pieces, :clash, end) >= earlier.tally(pieces, :clash, end)
  claim later.tally(pieces, :same_word, end) <= earlier.tally(pieces, :same_word, end)
  claim later.tally(pieces, :other_name, end) >= earlier.tally(pieces, :other_name, end)
  claim later.tally(pieces, :other_name, end) + later.tally(pieces, :other_value, end)
    >= earlier.tally(pieces, :other_value, end)

  if end > 0 { fits_only_worsen(earlier, later, pieces, end - 1) }
}

pub proof fn refusal_is_final(
  earlier: Template,
  later: Template,
  added: [Piece],
  pieces: [Piece],
  pins: Pins,
) {
  require later.is_widening(earlier, added, pins)
  claim if not earlier.would_accept(pieces, pins) { not later.would_accept(pieces, pins) }

  fits_only_worsen(earlier, later, pieces, pieces.size)
}

// ## A template never wears away

pub proof fn a_plain_word_remains(template: Template, pieces: [Piece], pins: Pins) {
  require template.holds(pieces, pins)
  require any slot in template.slots { slot is :blank(:value | :name | :open) }
  claim any slot in template.slots { slot is :fixed(piece) and piece.kind is :plain }
}
