// A template is what a group's messages have in common. It starts as one message, and widens as its
// words turn into blanks.
part template_laws

import bytes { Bytes }
import ./notation { Written }
import ./pins { Pins }
import ./words { Piece }

// A name could just as well be the word that tells two failures apart, so it takes this many
// matching words to outweigh each one.
const words_per_name = 2

pub type Slot = fixed(Piece) | blank(Blank)

pub type Blank =
  | value      // It has only ever held values.
  | name       // It has held a plain word, which is only presumed to be a name.
  | open       // It's known to hold names, since many other templates differ here.
  | catch_all  // It takes any value, with no plain word to match, and never takes a plain word.

pub data Template is Bytes { slots: List<Slot> }

pub fn Template.new(pieces: [Piece]) -> Template {
  claim every pins: Pins { result.holds(pieces, pins) }

  Template { slots: pieces.map(piece => Slot.fixed(piece)) }
}

// Returns a template with a blank for each value that isn't pinned.
pub fn Template.catch_all(pieces: [Piece], pins: Pins) -> Template {
  claim result.holds(pieces, pins)

  Template {
    slots: pieces.map(piece => if piece.kind is :value and not pins.has(piece.text) {
      Slot.blank(:catch_all)
    } else {
      Slot.fixed(piece)
    }),
  }
}

pub fn Template.is_catch_all(self) -> Bool { @slots.any(slot => slot is :blank(:catch_all)) }

pub fn Template.has_plain_word(self) -> Bool {
  @slots.any(slot => slot is :fixed(own) and own.kind is :plain)
}

// ## Comparing and widening

// How a piece of a message compares with the slot in its place. To a catch-all blank, all values
// are the same.
type Fit = same_word | same_gap_or_value | other_value | other_name | clash

fn Slot.fit(self, piece: Piece) -> Fit {
  match self {
    :fixed(own) if own == piece => if own.kind is :plain { :same_word } else { :same_gap_or_value }
    :fixed(own) => difference(own.kind, piece.kind)
    :blank(:value) => difference(:value, piece.kind)
    :blank(:name) => difference(:plain, piece.kind)
    :blank(:open) => if piece.kind is :gap { :clash } else { :other_value }
    :blank(:catch_all) => if piece.kind is :value { :same_gap_or_value } else { :clash }
  }
}

fn Template.fits(self, pieces: [Piece]) -> List<Fit> {
  require pieces.size == @slots.size
  claim every fit: Fit {
    result.count(each => each == fit) == @tally(pieces, fit, pieces.size)
  }

  List.filled_by(pieces.size, at => @slots[at].fit(pieces[at]))
}

table difference(had: words.Kind, got: words.Kind) -> Fit {
  :gap   | _      => :clash
  _      | :gap   => :clash
  :value | :value => :other_value
  _      | _      => :other_name
}

// Whether the message is the same failure, so that the template may widen to take it. A blank never
// counts as a match, so a template accepts fewer messages as it widens, and can't wear away.
pub fn Template.accepts(self, pieces: [Piece], pins: Pins) -> Bool {
  claim result == @would_accept(pieces, pins)
  claim if result {
    pieces.size == @slots.size and @widened(pieces).covers(pieces)
  }

  if pieces.size != @slots.size { return false }
  is_close(@fits(pieces))
    and every at in 0..pieces.size { not @slots[at].would_blank_a_pin(pieces[at], pins) }
}

// This needn't use `has_piece`. A gap either equals its slot or clashes with it, so a pin on one
// changes nothing.
fn Slot.would_blank_a_pin(self, piece: Piece, pins: Pins) -> Bool {
  match self {
    :fixed(own) => own != piece and (pins.has(own.text) or pins.has(piece.text))
    :blank(_) => pins.has(piece.text)
  }
}

fn is_close(fits: [Fit]) -> Bool {
  same_words = fits.count(fit => fit is :same_word)
  names = fits.count(fit => fit is :other_name)
  not fits.has(:clash)
    and same_words >= words_per_name * names
    and (same_words > 0 or not fits.has(:other_value))
}

// Returns this template with a blank wherever the message differs from it.
pub fn Template.widened(self, pieces: [Piece]) -> Template {
  require pieces.size == @slots.size

  Template { slots: List.filled_by(pieces.size, at => @slots[at].widened(pieces[at])) }
}

fn Slot.widened(self, piece: Piece) -> Slot {
  match @fit(piece) {
    :same_word | :same_gap_or_value | :clash => self
    :other_value => if self is :fixed(_) { :blank(:value) } else { self }
    :other_name => :blank(:name)
  }
}

// Whether this is the earlier template, or could have come from it by widening.
pub fn Template.grew_from(self, earlier: Template) -> Bool {
  @slots.size == earlier.slots.size
    and every at in 0..@slots.size { @slots[at].grew_from(earlier.slots[at]) }
}

fn Slot.grew_from(self, earlier: Slot) -> Bool {
  match (earlier, self) {
    (:fixed(piece), :blank(:value)) => piece.kind is :value
    (:fixed(piece), :blank(:name)) => piece.kind is not :gap
    (:blank(:value), :blank(:name)) => true
    else => self == earlier
  }
}

// ## Learning from lookalikes

// For each piece of a message, whether it's a name in which the message differs from a template.
pub type NamePlaces = List<Bool>

pub data Difference { group: Int, is_name: NamePlaces }

pub fn Template.name_places(self, pieces: [Piece]) -> NamePlaces? {
  if pieces.size != @slots.size { return none }
  fits = @fits(pieces)
  if fits.has(:clash) { return none }
  fits.map(fit => fit is :other_name)
}

// Returns the template to start a group with, given how a message differs from the groups that
// refused it. `slot_at` reads a group's slot in one place.
//
// "ann can't follow bo" has too many names for one template to accept another pair, so each pair
// would start a group forever. Once enough of them have, the next starts with those blanks open.
pub fn Template.among(
  differences: [Difference],
  lookalikes_needed: Int,
  pieces: [Piece],
  pins: Pins,
  slot_at: fn(Int, Int) -> Slot,
) -> Template {
  claim result.holds(pieces, pins) and not result.is_catch_all()

  var lookalikes = Map<NamePlaces, Int>()
  for Difference { is_name, .. } in differences {
    lookalikes.increment(is_name)
    if lookalikes.get(is_name) != lookalikes_needed { continue }

    opened = Template {
      slots: List.filled_by(pieces.size, at => if is_name[at] {
        Slot.blank(:open)
      } else {
        Slot.fixed(pieces[at])
      }),
    }

    // It's refused if it would blank a pinned word, or have no plain word left.
    if not opened.accepts(pieces, pins) { continue }

    // Where most of the groups agree, their word is no name, and this is another failure.
    groups =
      differences.filter_map(other => if other.is_name == is_name { other.group } else { none })
    is_other_failure = any at in 0..pieces.size {
      is_name[at] and most_have_one_word(groups, group => slot_at(group, at))
    }

    if not is_other_failure { return opened }
  }

  Template(pieces)
}

// This is Boyer and Moore's majority vote, since a request hasn't the memory to count every word.
fn most_have_one_word(groups: [Int], slot_of: fn(Int) -> Slot) -> Bool {
  var leader = Slot.blank(:name), lead = 0
  for group in groups {
    slot = slot_of(group)
    if lead == 0 { leader = slot }
    lead += if slot == leader { 1 } else { -1 }
  }

  leader is :fixed(_) and 2 * groups.count(group => slot_of(group) == leader) > groups.size
}

// ## What a client is sent

// Returns the template's text, and the words of the message that stand in its blanks.
pub fn Template.write(self, pieces: [Piece]) -> Written {
  proved require @covers(pieces)
  claim result.message() == words.joined(pieces)
  claim result.values == @words_in_blanks(pieces, pieces.size)
  claim every pins: Pins {
    if @holds(pieces, pins) { pins.has_none_of(result.values) }
  }

  var written = Written {}
  for at, slot in @slots {
    invariant written.message() == words.joined(pieces[..at])
    invariant written.values == @words_in_blanks(pieces, at)

    match slot {
      :fixed(own) => written.add_text(own.text)
      :blank(_) => written.add_blank(pieces[at].text)
    }
  }

  written
}
