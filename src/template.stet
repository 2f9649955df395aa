// A template is what a group's messages have in common. It starts as one message, and widens as its
// words turn into blanks.
import bytes { Bytes }
import ./pins { Pins }
import ./words { Piece }

// A name could just as well be the word that tells two failures apart, so it takes this many
// matching words to outweigh each one.
const words_per_name = 2

// A value blank has only ever held values. A name blank has held a plain word.
pub type Slot = fixed(Piece) | value_blank | name_blank

pub data Template is Bytes { slots: List<Slot> }

pub fn Template.new(pieces: [Piece]) -> Template {
  Template { slots: pieces.map(piece => Slot.fixed(piece)) }
}

// ## Comparing and widening

// How a piece of a message compares with the slot in its place.
type Fit = same_word | same_gap_or_value | other_value | other_name | clash

fn Slot.fit(self, piece: Piece) -> Fit {
  match self {
    :fixed(own) if own == piece => if own.kind is :plain { :same_word } else { :same_gap_or_value }
    :fixed(own) => difference(own.kind, piece.kind)
    :value_blank => difference(:value, piece.kind)
    :name_blank => difference(:plain, piece.kind)
  }
}

table difference(had: words.Kind, got: words.Kind) -> Fit {
  :gap   | _      => :clash
  _      | :gap   => :clash
  :value | :value => :other_value
  _      | _      => :other_name
}

// Whether the message is the same failure, so that the template may widen to take it. A blank never
// counts as a match, so a template accepts fewer messages as it widens, and can't wear away.
pub fn Template.accepts(self, pieces: [Piece], pins: Pins) -> Bool {
  if pieces.size != @slots.size { return false }
  is_close(List.filled_by(pieces.size, at => @slots[at].fit(pieces[at])))
    and every at in 0..pieces.size { not @slots[at].would_blank_a_pin(pieces[at], pins) }
}

fn Slot.would_blank_a_pin(self, piece: Piece, pins: Pins) -> Bool {
  match self {
    :fixed(own) => own != piece and (pins.has(own.text) or pins.has(piece.text))
    :value_blank | :name_blank => pins.has(piece.text)
  }
}

fn is_close(fits: [Fit]) -> Bool {
  same_words = fits.count(fit => fit is :same_word)
  names = fits.count(fit => fit is :other_name)
  not fits.has(:clash)
    and same_words >= words_per_name * names
    and (same_words > 0 or not fits.has(:other_value))
}

// Returns this template with a blank wherever the message differs from it.
pub fn Template.widened(self, pieces: [Piece]) -> Template {
  require pieces.size == @slots.size

  Template { slots: List.filled_by(pieces.size, at => @slots[at].widened(pieces[at])) }
}

fn Slot.widened(self, piece: Piece) -> Slot {
  match @fit(piece) {
    :same_word | :same_gap_or_value | :clash => self
    :other_value => :value_blank
    :other_name => :name_blank
  }
}

// Whether this is the earlier template, or could have come from it by widening.
pub fn Template.grew_from(self, earlier: Template) -> Bool {
  @slots.size == earlier.slots.size
    and every at in 0..@slots.size { @slots[at].grew_from(earlier.slots[at]) }
}

fn Slot.grew_from(self, earlier: Slot) -> Bool {
  match (earlier, self) {
    (:fixed(piece), :value_blank) => piece.kind is :value
    (:fixed(piece), :name_blank) => piece.kind is not :gap
    (:value_blank, :name_blank) => true
    else => self == earlier
  }
}

// ## What a client is sent

// A blank is written as {}, and a message's own braces are doubled.
pub fn Template.text(self) -> Text {
  var text = ""
  for slot in @slots {
    match slot {
      :fixed(piece) => text.add(piece.text.replace(`{`, `{{`).replace(`}`, `}}`))
      :value_blank | :name_blank => text.add(`{}`)
    }
  }

  text
}

// Returns the words of the message that stand in the blanks.
pub fn Template.values(self, pieces: [Piece]) -> List<Text> {
  require pieces.size == @slots.size

  var values = List<Text>()
  for at, slot in @slots {
    if slot is not :fixed(_) { values.push(pieces[at].text) }
  }

  values
}
