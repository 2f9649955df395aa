// The words that operators have said must never become blanks.
import server/store
import ./words { Piece }

const max_word_size = 1_024

// Anything but a single word could never match, so pinning it would silently do nothing.
pub type Word = Text
  where it.size <= max_word_size and words.is_word(it), "must be one word, of at most 1024 bytes"

data Pin {}

pub type Pins { pinned: store.Table<Text, Pin> = store.Table() }
pub Pins is store.Tables

pub fn Pins.new() -> Pins { Pins {} }

pub fn Pins.has(self, word: Text) -> Bool { @pinned.has(word) }

// Use this for a piece that may be a gap, as in a taught blank. What an older build pinned as a
// word may be a gap now, and then it matches nothing.
pub fn Pins.has_piece(self, piece: Piece) -> Bool {
  claim result == @lists(piece)

  piece.kind is not :gap and @has(piece.text)
}

// The spec of `has_piece`, in which the laws are stated.
pub spec fn Pins.lists(self, piece: Piece) -> Bool {
  piece.kind is not :gap and @pinned.row(piece.text) is not none
}

pub spec fn Pins.has_none_of(self, texts: [Text]) -> Bool {
  every text in texts { @pinned.row(text) is none }
}

pub fn Pins.add(edit self, word: Word) { @pinned.put(word, Pin {}) }

pub fn Pins.keeps_all(self, earlier: Pins) -> Bool {
  @pinned.all_changes(earlier.pinned, (_, _, later) => later is not none)
}
