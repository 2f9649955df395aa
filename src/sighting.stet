// One error, as an application reported it, and the hashes by which its groups are found.
import sha256
import ./crowding { overhead_per_text, size_of_frames }
import ./words { Piece }

pub data Sighting { shape: Shape, frames: List<Text>, pieces: List<Piece> }

pub fn Sighting.new(message: Str, frames: List<Text>) -> Sighting {
  claim words.joined(result.pieces) == message.bytes and result.frames == frames

  pieces = words.split(message)
  Sighting { shape: learned_shape(frames, pieces), frames, pieces }
}

pub fn Sighting.has_plain_word(self) -> Bool { @pieces.any(piece => piece.kind is :plain) }

// The most that a group takes if it starts from this sighting, apart from a taught template.
pub fn Sighting.stored_size(self) -> Size {
  size_of_frames(@frames) + @pieces.sum(piece => overhead_per_text + piece.text.size)
}

// ## Shapes

// A hash of what all the messages of a group have in common. It's saved with each group, so
// changing how it's computed would give every failure a new number.
pub type Shape = [u8; 32]

// UTF-8 never has either of these bytes, so they can't be mistaken for part of a text.
const end_of_text: u8 = 0xff
const w_in_gap: u8 = 0xfe

// Hashes the frames and the gaps, with a "w" in place of each word. A gap can have a "w" of its
// own, as the terminal code ESC[w does. That's hashed as another byte, or the code would have the
// shape of ESC[ followed by a word.
fn learned_shape(frames: [Text], pieces: [Piece]) -> Shape {
  var hash = sha256.Sha256.new()
  for frame in frames { add_text(edit hash, frame) }
  for Piece { kind, text } in pieces {
    if kind is :gap { hash.add(text.bytes.replace("w", [w_in_gap])) } else { hash.add("w") }
  }

  hash.digest()
}

// Hashes the frames and the template. A learned shape with the template as its last frame could be
// the same, which does no harm, since each kind of group has its own table.
pub fn taught_shape(frames: [Text], template: Str) -> Shape {
  var hash = sha256.Sha256.new()
  for frame in frames { add_text(edit hash, frame) }
  add_text(edit hash, template)
  hash.digest()
}

fn add_text(edit hash: sha256.Sha256, text: Str) {
  hash.add(text)
  hash.add([end_of_text])
}
