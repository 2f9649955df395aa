// A pattern is a template as an operator writes it. Its blanks hold any text, and it never widens.
import ./notation
import ./words

const max_pattern_size = 1_024

pub type Pattern = Text
  where it.size <= max_pattern_size, "must have at most 1024 bytes",
    notation.fixed_parts(it) is not none,
    `has a brace that isn't doubled or part of {}`,
    notation.fixed_parts(it)?.size != 1,
    `needs a blank, which is written {}`,
    fixed_words(it) is not none, "has a blank in which 0 wouldn't be a whole word",
    fixed_words(it)?.size != 0, "needs a word outside its blanks"

// Returns the words outside a template's blanks, or none unless a 0 in each blank is a whole word.
pub fn fixed_words(template: Str) -> List<Text>? {
  parts = try notation.fixed_parts(template)
  var blanks = Set<Int>(), offset = 0
  for part in parts[..parts.size - 1] {
    blanks.add(offset + part.size)
    offset += part.size + 1
  }

  var found = List<Text>(), start = 0, whole_blanks = 0
  for piece in words.split(parts.join("0")) {
    if piece.text == "0" and blanks.has(start) {
      whole_blanks += 1
    } else if piece.kind is not :gap {
      found.push(piece.text)
    }

    start += piece.text.size
  }

  if whole_blanks == blanks.size { found } else { none }
}
