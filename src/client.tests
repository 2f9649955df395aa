// What a client does with a reply, written from README.md's words.

// Returns none if a brace stands alone, or if there isn't exactly one value for each blank.
pub fn fill(template: Str, values: [Text]) -> Text? {
  var message = List<u8>(), rest = template.bytes, used = 0
  loop {
    match rest {
      [] => return if used == values.size { message.into_text() } else { none }
      ['{', '}', ..] => {
        message.extend(try values.get(used))
        used += 1
      }
      ['{', '{', ..] | ['}', '}', ..] => message.push(rest[0])
      ['{' | '}', ..] => return none
      [byte, ..] => message.push(byte)
    }

    rest = rest[if rest[0] is '{' | '}' { 2 } else { 1 }..]
  }
}
