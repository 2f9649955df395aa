// How a template is written for clients: a blank is {}, and a message's own braces are doubled.

const braces = ascii_set(`{}`)

// What a client gets by filling a template from left to right. It's none if a brace stands alone,
// or if there isn't exactly one value for each blank.
pub spec fn filled(template: [u8], values: [Text]) -> [u8]? {
  first = template.first() else return if values.size == 0 { some([]) } else { none }
  if first != '{' and first != '}' { return [first] + (try filled(template[1..], values)) }

  second = try template.get(1)
  if second == first { return [first] + (try filled(template[2..], values)) }
  if first != '{' or second != '}' or values.size == 0 { return none }
  values[0].bytes + (try filled(template[2..], values[1..]))
}

// Returns the text before, between and after a template's blanks, or none if a brace stands alone.
pub fn fixed_parts(template: Str) -> List<Text>? {
  claim if result is some(parts) { parts.size > 0 }

  var parts = List<Text>(), part = "", rest = template
  while rest.find_in(braces) is some(at) {
    part.add(rest[..at])
    match rest.bytes[at..] {
      ['{', '}', ..] => parts.push(replace(edit part, ""))
      ['{', '{', ..] => part.push('{')
      ['}', '}', ..] => part.push('}')
      else => return none
    }

    rest = rest[at + 2..]
  }

  parts + [part + rest]
}

// A template and the values for its blanks, which are built up together.
pub data Written { template: Text = "", values: List<Text> = [] }

pub spec fn Written.message(self) -> [u8]? { filled(@template.bytes, @values) }

pub fn Written.add_text(edit self, text: Str) {
  claim if (old self).message() is some(before) { @message() == before + text.bytes }
  claim @values == old @values

  addition = escape(text)
  proof doubled_braces_read_back(text.bytes)
  proof filling_joins(@template.bytes, @values, addition.bytes, [])
  @template.add(addition)
}

pub fn Written.add_blank(edit self, value: Text) {
  claim if (old self).message() is some(before) { @message() == before + value.bytes }
  claim @values == old @values + [value]

  proof filling_joins(@template.bytes, @values, `{}`.bytes, [value])
  @template.add(`{}`)
  @values.push(value)
}

fn escape(text: Str) -> Text {
  claim result.bytes == with_doubled_braces(text.bytes)

  var escaped = List<u8>()
  for byte in text.bytes {
    escaped.push(byte)
    if byte is '{' | '}' { escaped.push(byte) }
  }

  escaped.into_text() else panic("doubling a brace can't break a character")
}

spec fn with_doubled_braces(text: [u8]) -> [u8] {
  last = text.last() else return []
  with_doubled_braces(text[..text.size - 1]) + if last is '{' | '}' { [last, last] } else { [last] }
}

proof fn doubled_braces_read_back(text: [u8]) {
  claim filled(with_doubled_braces(text), []) == text

  if text.last() is some(last) {
    before = text[..text.size - 1]
    doubled_braces_read_back(before)
    filling_joins(with_doubled_braces(before), [], with_doubled_braces([last]), [])
  }
}

// Two templates that can each be filled can be filled as one.
proof fn filling_joins(left: [u8], left_values: [Text], right: [u8], right_values: [Text]) {
  claim if filled(left, left_values) is some(start) and filled(right, right_values) is some(end) {
    filled(left + right, left_values + right_values) == start + end
  }

  if left.size >= 1 { filling_joins(left[1..], left_values, right, right_values) }
  if left.size >= 2 {
    filling_joins(left[2..], left_values, right, right_values)
    if left_values.size >= 1 {
      filling_joins(left[2..], left_values[1..], right, right_values)
    }
  }
}
