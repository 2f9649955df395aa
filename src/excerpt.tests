test "a short datagram is shown as it was sent" {
  for text in ["", "hello", `{"message":"a \"b\" \n {}"}`, " é\u{a0}用户💥\u{fffd} "] {
    expect of(text) == text
  }
}

test "at most 200 bytes are taken, and never part of a character" {
  char = each("a", "é", "用", "💥")
  fits = "x".repeat(200 - char.size) + char
  expect of(fits) == fits
  expect of(fits + "y") == fits + "..."
  for size in 201 - char.size..=200 {
    expect of("x".repeat(size) + char) == "x".repeat(size) + "..."
  }
}

test "the limit counts the datagram's bytes, and not what's shown" {
  expect of("\u{85}".repeat(101)) == "?".repeat(100) + "..."
  expect of(List<u8>.filled(201, 0xe2)) == "?".repeat(200) + "..."
}

test "a control character is one question mark" {
  for code in 0..0x100 {
    char = Char(u8(code))
    is_control = code < 0x20 or 0x7f <= code <= 0x9f
    expect of("a{char}b") == if is_control { "a?b" } else { "a{char}b" }
  }

  expect of("a\u{2028}\u{2029}\u{202e}\u{2066}b") == "a????b"
}

test "each byte that isn't part of valid UTF-8 is one question mark" {
  invalid = each<List<u8>>(
    [0xff],
    [0x80],
    [0xf0, 0x9f, 0x92],        // cut short
    [0xc0, 0x8a],              // a line feed in too many bytes
    [0xed, 0xa0, 0x80],        // a surrogate
    [0xf4, 0x90, 0x80, 0x80],  // past the last character
  )

  marks = "?".repeat(invalid.size)
  expect of(concat(["a", invalid, "é", invalid])) == "a{marks}é{marks}"
}
