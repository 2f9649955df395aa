const secret = "0123456789abcdef"

fn shown(datagram: [u8]) -> Text { of(datagram, Token(secret)) }

test "a short datagram is shown as it was sent" {
  for text in ["", "hello", `{"message":"a \"b\" \n {}"}`, " é\u{a0}用户💥\u{fffd} "] {
    expect shown(text) == text
  }
}

test "at most 200 bytes are taken, and never part of a character" {
  char = each("a", "é", "用", "💥")
  fits = "x".repeat(200 - char.size) + char
  expect shown(fits) == fits
  expect shown(fits + "y") == fits + "..."
  for size in 201 - char.size..=200 {
    expect shown("x".repeat(size) + char) == "x".repeat(size) + "..."
  }
}

test "the limit counts the datagram's bytes, and not what's shown" {
  expect shown("\u{85}".repeat(101)) == "?".repeat(100) + "..."
  expect shown(List<u8>.filled(201, 0xe2)) == "?".repeat(200) + "..."
}

test "a control character is one question mark" {
  for code in 0..0x100 {
    char = Char(u8(code))
    is_control = code < 0x20 or 0x7f <= code <= 0x9f
    expect shown("a{char}b") == if is_control { "a?b" } else { "a{char}b" }
  }

  expect shown("a\u{2028}\u{2029}\u{202e}\u{2066}b") == "a????b"
}

test "each byte that isn't part of valid UTF-8 is one question mark" {
  invalid = each<List<u8>>(
    [0xff],
    [0x80],
    [0xf0, 0x9f, 0x92],        // cut short
    [0xc0, 0x8a],              // a line feed in too many bytes
    [0xed, 0xa0, 0x80],        // a surrogate
    [0xf4, 0x90, 0x80, 0x80],  // past the last character
  )

  marks = "?".repeat(invalid.size)
  expect shown(concat(["a", invalid, "é", invalid])) == "a{marks}é{marks}"
}

test "it ends before the token, wherever that is" {
  for size in 0..=200 {
    before = "x".repeat(size)
    for after in ["", `"}`, secret] { expect shown(before + secret + after) == before + "..." }
  }

  for before in [`{"op":"pin","tokn":"`, `{'tokn': '`, `{"message":"my `, `\`, `\u`, "012"] {
    expect shown(before + secret) == before + "..."
  }
}

test "a token that's longer than the limit isn't shown either" {
  long = "0123456789".repeat(30)
  expect of("pin {long}", Token(long)) == "pin ..."
}

test "it ends before the token, however JSON escapes it" {
  token = Token("a/\"\\é💥\t0123456789")
  for spelling in [
    "a/\"\\é💥\t0123456789",
    `a/\"\\é💥\t0123456789`,
    `a\/\"\\\u00e9\ud83d\udca5\t0123456789`,
    `\u0061\u002F\u0022\u005C\u00E9\uD83D\uDCA5\u0009012345678\u0039`,
  ] {
    for before in [`{"tokn":"`, `\`, "x".repeat(199)] {
      expect of(before + spelling + `"}`, token) == before + "..."
    }
  }
}

test "it ends before the token whether a character takes one escape or a pair" {
  for char in ["\u{d7ff}", "\u{e000}", "\u{10000}", "\u{50000}", "\u{90000}", "\u{10ffff}"] {
    code = Int(char.char_list()[0])
    halves: List<Int> = if code < 0x10000 {
      [code]
    } else {
      [0xd7c0 + code / 0x400, 0xdc00 + code % 0x400]
    }

    for digits in [halves.map(half => half.hex(4)), halves.map(half => half.hex(4).upper_ascii())] {
      expect of(`\u` + digits.join(`\u`) + secret, Token(char + secret)) == "..."
    }
  }
}

test "it ends before the token in UTF-16" {
  little_endian = "a {secret}".bytes.flat_map(byte => List<u8>.filled(1, byte) + [0])
  expect shown(little_endian) == "a? ?..."
  expect shown(concat(["\0", little_endian[..little_endian.size - 1]])) == "?a? ?..."
}

test "it ends before anything that's given as a token" {
  for before in [`{"op":"pin","token":`, `{ "token" :`, `"token":`] {
    for guess in [secret, secret[1..], secret[..15], "0123456X89abcdef", "wrong", ""] {
      for after in ["", `","word":"404"}`] {
        expect shown("{before} \"{guess}{after}") == before + "..."
      }
    }
  }
}

test "it ends after the token's name even inside a message" {
  for before in [`{"op":"report","message":"bad token:`, `{"message":"bad payload {\"token\":`] {
    expect shown(before + `7"}`) == before + "..."
  }
}

// How a sender may name the token. It stands for $.
table Naming | text: Str {
  object     | `{"op":"pin","token":"$"}`
  spaced     | `{ "Token" : "$" }`
  python     | `{'token': '$'}`
  form       | "op=pin&token=$&word=404"
  variable   | "OPERATOR_TOKEN=$"
  header     | "X-Token: $"
  lines      | "toKen\t\r\n\u{b}\u{c}= $"
}

type Encoding = json_string | utf16_little | utf16_big

// This doesn't escape white space, since README.md says that a written \n hides the name.
fn encoded(bytes: [u8], encoding: Encoding) -> List<u8> {
  match encoding {
    :json_string =>
      concat([`"`, bytes.replace(`\`, `\\`).replace(`"`, `\"`).replace("/", `\/`), `"`])
    :utf16_little => bytes.flat_map(byte => List<u8>.filled(1, byte) + [0])
    :utf16_big => bytes.flat_map(byte => List<u8>.filled(1, 0) + [byte])
  }
}

test "however a named token is spelled and its request encoded, the line doesn't depend on it" (
  naming: Naming,
  layers: (Encoding?, Encoding?, Encoding?),
  spelling: Text,
) {
  lines = ["[REDACTED]", `kJ8\/abc+0123456789XYZ==`, spelling].map(given => {
    var datagram = naming.text.replace("$", "{given}!").into_bytes()
    for layer in [layers.0, layers.1, layers.2] {
      if layer is some(encoding) { datagram = encoded(datagram, encoding) }
    }

    of(datagram, Token("kJ8/abc+0123456789XYZ=="))
  })

  expect lines[0] == lines[1] and lines[0] == lines[2]
}

test "nothing else ends it early" {
  for text in [
    `{"op":"report","message":"bad token 7: x","frames":["token","main"]}`,
    `{"op":"report","message":"tokens: 7, token_id=8, oken: 9, to-ken=0"}`,
    `{"op":"token"}`,
    `{"op":"pin","token":`,
    secret[..15] + "X",
  ] {
    expect shown(text) == text
  }
}

test "whatever is around the token, it isn't shown and the text is one safe line" (
  before: [u8],
  after: [u8],
) {
  text = shown(concat([before, secret, after]))
  expect text.ends_with("...") and text.size <= min(before.size, 200) + 3
  expect not text.contains(secret) and not text.char_list().any(char => char.is_unsafe_to_print())
}
