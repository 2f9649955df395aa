import codec
import sha256

fn texts(message: Str, kind: Kind) -> List<Text> {
  split(message).filter(each => each.kind == kind).map(each => each.text)
}

expect split("").is_empty()
expect texts("  disk\tfull\r\n", :gap) == ["  ", "\t", "\r\n"]

test "punctuation around a word isn't part of it" {
  message = each("timeout.", "(timeout)", "1:timeout", "1=timeout", "1...timeout--2", "-timeout！")
  expect texts(message, :plain) == ["timeout"]
}

test "punctuation inside a word is part of it" {
  word = each("can't", "read-only", "java.io.IOException", "NOT_FOUND", "Zoë")
  expect texts("({word}).", :plain) == [word]
}

test "numbers, addresses and paths are values" {
  word = each("7", "-5", "1.5e+9", "10.0.0.1", "0x1f", "3fa8-4b2c", "/var/log/a.txt", "a@b.org")
  expect texts("got {word}.", :value) == [word]
}

expect texts("no key 'size' in “box”, said \"the big store\"", :value) == ["size", "box"]
expect texts("用户123不存在", :plain) == ["用户", "不存在"]

test "words and gaps are never empty, and make up the message" (message: Text) {
  pieces = split(message)
  expect pieces.all(each => not each.text.is_empty())
  expect pieces.map(each => each.text).join("") == message
}

test "each word of a message is also a word on its own, so it can be pinned" {
  parts = ["a", "5", "-", ".", "'", " ", "用", "\u{301}", "\u{200c}", "\u{fe0f}"]
  for a in parts {
    for b in parts {
      for c in parts {
        pieces = split("{a}{b}{c}{a}")
        expect pieces.all(each => is_word(each.text) == (each.kind is not :gap))
      }
    }
  }
}

test "a terminal code has digits, `;`, `:` and `?`, and ends with one ASCII letter" {
  for code in 0..0x300 {
    c = Char.of(u32(code)) else panic("these are all characters")
    is_letter = c is 'a'..='z' | 'A'..='Z'
    expect (split("\u{1b}[1{c}").size == 1) == is_letter
    expect (split("\u{1b}[1{c}m").size == 1) == "0123456789;:?".contains("{c}")
  }
}

fn words_of(message: Str) -> List<Piece> { split(message).filter(each => each.kind is not :gap) }

test "a terminal code leaves the same words as a comma would, so pins still match" (
  parts: List<List<Sample>>,
) {
  code = "\u{1b}" + each("[m", "[K", "[31m", "[01;31m", "[38:5:196m", "[?25l", "(B", `\`)
  between = parts.map(part => part.map(sample => sample.text).join(""))
  expect words_of(between.join(code)) == words_of(between.join(","))
}

// Returns every character that's in one of these categories of Unicode's.
fn characters(labels: [Str]) -> List<Char> {
  var found = List<Char>()
  for code in u32(0)..=0x10_ffff {
    if Char.of(code) is some(c) and labels.has(unicode.category(c).label) { found.push(c) }
  }

  found
}

fn is_selector(c: Char) -> Bool { 0xfe00 <= Int(c) <= 0xfe0f }

// Returns the words of a message that has `text` in place of each X, with X for it in them too.
fn words_with(message: Str, text: Str) -> List<Piece> {
  words_of(message.replace("X", text))
    .map(word => { Piece { ..word, text: word.text.replace(text, "X") } })
}

test "every format character and variation selector leaves the words that a comma or a dot would" {
  invisible = characters(["Cf"]) + characters(["Mn"]).filter(c => is_selector(c))
  expect invisible.size > 180
  for c in invisible {
    visible = if Int(c) is 0xad | 0x200c | 0x200d { "." } else { "," }
    for message in ["X", "Xa", "aX", "aXa", "aXXa", "5X5", "用X用", "aX用", "-X5", "'XaX'"] {
      expect words_with(message, "{c}") == words_with(message, visible)
    }
  }
}

test "every other mark belongs with the character before it" {
  marks = characters(["Mn", "Mc", "Me"]).filter(c => not is_selector(c))
  expect marks.size > 2_000
  for mark in marks {
    for (message, expected) in [
      ("Xa", "a"),
      ("aXX b", "aXX b"),
      ("a Xb", "a b"),
      ("aX.Xb.X", "aX.Xb"),
      ("用X用Xa", "用X用X a"),
      ("5\u{fe0f}Xa", "5 a"),
      ("\u{1b}[mXa", "a"),
    ] {
      expect words_with(message, "{mark}").map(word => word.text).join(" ") == expected
    }
  }
}

// This goes by Unicode's blocks, and not by its scripts as the code does.
test "every letter of kana, in either width, joins Japanese and stands apart from a number" {
  letters = characters(["Lo", "Lm"])
  for (first, last) in [(0x3040, 0x30ff), (0x31f0, 0x31ff), (0xff65, 0xff9f)] {
    for c in letters.filter(c => first <= Int(c) <= last) {
      run = "{c}停止ｻ{c}デ{c}"
      expect texts("{run}3{c}", :plain) == [run, "{c}"]
    }
  }
}

table Pair     | opening: Str | closing: Str {
  double       | "\""         | "\""
  single       | "'"          | "'"
  backtick     | "`"          | "`"
  curly        | "“"          | "”"
  curly_single | "‘"          | "’"
  corner       | "「"         | "」"
  angle        | "«"          | "»"
}

table Name        | text: Str {
  chinese         | "报告"
  japanese        | "データ"
  latin           | "docs"
  with_apostrophe | "ann's"
}

// The message is built from its meaning, so this doesn't count quotes as the code does.
test "what's quoted is a value, and the Chinese around it is plain" (
  quoted: List<(Pair, Name)>,
  has_subject: Bool,
) {
  var message = "", expected = List<Piece>()
  if has_subject {
    message.add("can't 文件")
    expected.append([Piece { kind: :plain, text: "can't" }, Piece { kind: :plain, text: "文件" }])
  }

  for (pair, name) in quoted {
    message.add("{pair.opening}{name.text}{pair.closing}不存在于")
    expected.append([
      Piece { kind: :value, text: name.text },
      Piece { kind: :plain, text: "不存在于" },
    ])
  }

  expect words_of(message) == expected
}

test "other words are values between any two quotes" {
  expect texts(each("“a”or“b”", `"a"or"b"`, "»a«or»b«"), :value) == ["a", "or", "b"]
}

// ## A model of today's rules
//
// Saved templates are made of pieces, so a message that's split in a new way loses its number. If a
// rule has to change, README.md must say under "Upgrading" which messages that affects.

// One character of each sort that NOTES.md and README.md tell apart.
table Sample | text: Str  | in_word: Bool | joins: Bool | is_data: Bool {
  letter     | "a"        | true          | false       | false
  digit      | "5"        | true          | false       | true
  slash      | "/"        | true          | false       | true
  underscore | "_"        | true          | false       | false
  han        | "用"       | true          | false       | false
  space      | " "        | false         | false       | false
  quote      | "\""       | false         | false       | false
  apostrophe | "'"        | false         | true        | false
  dot        | "."        | false         | true        | false
  minus      | "-"        | false         | true        | false
  escape     | "\u{1b}"   | false         | false       | false
  bracket    | "["        | false         | false       | false
  semicolon  | ";"        | false         | false       | false
  paren      | "("        | false         | false       | false
  capital_b  | "B"        | true          | false       | false
  backslash  | "\\"       | true          | false       | true
  selector   | "\u{fe0f}" | false         | false       | false
  joiner     | "\u{200c}" | false         | true        | false
  curly      | "”"        | false         | false       | false
  mark       | "\u{301}"  | false         | false       | false
}

fn is_terminal_code(run: [Sample]) -> Bool {
  if run is [:escape, :paren, :capital_b] | [:escape, :backslash] { return true }
  run is [:escape, :bracket, .., :letter | :capital_b]
    and run[2..run.size - 1].all(sample => sample is :digit | :semicolon)
}

// Returns the message with each terminal code written as that much ordinary punctuation.
fn as_punctuation(message: [Sample]) -> List<Sample> {
  var samples = copy message
  for start in 0..message.size {
    for end in start..=message.size {
      if is_terminal_code(message[start..end]) { samples[start..end].fill(:semicolon) }
    }
  }

  samples
}

fn is_in_word(message: [Sample], at: Int) -> Bool {
  (before, after) = (message.get(at - 1), message.get(at + 1))
  is_inside = [before, after].all(side => side is some(it) and it.in_word and it != :han)
  message[at].in_word
    or (message[at].joins and is_inside)
    or (message[at] == :minus and after == :digit)
}

// For each character, returns whether it's in a word, and whether that's a Chinese one. A mark is
// like the character before it, and its neighbors don't notice it.
fn places(message: [Sample]) -> List<(Bool, Bool)> {
  unmarked = message.filter(sample => sample != :mark)
  List.filled_by(message.size, at => {
    own = message[..=at].count(sample => sample != :mark) - 1
    if own < 0 { (false, false) } else { (is_in_word(unmarked, own), unmarked[own] == :han) }
  })
}

fn is_closing_quote(message: [Sample], at: Int) -> Bool {
  place = places(message)
  outside_words = List.filled_by(at + 1, each => each).filter(each => not place[each].0)
  message[at] == :curly or outside_words.count(each => message[each] == message[at]) % 2 == 0
}

// A model of `split`, which shares no code with it.
fn expected_pieces(sent: [Sample]) -> List<Piece> {
  message = as_punctuation(sent)
  place = places(message)
  var pieces = List<Piece>(), start = 0
  for end in 1..=message.size {
    if place.get(end) == place[start] { continue }

    (in_word, is_chinese) = place[start]
    run = message[start..end]
    is_quoted = [start - 1, end].all(at => message.get(at) is some(:quote | :apostrophe | :curly))
      and not (is_chinese and is_closing_quote(message, start - 1))
    kind: Kind = if not in_word {
      :gap
    } else if is_quoted or run.any(sample => sample.is_data) {
      :value
    } else {
      :plain
    }

    pieces.push(Piece { kind, text: sent[start..end].map(sample => sample.text).join("") })
    start = end
  }

  pieces
}

fn expect_split_as_modeled(message: [Sample]) {
  expect split(message.map(sample => sample.text).join("")) == expected_pieces(message)
}

test "every message of four characters is split as the model says" {
  for a in Sample.all {
    for b in Sample.all {
      for c in Sample.all {
        for d in Sample.all { expect_split_as_modeled([a, b, c, d]) }
      }
    }
  }
}

test "whatever is around ESC and a bracket is split as the model says" {
  for before in [Sample.letter, :quote, :minus, :escape] {
    for a in Sample.all {
      for b in Sample.all {
        for c in Sample.all {
          expect_split_as_modeled([before, :escape, :bracket, a, b, c])
        }
      }
    }
  }
}

test "every run of quotes and words is split as the model says" {
  samples = [Sample.quote, :apostrophe, :curly, :han, :letter]
  for number in 0..5.pow(7) {
    expect_split_as_modeled(List.filled_by(7, at => samples[number / 5.pow(at) % 5]))
  }
}

test "a message of any length is split as the model says" (message: List<Sample>) {
  expect_split_as_modeled(message)
}

// ## What has stayed the same since the first release

// Returns a hash of how each of these characters is split: alone, inside a word, as either quote,
// as a sign and as a digit. It leaves out those that later releases split in another way, which
// are tested above.
fn fingerprint(first: u32, last: u32) -> Text {
  var hash = sha256.Sha256.new()
  for code in first..=last {
    c = Char.of(code) else continue
    if unicode.category(c).label is "Cf" | "Mn" | "Mc" | "Me" or c is 'ｰ' | 'ﾞ' | 'ﾟ' { continue }
    for found in split("{c} a{c}a {c}a' 'a{c} {c}5 -{c}") { hash.add("{found.kind}:{found.text}|") }
  }

  codec.hex(hash.digest()[..8])
}

// These are the first release's. They also change if a new version of Stet has newer Unicode
// tables. They may then be replaced only if every character that's split differently is newly
// assigned.
test fingerprint {
  0, 0x7f            => "3627378910df5b04"
  0x80, 0xffff       => "01749990d60d8c01"
  0x1_0000, 0x1_ffff => "089828810fcb0e1f"
  0x2_0000, 0x3_ffff => "e395ad13e2d4e2fd"
  0xe_0000, 0xe_0fff => "b91601b051b99532"
}
