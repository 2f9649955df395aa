fn texts(message: Str, kind: Kind) -> List<Text> {
  split(message).filter(each => each.kind == kind).map(each => each.text)
}

expect split("").is_empty()
expect texts("  disk\tfull\r\n", :gap) == ["  ", "\t", "\r\n"]

test "punctuation around a word isn't part of it" {
  message = each("timeout.", "(timeout)", "1:timeout", "1=timeout", "1...timeout--2", "-timeout！")
  expect texts(message, :plain) == ["timeout"]
}

test "punctuation inside a word is part of it" {
  word = each("can't", "read-only", "java.io.IOException", "NOT_FOUND", "Zoë")
  expect texts("({word}).", :plain) == [word]
}

test "numbers, addresses and paths are values" {
  word = each("7", "-5", "1.5e+9", "10.0.0.1", "0x1f", "3fa8-4b2c", "/var/log/a.txt", "a@b.org")
  expect texts("got {word}.", :value) == [word]
}

expect texts("no key 'size' in “box”, said \"the big store\"", :value) == ["size", "box"]
expect texts("用户123不存在", :plain) == ["用户", "不存在"]

test "words and gaps are never empty, and make up the message" (message: Text) {
  pieces = split(message)
  expect pieces.all(each => not each.text.is_empty())
  expect pieces.map(each => each.text).join("") == message
}

test "each word of a message is also a word on its own, so it can be pinned" {
  parts = ["a", "5", "-", ".", "'", " ", "用"]
  for a in parts {
    for b in parts {
      for c in parts {
        pieces = split("{a}{b}{c}{a}")
        expect pieces.all(each => is_word(each.text) == (each.kind is not :gap))
      }
    }
  }
}
