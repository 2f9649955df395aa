// Returns the template that the messages share, or none if one of them isn't accepted.
fn shared(messages: [Str], pinned: [Str] = []) -> Text? {
  var pins = Pins()
  for word in pinned { pins.add(word) }

  var template = Template(words.split(messages[0]))
  for message in messages {
    pieces = words.split(message)
    if not template.accepts(pieces, pins) { return none }
    template = template.widened(pieces)
  }

  template.write(words.split(messages[0])).template
}

test "any number of values may vary" {
  expect shared(["read 1 of 2 at /a", "read 3 of 4 at /b"]) == `read {} of {} at {}`
  expect shared(["KeyError: 'size'", "KeyError: 'color'"]) == `KeyError: '{}'`
}

test "a value stays in the template until it varies" {
  expect shared(["port 80 try 1", "port 80 try 2"]) == `port 80 try {}`
}

test "each name that varies takes two plain words that don't" {
  expect shared(["unknown user ann", "unknown user bo"]) == `unknown user {}`
  expect shared(["connection refused", "connection reset"]) is none
  expect shared(["12:00:01 connection refused", "12:00:01 connection reset"]) is none
  expect shared(["exit 1", "exit 2", "exit blocked"]) is none
}

test "a template doesn't wear away one word at a time" {
  expect shared(["a b c d e f", "x b c d e f", "x y c d e f"]) == `{} {} c d e f`
  expect shared(["a b c d e f", "x b c d e f", "x y c d e f", "x y z d e f"]) is none
}

test "a message with no plain word only matches itself" {
  expect shared(["ORA-00942", "ORA-01017"]) is none
  expect shared(["ORA-00942", "ORA-00942"]) == "ORA-00942"
  expect shared(["", ""]) == ""
}

test "a catch-all takes any value that isn't pinned, and nothing else" {
  var pins = Pins()
  pins.add("404")
  template = Template.catch_all(words.split("'a' 404"), pins)
  expect template.accepts(words.split("'b' 404"), pins)
  expect not template.accepts(
    words.split(each("'404' 404", "'a' 500", "'a' gone", " a  404")),
    pins,
  )
  expect not Template.catch_all(words.split("1 2"), pins).accepts(words.split("1 gone"), pins)
}

test "the gaps and the number of words have to match" {
  expect shared(["the disk is full.", "the disk is full!"]) is none
  expect shared(["the disk is full", "the disk is full again"]) is none
}

test "a message's own braces aren't blanks" {
  expect shared([`got {} for {1}`, `got {} for {2}`]) == `got {{}} for {{{}}}`
}

test "the values are the words in the blanks" {
  pieces = words.split("user bo has 7 of 9")
  expect Template(words.split("user ann has 5 of 9")).widened(pieces).write(pieces).values
    == ["bo", "7"]
}

test "a pinned word doesn't vary, whether it comes first, second or after its blank" {
  expect shared(["got status 404", "got status 500"], ["404"]) is none
  expect shared(["got status 500", "got status 404"], ["404"]) is none
  expect shared(["got status 500", "got status 502", "got status 404"], ["404"]) is none
  expect shared(["got 404 for /a", "got 404 for /b"], ["404"]) == `got 404 for {}`
}

test "a pin matches a whole word in the same case, even in quotes" {
  expect shared(["it was Timeout", "it was db.timeout", "it was timeouts"], ["timeout"])
    == `it was {}`
  expect shared(["it was slow", "it was db.timeout"], ["db.timeout"]) is none
  expect shared(["it was 'slow'", "it was 'timeout'"], ["timeout"]) is none
}

// The rule on saved groups is stated with `grew_from`, so it's only as strict as this is.
test "a slot only grows from a word to a blank, or from a blank for values to one for names" {
  gap = Slot.fixed(Piece { kind: :gap, text: " " })
  plain = Slot.fixed(Piece { kind: :plain, text: "a" })
  other = Slot.fixed(Piece { kind: :plain, text: "b" })
  value = Slot.fixed(Piece { kind: :value, text: "1" })
  (for_values, for_names) = (Slot.blank(:value), Slot.blank(:name))
  steps = [
    (plain, for_names),
    (other, for_names),
    (value, for_values),
    (value, for_names),
    (for_values, for_names),
  ]

  slots = [
    gap,
    plain,
    other,
    value,
    for_values,
    for_names,
    Slot.blank(:open),
    Slot.blank(:catch_all),
  ]
  for earlier in slots {
    for later in slots {
      expect Template { slots: [gap, later] }.grew_from(Template { slots: [gap, earlier] })
        == (later == earlier or steps.has((earlier, later)))
    }
  }

  expect not Template { slots: [plain] }.grew_from(Template { slots: [plain, gap] })
}
