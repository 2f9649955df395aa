// Returns the template that wins, which has to be the same whichever is taught first.
fn winner(templates: [Text], message: Str) -> Text? {
  winners = [copy templates, templates.reversed()].map(order => {
    var taught = Taught()
    for template in order { taught.add(template) }
    taught.best_match(words.split(message)).map(found => copy found.pattern)
  })

  expect winners[0] == winners[1]
  winners[0]
}

test "the template whose fixed text takes most of the message wins" {
  templates: List<Text> = [`copy {} to {}`, `copy {} to disk {}`]
  expect winner(templates, "copy a to b to disk 2") == `copy {} to disk {}`
  expect winner(templates, "copy a to b") == `copy {} to {}`
  expect winner(templates, "copy a disk") is none
}

test "fixed text is counted in the message's bytes, where a brace isn't doubled" {
  expect winner([`a {{{{{}`, `{} bcde`], `a {{x bcde`) == `{} bcde`
  expect winner([`abc {}`, `{} éé`], "abc x éé") == `{} éé`
}

test "a tie goes to the first template in byte order" {
  expect winner([`{} up`, `up {}`], "up and up") == `up {}`
  expect winner([`{} é`, `é {}`], "é and é") == `{} é`
}

test "a report is compared with few templates, even if they all have some of its words" {
  var taught = Taught()
  for n in 0..500 {
    taught.add(`{}: connection to ` + "db{n}" + ` failed with {}`)
  }

  pieces = words.split("api: connection to db7 failed with connection refused")
  expect pieces.sum(piece => taught.lessons.count_by(it => it.cue, piece.text)) <= 6
  expect taught.candidates(pieces).size == 1
  expect taught.best_match(pieces)?.pattern == `{}: connection to db7 failed with {}`
}
