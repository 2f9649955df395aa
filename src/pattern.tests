import json
import ./client

// Returns why the template can't be taught, or "" if it can.
fn problem_with(template: Str) -> Text {
  _ = json.decode<Pattern>(json.quote(template)) catch e { return "{e}" }
  ""
}

test "a template needs a blank, and a word outside its blanks" {
  for template in ["", "disk full", `a {{}}`] {
    expect problem_with(template).contains("needs a blank")
  }

  for template in [`{}`, `{}: {}`, `{{{}}}`, "\u{1b}[31m" + `{}`] {
    expect problem_with(template).contains("needs a word")
  }

  for template in [`a {}`, `{} 0`, `{} ORA-00942`, `'a' {}`, `用户{}不存在`, `bad {{{}}}`] {
    expect problem_with(template) == ""
  }
}

test "a 0 in each blank has to be a whole word" {
  for template in [
    `took {}ms`,
    `GET /users/{}`,
    `a {}{}`,
    `a -{}`,
    `a {}.{}`,
    `{}'s bag`,
    `0 a {}0`,
    "a \u{1b}[" + `{}m`,
  ] {
    expect problem_with(template).contains("whole word")
  }

  for template in [`a {}.`, `a '{}'`, `a={},{}`, "a \u{1b}[" + `{}`] {
    expect problem_with(template) == ""
  }
}

test "a brace can't stand alone" {
  expect problem_with(each(`a {} }`, `a {0}`, `a {} {`, `a {{}`, `a {}}`, `a }{`)).contains("brace")
}

test "a template may have 1,024 bytes as it's written" {
  expect problem_with(`{} ` + "a".repeat(1_021)) == ""
  for rest in ["a".repeat(1_022), "é".repeat(511), "a".repeat(1_020) + `{{`] {
    expect problem_with(`{} ` + rest).contains("1024 bytes")
  }
}

table Mark | text: Str {
  open     | `{`
  close    | `}`
  letter   | "é"
}

test "a template is read as a client would fill it" (marks: List<Mark>) {
  template = marks.map(mark => mark.text).join("")
  fillings = List.filled_by(marks.size + 1, count => client.fill(template, List.filled(count, "0")))
  expect notation.fixed_parts(template)?.join("0") == fillings.filter_map(it => it).first()
}
