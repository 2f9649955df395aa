import json
import random
import ./client
import ./taught_model

// Returns why the template can't be taught, or "" if it can.
fn problem_with(template: Str) -> Text {
  _ = json.decode<Pattern>(json.quote(template)) catch e { return "{e}" }
  ""
}

test "a template needs a blank, and a word outside its blanks" {
  for template in ["", "disk full", `a {{}}`] {
    expect problem_with(template).contains("needs a blank")
  }

  for template in [`{}`, `{}: {}`, `{{{}}}`, "\u{1b}[31m" + `{}`] {
    expect problem_with(template).contains("needs a word")
  }

  for template in [`a {}`, `{} 0`, `{} ORA-00942`, `'a' {}`, `用户{}不存在`, `bad {{{}}}`] {
    expect problem_with(template) == ""
  }
}

test "a 0 in each blank has to be a whole word" {
  for template in [
    `took {}ms`,
    `GET /users/{}`,
    `a {}{}`,
    `a -{}`,
    `a {}.{}`,
    `{}'s bag`,
    `0 a {}0`,
    "a \u{1b}[" + `{}m`,
  ] {
    expect problem_with(template).contains("whole word")
  }

  for template in [`a {}.`, `a '{}'`, `a={},{}`, "a \u{1b}[" + `{}`] {
    expect problem_with(template) == ""
  }
}

test "a brace can't stand alone" {
  expect problem_with(each(`a {} }`, `a {0}`, `a {} {`, `a {{}`, `a {}}`, `a }{`)).contains("brace")
}

test "a template may have 1,024 bytes as it's written" {
  expect problem_with(`{} ` + "a".repeat(1_021)) == ""
  for rest in ["a".repeat(1_022), "é".repeat(511), "a".repeat(1_020) + `{{`] {
    expect problem_with(`{} ` + rest).contains("1024 bytes")
  }
}

table Mark | text: Str {
  open     | `{`
  close    | `}`
  letter   | "é"
}

test "a template is read as a client would fill it" (marks: List<Mark>) {
  template = marks.map(mark => mark.text).join("")
  fillings = List.filled_by(marks.size + 1, count => client.fill(template, List.filled(count, "0")))
  expect notation.fixed_parts(template)?.join("0") == fillings.filter_map(it => it).first()
}

// ## Matching

fn values_of(template: Str, message: Str) -> List<Text>? {
  (try match_of(template, words.split(message))).blanks.map(blank => words.join(blank))
}

test "a blank holds any text, or none" {
  for value in ["", " ", "x", `{"a": [1, 2]}`, "two\nlines", "\u{1b}[31mred\u{1b}[0m"] {
    expect values_of(`bad payload {}`, "bad payload {value}") == [value]
  }

  expect values_of(`bad payload {}`, "bad payload") is none
  expect values_of(`a {} a`, "a a") is none
}

test "each blank, from the left, takes as little as it can" {
  expect values_of(`copy {} to {}`, "copy a to b to c") == ["a", "b to c"]
  expect values_of(`copy {} to {} now`, "copy a to b now now") == ["a", "b now"]
  expect values_of(`{} {} a`, "   a") == ["", " "]
}

test "a blank never begins or ends inside a word" {
  expect values_of(`用户{}不存在`, "用户ann lee不存在") == ["ann lee"]
  expect values_of(`用户{}不存在`, each("用户张三不存在", "用户不存在")) is none
  expect values_of(`{}用{}`, "不用 用a") == ["不用 ", "a"]
  expect values_of(`got {}. {}`, "got 1.5. x") == ["1.5", "x"]
}

test "a blank never begins or ends inside a terminal code, but may between two" {
  expect values_of(`a {};{}`, "a \u{1b}[1;31mb;c") == ["\u{1b}[1;31mb", "c"]
  expect values_of("a \u{1b}[" + `{}`, "a \u{1b}[31m") is none
  expect values_of("a \u{1b}[" + `{}`, "a \u{1b}[31") == ["31"]
  expect values_of("a\u{1b}[m" + `{}`, "a\u{1b}[m\u{1b}[K") == ["\u{1b}[K"]
}

test "matching agrees with a model that tries every filling" {
  var rng = random.new(1), matches = 0, misses = 0
  for _ in 0..20_000 {
    parts = taught_model.drawn_parts(edit rng)
    template = Pattern.of(taught_model.template_of(parts)) else continue
    message = taught_model.drawn_message(edit rng, parts)
    expected = taught_model.blanks_of(template, message)
    expect values_of(template, message)
      == expected?.map(blank => copy message[blank.start..blank.end])

    if expected is none { misses += 1 } else { matches += 1 }
  }

  expect matches > 1_000 and misses > 100
}
