import random
import ./client
import ./model { name }
import ./taught_model

// There are few words and gaps, so that generated messages are often alike.
table Word | text: Str {
  disk     | "disk"
  full     | "full"
  slow     | "slow"
  one      | "1"
  two      | "2"
}

data Line { start: Word, middle: Word, end: Word, has_braces: Bool, has_frame: Bool }

fn Line.message(self) -> Text {
  gap = if @has_braces { `{}` } else { " " }
  "the {@start.text} is {@middle.text} or{gap}{@end.text}"
}

fn Line.sighting(self) -> Sighting {
  Sighting(@message(), if @has_frame { ["save"] } else { [] })
}

fn State.number_for(edit self, message: Str) -> Int { @learn(Sighting(message, [])).group }

test "a template and its values give back any text" (before: Text, after: Text) {
  var state = State {}
  for count in 1..=2 {
    message = "{before}{count} failed{after}"
    answer = state.learn(Sighting(message, []))
    expect client.fill(answer.template, answer.values) == message
  }
}

test "a message keeps its number, whatever is learned after it" (lines: List<Line>) {
  var state = State {}
  numbers = lines.map(line => state.learn(line.sighting()).group)
  for at, line in lines {
    answer = state.recognize(line.sighting()) else panic("a message was forgotten")
    expect answer.group == numbers[at]
    expect answer == state.learn(line.sighting())
    expect client.fill(answer.template, answer.values) == line.message()
  }
}

fn pinned_words(line: Line, pinned: [Word]) -> List<Word> {
  [line.start, line.middle, line.end].filter(word => pinned.has(word))
}

test "pins keep messages apart, even in groups that mixed them before" (
  lines: List<Line>,
  pinned: List<Word>,
) {
  var state = State {}
  for line in lines[..lines.size / 2] { _ = state.learn(line.sighting()) }
  for word in pinned { state.pin(word.text) }

  var seen = Map<Int, List<Word>>()
  for line in lines {
    answer = state.learn(line.sighting())
    expect not pinned.any(word => answer.values.has(word.text))
    expect seen.get_or_insert(answer.group, pinned_words(line, pinned))
      == pinned_words(line, pinned)
  }
}

// None of these shows as a letter, so a reader sees a word beside one as it is.
table Unseen    | text: Str {
  emoji         | "\u{26a0}\u{fe0f}"
  keycap        | "#\u{fe0f}\u{20e3}"
  marked_space  | " \u{301}"
  byte_order    | "\u{feff}"
  zero_width    | "\u{200b}"
  direction     | "\u{2068}"
  joiner        | "\u{200d}"
  soft_hyphen   | "\u{ad}"
  tag           | "\u{e0067}"
  color         | "\u{1b}[31m"
  character_set | "\u{1b}(B"
  terminator    | "\u{1b}\\"
}

test "whatever unseen things are around pinned words, their messages never share a group" (
  before: List<Unseen>,
  after: List<Unseen>,
  is_taught: Bool,
) {
  var state = State {}
  if is_taught { state.teach(`call to db failed: {}`) }
  pinned = ["timeout", "denied", "404", "超时", "cafe\u{301}"]
  for word in pinned { state.pin(word) }

  (start, end) = (before.map(it => it.text).join(""), after.map(it => it.text).join(""))
  numbers = pinned.map(word => state.number_for("call to db failed: {start}{word}{end}"))
  expect numbers == [1, 2, 3, 4, 5]
}

fn expect_grouped_as_modeled(steps: [model.Step]) {
  var state = State {}, expected = model.Model()
  for step in steps {
    match step {
      :report(report) => {
        answer = state.learn(Sighting(report.message(), report.frames()))
        expect (answer.group, answer.template, answer.values) == expected.answer(report)
      }
      :pin(word) => {
        state.pin(word.text)
        expected.pin(word)
      }
      :restart => {}
    }
  }
}

test "grouping agrees with a model of README.md's rules" {
  for seed in 0..2_000 { expect_grouped_as_modeled(model.steps(u64(seed))) }
}

test "floods with frames agree with the model" {
  set_time_limit(120s)
  for seed in 0..150 {
    expect_grouped_as_modeled(model.flood(u64(seed), 100, has_frame: true))
  }
}

test "floods without frames agree with the model" {
  set_time_limit(120s)
  for seed in 0..20 {
    expect_grouped_as_modeled(model.flood(u64(seed), 600, has_frame: false))
  }
}

test "a message that two groups would take stays with the older" {
  var state = State {}
  expect state.number_for("ann lost keys") == 1
  expect state.number_for("bo lost keys") == 1
  expect state.number_for("bo lost power") == 2
  expect state.number_for("bo lost hope") == 2
  expect state.number_for("bo lost keys") == 1
}

fn follow_error(number: Int, frames: List<Text> = ["follow"]) -> Sighting {
  Sighting("{name(number)} can't follow {name(number + 1)}", frames)
}

test "names that outnumber the other words are learned after twenty groups" {
  var state = State {}
  for _ in 0..2 {
    for n in 1..=40 { expect state.learn(follow_error(n)).group == min(n, 21) }
  }

  expect state.learn(follow_error(50))
    == Grouped { group: 21, template: `{} can't follow {}`, values: ["fa", "fb"] }

  state.pin("fa")
  expect state.learn(follow_error(50))
    == Grouped { group: 22, template: "fa can't follow fb", values: [] }
}

// Adds a group with no blank, whatever the other groups are.
fn State.add_unopened(edit self, number: Int, sighting: Sighting) {
  template = Template(sighting.pieces)
  @groups.insert(number, Group { shape: sighting.shape, frames: sighting.frames, template })
}

// Returns this many messages, which have a new name in place of each X.
fn lookalikes(count: Int, pattern: Str) -> List<Text> {
  List.filled_by(count, n => pattern.replace("X", name(n)))
}

// Adds a group for each message, and returns the template that "user zoe left early" then gets.
fn template_after(messages: [Text]) -> Text {
  var state = State {}
  for n, message in messages { state.add_unopened(n, Sighting(message, ["f"])) }

  state.learn(Sighting("user zoe left early", ["f"])).template
}

test "places open unless more than half of all their lookalikes have one word there" {
  (same, different) = (lookalikes(20, "user X came early"), lookalikes(20, "user X X early"))
  expect template_after(same + different) == `user {} {} early`
  expect template_after(same + different[1..]) == "user zoe left early"
  expect template_after(different[1..] + same) == "user zoe left early"
}

test "of the sets of places that can open, the first to have 20 groups does" {
  (middle, end) = (lookalikes(20, "user X X early"), lookalikes(30, "user zoe X X"))
  expect template_after(middle + end) == `user {} {} early`
  expect template_after(middle[1..] + end + middle[..1]) == `user zoe {} {}`
  expect template_after(lookalikes(20, "user X came early") + end) == `user zoe {} {}`
}

test "a blank isn't a word that lookalikes have in common" {
  var state = State {}
  for n in 1..=20 {
    for who in ["ann", "bo"] {
      expect state.learn(Sighting("user {who} {name(n)} {name(n)}", ["f"])).group == n
    }
  }

  expect state.learn(Sighting("user zoe left early", ["f"])).template == `user {} {} {}`
}

test "catch-alls aren't lookalikes of a message that has a plain word" {
  var state = State {}
  for n in 1..=40 {
    if n > 20 { state.pin("E{n}") }
    expect state.learn(Sighting("{n} E{n}", ["f"])).group == n
  }

  expect state.learn(Sighting("disk full", ["f"])).template == "disk full"
}

test "without frames, names are learned after 200 groups, and other failures still get a number" {
  var state = State {}
  for n in 1..=3_000 {
    answer = state.learn(Sighting("NoSuchUser: {name(n)}", []))
    expect answer.group == min(n, 201)
    expect (answer.template == `NoSuchUser: {}`) == (n > 200)
  }

  expect state.number_for("TimeoutError: pool") == 202
}

test "lookalikes teach nothing before 200 without frames, or ever without a word in common" {
  var state = State {}
  for n in 1..=200 { expect state.learn(follow_error(n, [])).group == n }

  frames = each<List<Text>>([], ["f"])
  for n in 201..=430 {
    expect state.learn(Sighting("{name(n)} {name(n)}", frames)).group == n
  }
}

test "a fault with no plain word takes 21 numbers, and one more for each pin" {
  var state = State {}
  for n in 1..=3_000 {
    answer = state.learn(Sighting("'k{n}'", ["f"]))
    expect (answer.group, answer.template) == if n <= 20 { (n, "'k{n}'") } else { (21, `'{}'`) }
  }

  expect state.learn(Sighting("'k5'", ["f"])).group == 5

  state.pin("k30")
  expect state.learn(Sighting("'k30'", ["f"]))
    == Grouped { group: 22, template: "'k30'", values: [] }
  expect state.learn(Sighting("'k31'", ["f"])).group == 21
}

test "without frames, messages with no plain word leave half of their shape to other failures" {
  var state = State {}
  for n in 1..=1_000 { expect state.number_for("{n}") == n }

  expect state.number_for("1001") fails Crowded {}
  expect state.number_for("Killed") == 1_001
  expect state.number_for("7") == 7
}

test "a frameless message with no plain word is crowded just when 1,000 such groups have its shape" {
  var state = State {}, rng = random.new(1), values = Set<Text>(), refusals = 0
  for n in 0..1_300 {
    if rng.below(10) == 0 {
      expect state.number_for(name(n)) succeeds
      continue
    }

    value = "{if rng.below(10) == 0 { rng.below(n + 1) } else { n }}"
    if values.size < 1_000 or values.has(value) {
      expect state.number_for(value) succeeds
      values.add(value)
    } else {
      expect state.recognize(Sighting(value, [])) fails Crowded {}
      expect state.number_for(value) fails Crowded {}
      refusals += 1
    }
  }

  expect refusals > 0
  expect state.number_for("1 2") succeeds
  expect state.learn(Sighting("1", ["f"])) succeeds
}

test "a shape has room for 2,000 groups, and a full one doesn't hold up the rest" {
  var state = State {}
  for n in 1..2_000 { _ = state.start_group(Sighting(name(n), [])) }

  expect state.number_for("last") == 2_000
  expect state.number_for("extra") fails Crowded {}
  expect state.number_for("last") == 2_000
  expect state.number_for("another shape") == 2_001
}

test "a shape that an earlier build filled stays full, and keeps its numbers" {
  var state = State {}
  (pattern, frames) = each<(Text, List<Text>)>(("NoSuchUser: X", []), ("'X'", []), ("'X'", ["f"]))
  for n in 1..=2_000 {
    state.add_unopened(n, Sighting(pattern.replace("X", name(n)), frames))
  }

  expect state.learn(Sighting(pattern.replace("X", "extra"), frames)) fails Crowded {}
  expect state.learn(Sighting(pattern.replace("X", name(2_000)), frames)).group == 2_000
}

test "with frames, a catch-all starts even after 1,000 groups that an earlier build left" {
  var state = State {}
  for n in 1..2_000 { state.add_unopened(n, Sighting("{n}", ["f"])) }

  for message in ["2000", "2001"] { expect state.learn(Sighting(message, ["f"])).group == 2_000 }
}

test "a shape with very large frames has room for fewer groups" {
  var state = State {}
  frames = List.filled(100, "f".repeat(640))
  for n in 1..=60 { expect state.learn(Sighting(name(n), frames)).group == n }

  expect state.learn(Sighting("extra", frames)) fails Crowded {}
}

test "a large message isn't crowded out by small groups that take little room" {
  var state = State {}
  for n in 1..=500 { _ = state.start_group(Sighting(name(n), [])) }

  expect state.number_for("x".repeat(8_192)) == 501
}

test "a shape is crowded just when its groups would pass 4 MB, whatever their sizes" {
  var state = State {}, rng = random.new(each(1, 2)), used = 0, refusals = 0
  frames = each<List<Text>>([], ["f".repeat(3_000)])
  for n in 1..=1_500 {
    word = name(n).pad_end(rng.below(8_193), 'x')
    size = (frames + [word]).sum(text => text.size + 16)
    if used + size <= 4_000_000 {
      _ = state.start_group(Sighting(word, frames))
      used += size
    } else {
      expect state.learn(Sighting(word, frames)) fails Crowded {}
      refusals += 1
    }
  }

  expect refusals > 0
}

// ## Taught templates

test "teaching, forgetting and pinning agree with a model of README.md's rules" {
  set_time_limit(120s)
  for seed in 0..500 {
    var state = State {}, expected = taught_model.Model()
    for step in taught_model.steps(u64(seed), 60) {
      match step {
        :report(message, frames) => {
          answer = state.learn(Sighting(message, frames))
          expect answer == expected.answer(message, frames)
          expect state.recognize(Sighting(message, frames)) == answer
        }
        :teach(template) => {
          state.teach(template)
          expected.teach(template)
        }
        :forget(template) => {
          state.forget(template)
          expected.forget(template)
        }
        :pin(word) => {
          state.pin(word)
          expected.pin(word)
        }
        :restart => {}
      }
    }
  }
}

// This doesn't use the model's answers, in case it shares a misreading with the server.
test "whatever is taught, answers are exact, pins hold and earlier numbers come back" (seed: u64) {
  var state = State {}, pinned = Set<Text>(), taught = Set<Text>()
  var numbers = Map<(Text, List<Text>, List<Text>, Int), Int>()
  var failures = Map<(Int, Int), (List<Text>, List<Text>)>()
  for step in taught_model.steps(seed, 200) {
    match step {
      :report(message, frames) => {
        answer = state.learn(Sighting(message, frames))
        expect client.fill(answer.template, answer.values) == message
        for value in answer.values {
          expect not words.split(value).any(piece => pinned.has(piece.text))
        }

        occasion = (message, frames, taught.keys().sorted(), pinned.size)
        expect numbers.get_or_insert(occasion, answer.group) == answer.group

        failure =
          (frames, words.split(message).map(piece => piece.text).filter(it => pinned.has(it)))
        expect failures.get_or_insert((answer.group, pinned.size), failure) == failure
      }
      :teach(template) => {
        state.teach(template)
        taught.add(template)
      }
      :forget(template) => {
        state.forget(template)
        taught.swap_remove(template)
      }
      :pin(word) => {
        state.pin(word)
        pinned.add(word)
      }
      :restart => {}
    }
  }
}

test "a taught template has room for 2,000 groups with each list of frames" {
  var state = State {}
  for template in [`got {}`, `lost {}`] { state.teach(template) }
  for n in 1..=2_001 { state.pin(name(n)) }
  for n in 1..=2_000 { expect state.number_for("got {name(n)}") == n }

  expect state.recognize(Sighting("got {name(2_001)}", [])) fails TemplateCrowded {}
  expect state.number_for("got {name(2_001)}") fails TemplateCrowded {}
  expect state.number_for("got a new {name(2_000)}") == 2_000
  expect state.learn(Sighting("got {name(2_001)}", ["f"])).group == 2_001
  expect state.number_for("lost {name(2_001)}") == 2_002

  state.forget(`got {}`)
  expect state.number_for("got {name(2_001)}") == 2_003
}

test "a taught template is crowded just when its groups would pass 4 MB" {
  var state = State {}, rng = random.new(1), used = 0, refusals = 0
  frames = each<List<Text>>([], List.filled(100, "f".repeat(100)))
  state.teach(`got {}`)
  for n in 1..=1_200 {
    word = name(n).pad_end(1_000, 'x')
    state.pin(word)
    held = List<Text>.filled(1 + rng.below(8), word)
    sighting = Sighting("got " + held.join(" "), frames)
    size = (frames + [`got {}`] + held).sum(text => text.size + 16)
    if used + size <= 4_000_000 {
      expect state.learn(sighting) succeeds
      used += size
    } else {
      expect state.learn(sighting) fails TemplateCrowded {}
      refusals += 1
    }
  }

  expect refusals > 0
}

// ## The rules on every change

// Returns whether the rules allow this edit of a State that has a pin, and one group of each kind.
fn is_allowed(make_edit: fn(edit State)) -> Bool {
  var before = State {}
  _ = before.number_for("disk 1 is full")
  before.teach(`got {}`)
  _ = before.number_for("got 1")
  before.pin("denied")

  var after = copy before, tx = saved_state.fake_tx("", Moment.epoch())
  make_edit(edit after)
  saved_state.run_rules(before, after, edit tx)
  tx.broken_rule is none
}

test "a group may widen, but can't be removed or given to another failure" {
  expect is_allowed(state => { _ = state.number_for("disk 2 is full") })
  expect not is_allowed(state => state.groups.remove(1))
  expect not is_allowed(state => { _ = state.groups.update(1, group => group.frames.push("f")) })
  expect not is_allowed(state => {
    _ = state.groups.update(1, group => { group.shape = [0; 32] })
  })

  expect not is_allowed(state => {
    _ = state.groups.update(1, group => {
      group.template = Template(words.split("disk 1 is slow"))
    })
  })
}

test "a pin may be added, but can't be removed" {
  expect is_allowed(state => state.pin("404"))
  expect not is_allowed(state => { state.pins = Pins() })
}

test "a taught group may be added and its template forgotten, but it can't be changed or removed" {
  expect is_allowed(state => { _ = state.number_for("got denied") })
  expect is_allowed(state => state.forget(`got {}`))
  expect not is_allowed(state => state.taught_groups.remove(2))
  expect not is_allowed(state => {
    _ = state.taught_groups.update(2, group => group.frames.push("f"))
  })
}
