// A slow model of README.md's rules for taught templates. It tries every filling of every template.
// It takes the server's word for what a message's words are, and for how it would group the other
// messages with nothing taught, since those have models of their own.
import random
import ./grouped { Grouped }
import ./pattern { Pattern }
import ./sighting { Sighting }
import ./state { State }
import ./words

// A range of a message's bytes.
pub data Span { start: Int, end: Int }

fn word_spans(message: Str) -> List<Span> {
  var spans = List<Span>(), start = 0
  for piece in words.split(message) {
    if piece.kind is not :gap { spans.push(Span { start, end: start + piece.text.size }) }
    start += piece.text.size
  }

  spans
}

fn is_terminal_code(run: [u8]) -> Bool {
  if run == "\u{1b}(B".bytes or run == "\u{1b}\\".bytes { return true }
  run is [0x1b, '[', .., last]
    and last.is_letter()
    and run[2..run.size - 1].all(byte => "0123456789;:?".bytes.has(byte))
}

// Returns the offsets at which a blank may begin or end.
fn edges(message: Str) -> List<Int> {
  var whole = word_spans(message)
  for start, byte in message.bytes {
    if byte != 0x1b { continue }
    for end in start..=message.size {
      if is_terminal_code(message.bytes[start..end]) { whole.push(Span { start, end }) }
    }
  }

  List.filled_by(message.size + 1, at => at).filter(at => {
    message.is_boundary(at) and not whole.any(span => span.start < at < span.end)
  })
}

fn blanks_from(start: Int, template: [u8], message: Str, allowed: [Int]) -> List<Span>? {
  if template.is_empty() {
    return if start == message.size { some([]) } else { none }
  }

  if template is not ['{', '}', ..] {
    if message.get(start) != template[0] { return none }
    width = if template[0] is '{' | '}' { 2 } else { 1 }
    return blanks_from(start + 1, template[width..], message, allowed)
  }

  if not allowed.has(start) { return none }
  for end in allowed.filter(at => at >= start) {
    later = blanks_from(end, template[2..], message, allowed) else continue
    return [Span { start, end }] + later
  }

  none
}

// Returns what each blank holds, or none if the message doesn't match.
pub fn blanks_of(template: Str, message: Str) -> List<Span>? {
  blanks_from(0, template, message, edges(message))
}

// ## Grouping

type Failure = learned(Int) | taught(Text, List<Text>, List<List<Text>>)

pub type Model {
  templates: Set<Text> = Set(),
  pinned: Set<Text> = Set(),
  learned_groups: State = State(),
  failures: List<Failure> = [],  // These are in the order of their numbers.
}

pub fn Model.new() -> Model { Model {} }
pub fn Model.teach(edit self, template: Str) { @templates.add(template) }
pub fn Model.forget(edit self, template: Str) { @templates.retain(each => each != template) }

pub fn Model.pin(edit self, word: Str) {
  @pinned.add(word)
  @learned_groups.pin(word)
}

fn Model.number_of(edit self, failure: Failure) -> Int {
  @failures.push_unique(failure)
  1 + (@failures.find(failure) else panic("it was just added"))
}

// Returns the winning template, and its blanks.
fn Model.winner(self, message: Str) -> (Text, List<Span>)? {
  var best: (Text, List<Span>)? = none, least_in_blanks = message.size + 1
  for template in @templates.keys().sorted() {
    blanks = blanks_of(template, message) else continue
    in_blanks = blanks.sum(blank => blank.end - blank.start)
    if in_blanks < least_in_blanks {
      best = (template, blanks)
      least_in_blanks = in_blanks
    }
  }

  best
}

pub fn Model.answer(edit self, message: Str, frames: List<Text>) -> Grouped {
  (template, blanks) = @winner(message) else {
    learned = @learned_groups.learn(Sighting(message, frames))
    return Grouped { ..learned, group: @number_of(:learned(learned.group)) }
  }

  var arrangement = List<List<Text>>(), stretches = List<Span>()
  for blank in blanks {
    held = word_spans(message).filter(word => {
      blank.start <= word.start < blank.end and @pinned.has(message[word.start..word.end])
    })

    arrangement.push(held.map(word => copy message[word.start..word.end]))
    for at in 0..=held.size {
      start = held.get(at - 1)?.end else blank.start
      end = held.get(at)?.start else blank.end
      if start < end or held.is_empty() { stretches.push(Span { start, end }) }
    }
  }

  fixed = List.filled_by(stretches.size + 1, at => {
    copy message[(stretches.get(at - 1)?.end else 0)..(stretches.get(at)?.start else message.size)]
  })

  Grouped {
    group: @number_of(:taught(template, frames, arrangement)),
    template: template_of(fixed),
    values: stretches.map(stretch => copy message[stretch.start..stretch.end]),
  }
}

// ## Drawing cases

// These run together into words, signs, quotes and terminal codes, finished or not.
const scraps: List<Text> = [
  "a",
  "a",
  "b",
  "5",
  "用",
  "用",
  " ",
  " ",
  " ",
  " ",
  " ",
  "-",
  ".",
  "'",
  ";",
  "—",
  `{`,
  `}`,
  "\u{1b}",
  "[",
  "\u{1b}[",
  "\u{1b}[5;m",
  "\u{1b}(",
  "\u{1b}(B",
  "\u{1b}\\",
  "\u{301}",
  "\u{200c}",
]

fn drawn_text(edit rng: random.Rng, most: Int) -> Text {
  List.filled_by(rng.below(most + 1), _ => scraps[rng.below(scraps.size)]).join("")
}

// Returns the text before, between and after a template's blanks. Many can't be taught.
pub fn drawn_parts(edit rng: random.Rng) -> List<Text> {
  List.filled_by(2 + rng.below(3), _ => drawn_text(edit rng, 3))
}

pub fn template_of(parts: [Text]) -> Text {
  parts.map(part => part.replace(`{`, `{{`).replace(`}`, `}}`)).join(`{}`)
}

// A blank often repeats some of the template's own text, so that there are several fillings.
pub fn drawn_message(edit rng: random.Rng, parts: [Text]) -> Text {
  var message = copy parts[0]
  for part in parts[1..] {
    message.add(drawn_text(edit rng, 3))
    if rng.below(2) == 0 {
      message.add(parts[rng.below(parts.size)] + drawn_text(edit rng, 2))
    }

    message.add(part)
  }

  message
}

pub type Step = report(Text, List<Text>) | teach(Text) | forget(Text) | pin(Text) | restart

// Each template has a part in common with the first, so that a message often matches several.
fn drawn_faults(edit rng: random.Rng) -> List<List<Text>> {
  var faults = List<List<Text>>()
  while faults.size < 4 {
    var parts = drawn_parts(edit rng)
    if faults.first() is some(first) { parts[rng.below(2)] = first[rng.below(first.size)] }
    if Pattern.of(template_of(parts)) is not none { faults.push(parts) }
  }

  faults
}

// Half of the reports have been sent before, perhaps with other templates and pins.
pub fn steps(seed: u64, count: Int) -> List<Step> {
  var rng = random.new(seed), reports = List<Step>()
  faults = drawn_faults(edit rng)
  List.filled_by(count, _ => {
    parts = faults[rng.below(faults.size)]
    match rng.below(20) {
      0..=3 => return Step.teach(template_of(parts))
      4 | 5 => return Step.forget(template_of(parts))
      6 => return Step.pin(["a", "b", "5", "用", "-5"][rng.below(5)])
      7 => return Step.restart
      8..=13 => if rng.choice(reports) is some(earlier) { return earlier }
      else => {}
    }

    message =
      drawn_message(edit rng, parts) + drawn_message(edit rng, faults[0]).repeat(rng.below(2))
    reports.push(Step.report(message, List<Text>.filled(rng.below(2), "f")))
    reports[reports.size - 1]
  })
}
