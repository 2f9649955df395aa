// A slow model of README.md's grouping rules, which shares no code with the server. It has no
// templates, and remembers every message instead.
import random

pub data Word { text: Text, is_plain: Bool }

// Returns a different plain word for each number.
pub fn name(number: Int) -> Text {
  "{number}".bytes.map(digit => "{Char(digit - '0' + 'a')}").join("")
}

fn word_for(number: Int, is_plain: Bool) -> Word {
  Word { text: if is_plain { name(number) } else { "{number}" }, is_plain }
}

// There are few of these, so that generated messages are often alike.
fn common_word(edit rng: random.Rng) -> Word { word_for(rng.below(2), rng.below(2) == 0) }

pub data Report { words: List<Word>, has_frame: Bool }

pub fn Report.message(self) -> Text { @words.map(word => word.text).join(" ") }

fn Report.places(self) -> List<Int> { List.filled_by(@words.size, at => at) }
fn Report.has_plain_word(self) -> Bool { @words.any(word => word.is_plain) }

pub fn Report.frames(self) -> List<Text> {
  if @has_frame { ["save"] } else { [] }
}

pub type Step = report(Report) | pin(Word) | restart

// Most reports are an earlier one with a word changed, since unrelated ones seldom share a group.
pub fn steps(seed: u64) -> List<Step> {
  var rng = random.new(seed)
  size = 1 + rng.below(6)
  words = List.filled_by(size, _ => common_word(edit rng))
  var reports: List<Report> = [Report { words, has_frame: false }]
  List.filled_by(20, _ => {
    word = common_word(edit rng)
    var report = copy reports[rng.below(reports.size)]
    match rng.below(12) {
      0 => return Step.pin(word)
      1 => return Step.restart
      2 => report.has_frame = not report.has_frame
      3 => report.words.push(word)
      else => report.words[rng.below(size)] = word
    }

    reports.push(report)
    Step.report(report)
  })
}

// One place in a fault's messages. It has its usual word this often, and otherwise a new one.
data Place { usual: Word, percent: Int }

fn drawn_fault(edit rng: random.Rng, size: Int) -> List<Place> {
  has_plain_words = rng.below(4) > 0
  List.filled_by(size, _ => Place {
    usual: word_for(rng.below(2), has_plain_words and rng.below(4) > 0),
    percent: [0, 0, 50, 100, 100][rng.below(5)],
  })
}

// Three faults of one shape take turns to report, so that many groups look alike. Now and then, an
// earlier report is sent again, or one of its words is pinned.
pub fn flood(seed: u64, count: Int, has_frame: Bool) -> List<Step> {
  var rng = random.new(seed), reports = List<Report>(), current = 0
  size = 2 + rng.below(3)
  faults = List.filled_by(3, _ => drawn_fault(edit rng, size))
  List.filled_by(count, n => {
    if rng.below(count) < 4 { current = rng.below(3) }
    if rng.below(10) == 0 and rng.choice(reports) is some(earlier) {
      is_pin = rng.below(3) == 0
      return if is_pin { Step.pin(earlier.words[rng.below(size)]) } else { Step.report(earlier) }
    }

    fault = faults[if rng.below(5) == 0 { rng.below(3) } else { current }]
    words = fault.map(place => if rng.below(100) < place.percent {
      place.usual
    } else {
      word_for(2 + n, place.usual.is_plain)
    })

    reports.push(Report { words, has_frame })
    Step.report(Report { words, has_frame })
  })
}

// `open` lists the places that were blanks from the start.
data Group { members: List<Report>, open: List<Int> = [], is_catch_all: Bool = false }

fn Group.has_shape_of(self, report: Report) -> Bool {
  @members[0].has_frame == report.has_frame and @members[0].words.size == report.words.size
}

// The word that all its messages have in this place, or none if it's a blank.
fn Group.word_at(self, at: Int) -> read Word? {
  word = @members[0].words[at]
  if @open.has(at) or @members.any(member => member.words[at] != word) { none } else { word }
}

// The places in which a plain word would vary, if the report joined.
fn Group.name_places(self, report: Report) -> List<Int> {
  report.places().filter(at => {
    has_plain = report.words[at].is_plain or @members.any(member => member.words[at].is_plain)
    takes_names = @open.has(at) and not @is_catch_all
    has_plain and not takes_names and @word_at(at) != report.words[at]
  })
}

pub type Model { groups: List<Group> = [], pinned: List<Word> = [] }

pub fn Model.new() -> Model { Model {} }
pub fn Model.pin(edit self, word: Word) { @pinned.push(word) }

fn Model.may_join(self, group: Group, report: Report) -> Bool {
  if not group.has_shape_of(report) { return false }

  var blanks = 0, steady_words = 0
  for at, word in report.words {
    had = group.word_at(at)
    if had == word {
      steady_words += Int(word.is_plain)
      continue
    }

    // A word that was pinned after it had varied doesn't keep the other words out.
    if @pinned.has(word) or (had is some(own) and @pinned.has(own)) { return false }
    blanks += 1
  }

  if group.is_catch_all { return not report.has_plain_word() }
  (blanks == 0 or steady_words > 0) and steady_words >= 2 * group.name_places(report).size
}

fn have_a_usual_word(groups: [Group], at: Int) -> Bool {
  var counts = Map<Text, Int>()
  for group in groups {
    if group.word_at(at) is some(word) { counts.increment(word.text) }
  }

  counts.any((_, count) => 2 * count > groups.size)
}

// Returns the places that a new group for this report starts with open.
fn Model.places_to_open(self, report: Report) -> List<Int> {
  needed = if report.has_frame { 20 } else { 200 }
  others = @groups.filter(group => group.has_shape_of(report))
  differences = others.map(group => group.name_places(report))
  for index, places in differences {
    if differences[..=index].count(each => each == places) != needed { continue }
    alike = others.filter(group => group.name_places(report) == places)
    if @may_join(Group { members: [report], open: places }, report)
        and not places.any(at => have_a_usual_word(alike, at)) {
      return places
    }
  }

  []
}

fn Model.new_group(self, report: Report) -> Group {
  like_it = @groups.count(group => {
    group.has_shape_of(report) and not group.members.any(member => member.has_plain_word())
  })

  if report.has_frame and not report.has_plain_word() and like_it >= 20 {
    open = report.places().filter(at => not @pinned.has(report.words[at]))
    return Group { members: [], open, is_catch_all: true }
  }

  Group { members: [], open: @places_to_open(report) }
}

// Returns the group's number, its template and the values.
pub fn Model.answer(edit self, report: Report) -> (Int, Text, List<Text>) {
  index = @groups.find_where(group => @may_join(group, report)) else @groups.size
  if index == @groups.size { @groups.push(@new_group(report)) }

  @groups[index].members.push(report)

  var template = List<Text>(), values = List<Text>()
  for at, word in report.words {
    is_blank = @groups[index].word_at(at) is none
    template.push(if is_blank { `{}` } else { word.text })
    if is_blank { values.push(word.text) }
  }

  (index + 1, template.join(" "), values)
}
