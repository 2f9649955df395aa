// A slow model of README.md's grouping rules, which shares no code with the server. It has no
// templates, and remembers every message instead. It leaves out lookalikes, which take 20 groups.
import random

// There are few words, so that generated messages are often alike.
pub table Word | text: Str | is_plain: Bool {
  disk         | "disk"    | true
  full         | "full"    | true
  one          | "1"       | false
  two          | "2"       | false
}

// Returns a different plain word for each number.
pub fn name(number: Int) -> Text {
  "{number}".bytes.map(digit => "{Char(digit - '0' + 'a')}").join("")
}

pub data Report { words: List<Word>, has_frame: Bool }

pub fn Report.message(self) -> Text { @words.map(word => word.text).join(" ") }

pub fn Report.frames(self) -> List<Text> {
  if @has_frame { ["save"] } else { [] }
}

pub type Step = report(Report) | pin(Word) | restart

// Most reports are an earlier one with a word changed, since unrelated ones seldom share a group.
pub fn steps(seed: u64) -> List<Step> {
  var rng = random.new(seed)
  size = 1 + rng.below(6)
  words = List.filled_by(size, _ => Word.all[rng.below(4)])
  var reports: List<Report> = [Report { words, has_frame: false }]
  List.filled_by(20, _ => {
    word = Word.all[rng.below(4)]
    var report = copy reports[rng.below(reports.size)]
    match rng.below(12) {
      0 => return Step.pin(word)
      1 => return Step.restart
      2 => report.has_frame = not report.has_frame
      3 => report.words.push(word)
      else => report.words[rng.below(size)] = word
    }

    reports.push(report)
    Step.report(report)
  })
}

pub type Model { groups: List<List<Report>> = [], pinned: List<Word> = [] }

pub fn Model.new() -> Model { Model {} }
pub fn Model.pin(edit self, word: Word) { @pinned.push(word) }

fn varies(reports: [Report], at: Int) -> Bool {
  reports.any(report => report.words[at] != reports[0].words[at])
}

fn Model.may_join(self, members: [Report], report: Report) -> Bool {
  first = members[0]
  if first.has_frame != report.has_frame or first.words.size != report.words.size { return false }

  together = members + [report]
  var blanks = 0, names = 0, steady_words = 0
  for at, word in report.words {
    if not varies(together, at) {
      steady_words += Int(word.is_plain)
      continue
    }

    // A word that was pinned after it had varied doesn't keep the other words out.
    if @pinned.has(word) or (not varies(members, at) and @pinned.has(first.words[at])) {
      return false
    }

    blanks += 1
    names += Int(together.any(member => member.words[at].is_plain))
  }

  steady_words >= 2 * names and (blanks == 0 or steady_words > 0)
}

// Returns the group's number, its template and the values.
pub fn Model.answer(edit self, report: Report) -> (Int, Text, List<Text>) {
  index = @groups.find_where(members => @may_join(members, report)) else @groups.size
  if index == @groups.size { @groups.push([]) }
  @groups[index].push(report)

  var template = List<Text>(), values = List<Text>()
  for at, word in report.words {
    is_blank = varies(@groups[index], at)
    template.push(if is_blank { `{}` } else { word.text })
    if is_blank { values.push(word.text) }
  }

  (index + 1, template.join(" "), values)
}
