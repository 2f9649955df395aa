// The templates that operators have taught.
import server/store
import ./notation
import ./pattern { Match, Pattern }
import ./words { Piece }

const max_taught = 500

// JSON may take six bytes for each byte of a template, and the reply has to fit in a datagram.
const page_size = 10

// A message can only match a template if it has all of its words. So each template is filed under
// one of them, its cue, and a report needn't be compared with the rest.
data Lesson { cue: Text, words: List<Text>, fixed_size: Size }

data LessonIndexes { cue: store.Index<Text> }

LessonIndexes is store.Indexes<Text, Lesson> {
  fn add_keys(edit self, _template: Text, lesson: Lesson) { @cue.add(lesson.cue) }
}

pub type Taught {
  lessons: store.Table<Text, Lesson, store.InMemory, LessonIndexes> = store.Table(),
}

pub Taught is store.Tables

pub fn Taught.new() -> Taught { Taught {} }

pub fn Taught.has(self, template: Text) -> Bool { @lessons.has(template) }

pub data TooMany {}

// Returns false if the template is already taught, and fails if there's no room for it.
pub fn Taught.would_add(self, template: Pattern) -> Bool {
  if @has(template) { return false }
  if @lessons.size() >= max_taught { fail TooMany {} }
  true
}

pub fn Taught.add(edit self, template: Pattern) {
  if @would_add(template) { @lessons.insert(template, @new_lesson(template)) }
}

// Any word would do as the cue. The least used one keeps similar templates from sharing it.
fn Taught.new_lesson(self, template: Pattern) -> Lesson {
  parts = notation.fixed_parts(template) else panic("a pattern has no stray brace")
  fixed_words = pattern.fixed_words(template) else panic("a pattern's blanks are whole words")
  cue = fixed_words.min_by(word => (@lessons.count_by(it => it.cue, word), -word.size))
    else panic("a pattern has a word")
  Lesson { cue, words: Set.of(fixed_words).keys(), fixed_size: parts.sum(part => part.size) }
}

pub fn Taught.remove(edit self, template: Pattern) { @lessons.remove(template) }

// Returns the first templates in byte order, or the first that sort after this text.
pub fn Taught.page(self, after: Text?) -> List<Text> {
  @lessons.all().after(after).limit(page_size).keys()
}

// Of the templates that match, the one with the most fixed text wins, and then the first in byte
// order.
pub fn Taught.best_match(self, pieces: [Piece]) -> Match? {
  if @lessons.size() == 0 { return none }
  for (_, template) in @candidates(pieces).sorted() {
    if pattern.match_of(template, pieces) is some(found) { return found }
  }

  none
}

// A template's place in the order in which they're tried.
type Rank = (Int, Text)

// Returns the templates whose words are all in the message.
fn Taught.candidates(self, pieces: [Piece]) -> List<Rank> {
  var present = Set<Text>()
  for piece in pieces {
    if piece.kind is not :gap { present.add(piece.text) }
  }

  var found = List<Rank>()
  for cue in present {
    for row in @lessons.all_with_key(it => it.cue, cue) {
      if row.read(lesson => lesson.words.all(word => present.has(word))) {
        found.push((-row.value().fixed_size, row.key()))
      }
    }
  }

  found
}
