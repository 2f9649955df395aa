// The templates that operators have taught.
part taught_laws

import server/store
import ./notation
import ./pattern { Match, Pattern }
import ./words { Piece }

const max_taught = 500

// JSON may take six bytes for each byte of a template, and the reply has to fit in a datagram.
const page_size = 10

// A message can only match a template if it has all of its words. So each template is filed under
// one of them, its cue, and a report needn't be compared with the rest.
data Lesson { cue: Text, words: List<Text>, fixed_size: Size }

data LessonIndexes { cue: store.Index<Text> }

LessonIndexes is store.Indexes<Text, Lesson> {
  fn add_keys(edit self, _template: Text, lesson: Lesson) { @cue.add(lesson.cue) }
}

pub type Taught {
  lessons: store.Table<Text, Lesson, store.InMemory, LessonIndexes> = store.Table(),
}

pub Taught is store.Tables

pub fn Taught.new() -> Taught { Taught {} }

pub fn Taught.has(self, template: Text) -> Bool { @lessons.has(template) }

pub data TooMany {}

// Returns false if the template is already taught, and fails if there's no room for it.
pub fn Taught.would_add(self, template: Pattern) -> Bool {
  if @has(template) { return false }
  if @lessons.size() >= max_taught { fail TooMany {} }
  true
}

pub fn Taught.add(edit self, template: Pattern) {
  if @would_add(template) { @lessons.insert(template, @new_lesson(template)) }
}

// Any word would do as the cue. The least used one keeps similar templates from sharing it. A
// template with no words gets an empty cue, which no message has.
fn Taught.new_lesson(self, template: Text) -> Lesson {
  parts = notation.fixed_parts(template) else panic("a taught template has no stray brace")
  needed = distinct_words(template)
  cue = needed.min_by(word => (@lessons.count_by(it => it.cue, word), -word.size)) else ""
  Lesson { cue, words: needed, fixed_size: parts.sum(part => part.size) }
}

// A template that an earlier build was taught has no words if it's no longer valid.
fn distinct_words(template: Str) -> List<Text> {
  Set.of(pattern.fixed_words(template) else []).keys()
}

// Returns the templates in which an earlier build found other words than this one does.
pub fn Taught.outdated(self) -> List<Text> {
  @lessons.all().filter_map(row => {
    if row.value().words == distinct_words(row.key()) { none } else { row.key() }
  })
}

// Files the template under the words that this build finds in it.
pub fn Taught.refile(edit self, template: Text) {
  claim every other: Text { @has(other) == (old self).has(other) }

  refiled = @new_lesson(template)
  _ = @lessons.update(template, lesson => { lesson = refiled })
}

pub fn Taught.remove(edit self, template: Text) { @lessons.remove(template) }

// Returns the first templates in byte order, or the first that sort after this text.
pub fn Taught.page(self, after: Text?) -> List<Text> {
  @lessons.all().after(after).limit(page_size).keys()
}

// Of the templates that match, the one with the most fixed text wins, and then the first in byte
// order.
pub fn Taught.best_match(self, pieces: [Piece]) -> Match? {
  claim if result is some(found) { @chooses(found, pieces) } else { @matches_none(pieces) }

  if @lessons.size() == 0 { return none }
  ranked = @candidates(pieces).sorted()
  for at, (_, template) in ranked {
    invariant every tried in 0..at { not @matches(ranked[tried], pieces) }

    if pattern.match_of(template, pieces) is some(found) { return found }
  }

  none
}

// A template's place in the order in which they're tried.
type Rank = (Int, Text)

// Returns the templates whose words are all in the message.
fn Taught.candidates(self, pieces: [Piece]) -> List<Rank> {
  claim every rank: Rank { result.has(rank) == @is_candidate(rank, pieces) }

  present = words_in(pieces)
  var found = List<Rank>()
  for cue in present {
    invariant every rank: Rank {
      found.has(rank)
        == (@is_candidate(rank, pieces)
          and @lessons.row(rank.1) is some(lesson)
          and not _rest.has(lesson.cue))
    }

    found.append(@filed_under(cue, present))
  }

  found
}

fn Taught.filed_under(self, cue: Text, present: Set<Text>) -> List<Rank> {
  claim every rank: Rank { result.has(rank) == @is_filed_under(rank, cue, present) }

  var found = List<Rank>()
  for row in @lessons.all_with_key(it => it.cue, cue) {
    invariant every rank: Rank {
      found.has(rank) == (@is_filed_under(rank, cue, present) and not _rest.rows_left().has(rank.1))
    }

    if row.read(lesson => lesson.is_within(present)) {
      found.push((-row.value().fixed_size, row.key()))
    }
  }

  found
}

fn Lesson.is_within(self, present: Set<Text>) -> Bool { @words.all(word => present.has(word)) }

fn words_in(pieces: [Piece]) -> Set<Text> {
  claim every word: Text { result.has(word) == has_word(pieces, word) }

  var found = Set<Text>()
  for piece in pieces {
    if piece.kind is not :gap { found.add(piece.text) }
  }

  found
}
