// What's proved about taught templates, and the terms that it's stated in. None of this runs.
part of taught

spec fn has_word(pieces: [Piece], word: Text) -> Bool {
  any piece in pieces { piece.kind is not :gap and piece.text == word }
}

spec fn Taught.is_filed_under(self, rank: Rank, cue: Text, present: Set<Text>) -> Bool {
  @lessons.row(rank.1) is some(lesson)
    and rank.0 == -lesson.fixed_size
    and lesson.cue == cue
    and lesson.is_within(present)
}

spec fn Taught.is_candidate(self, rank: Rank, pieces: [Piece]) -> Bool {
  @lessons.row(rank.1) is some(lesson)
    and rank.0 == -lesson.fixed_size
    and has_word(pieces, lesson.cue)
    and every word in lesson.words { has_word(pieces, word) }
}

spec fn Taught.matches(self, rank: Rank, pieces: [Piece]) -> Bool {
  @is_candidate(rank, pieces) and pattern.match_of(rank.1, pieces) is not none
}

pub spec fn Taught.matches_none(self, pieces: [Piece]) -> Bool {
  every rank: Rank { not @matches(rank, pieces) }
}

// Whether this is the message's match with the best of the templates that it matches.
pub spec fn Taught.chooses(self, found: Match, pieces: [Piece]) -> Bool {
  @lessons.row(found.pattern) is some(lesson)
    and @is_candidate((-lesson.fixed_size, found.pattern), pieces)
    and pattern.match_of(found.pattern, pieces) == found
    and every other: Rank {
      if @matches(other, pieces) { (-lesson.fixed_size, found.pattern) <= other }
    }
}

// Whether a template that the message matches has been taught or forgotten.
pub spec fn Taught.differs_for(self, earlier: Taught, pieces: [Piece]) -> Bool {
  any template: Text {
    @lessons.row(template) != earlier.lessons.row(template)
      and pattern.match_of(template, pieces) is not none
  }
}

pub spec fn Taught.differs_only_at(self, earlier: Taught, template: Text) -> Bool {
  every other: Text {
    if other != template { @lessons.row(other) == earlier.lessons.row(other) }
  }
}

pub proof fn one_choice(taught: Taught, a: Match, b: Match, pieces: [Piece]) {
  require taught.chooses(a, pieces)
  claim not taught.matches_none(pieces)
  claim if taught.chooses(b, pieces) { a == b }
}

pub proof fn other_templates_change_nothing(earlier: Taught, later: Taught, pieces: [Piece]) {
  require not later.differs_for(earlier, pieces)
  claim later.matches_none(pieces) == earlier.matches_none(pieces)
  claim every found: Match {
    later.chooses(found, pieces) == earlier.chooses(found, pieces)
  }
}
