// What's proved about groups, and the terms that it's stated in. None of this runs.
part of state

pub spec fn State.has_group(self, number: Int) -> Bool {
  @groups.row(number) is not none or @taught_groups.row(number) is not none
}

// Whether each new group's number is higher than all the earlier ones.
spec fn State.numbers_rose(self, earlier: State) -> Bool {
  every number: Int {
    every used: Int {
      if @has_new_group(number, earlier) and earlier.has_group(used) { used < number }
    }
  }
}

spec fn State.has_new_group(self, number: Int, earlier: State) -> Bool {
  (@groups.row(number) is not none and earlier.groups.row(number) is none)
    or (@taught_groups.row(number) is not none and earlier.taught_groups.row(number) is none)
}

// Whether no number belongs to both a learned group and a taught one.
pub spec fn State.has_distinct_numbers(self) -> Bool {
  every number: Int {
    @groups.row(number) is none or @taught_groups.row(number) is none
  }
}

pub proof fn numbers_start_distinct() { claim State {}.has_distinct_numbers() }

// ## Learned groups, as if nothing were taught

pub spec fn State.is_open_to(self, number: Int, sighting: Sighting) -> Bool {
  @groups.row(number) is some(group)
    and group.shape == sighting.shape
    and group.frames == sighting.frames
    and group.template.would_accept(sighting.pieces, @pins)
}

// Whether this is the sighting's learned number: that group holds it, and no older one would accept
// it.
pub spec fn State.is_learned_under(self, number: Int, sighting: Sighting) -> Bool {
  @is_open_to(number, sighting)
    and @groups.row(number) is some(group)
    and group.template.holds(sighting.pieces, @pins)
    and every older: Int {
      if older < number { not @is_open_to(older, sighting) }
    }
}

// Whether this State bears out the answer. It fills to the message and has the sighting's number,
// its values are the words in that group's blanks, and none of them is pinned.
pub spec fn State.backs_learned(self, answer: Grouped, sighting: Sighting) -> Bool {
  answer.message() == words.joined(sighting.pieces)
    and @is_learned_under(answer.group, sighting)
    and @groups.row(answer.group) is some(group)
    and answer.values == group.template.words_in_blanks(sighting.pieces, sighting.pieces.size)
    and @pins.has_none_of(answer.values)
}

pub spec fn State.has_in_blank(self, number: Int, sighting: Sighting, word: Str) -> Bool {
  @groups.row(number) is some(group) and any at, piece in sighting.pieces {
    piece.text == word and group.template.slots.get(at) is some(:blank(_))
  }
}

// Whether every sighting still has its number, unless a word in one of its blanks is now pinned.
spec fn State.keeps_learned_numbers(self, earlier: State) -> Bool {
  every number: Int {
    every sighting: Sighting {
      if earlier.is_learned_under(number, sighting) and not @is_learned_under(number, sighting) {
        any piece in sighting.pieces {
          @pins.has(piece.text) and earlier.has_in_blank(number, sighting, piece.text)
        }
      }
    }
  }
}

// **Keeping apart.** Two sightings with one number have the same frames, and the same pinned words
// in the same places.
pub proof fn groups_keep_failures_apart(state: State, number: Int, a: Sighting, b: Sighting) {
  require state.is_learned_under(number, a), state.is_learned_under(number, b)
  claim a.frames == b.frames and a.pieces.size == b.pieces.size
  claim every at, piece in a.pieces {
    if state.pins.has(piece.text) { b.pieces[at] == piece }
  }
}

// **No wearing away.** If a sighting's template has a blank, one of its plain words isn't in one.
// Or else it has frames, and no plain word at all.
pub proof fn only_frames_replace_a_plain_word(state: State, number: Int, sighting: Sighting) {
  require state.is_learned_under(number, sighting)
  claim if state.groups.row(number) is some(group)
      and any slot in group.template.slots { slot is :blank(_) } {
    (any at, piece in sighting.pieces {
      piece.kind is :plain and group.template.slots[at] == :fixed(piece)
    })
      or (not sighting.frames.is_empty()
        and every piece in sighting.pieces { piece.kind is not :plain })
  }
}

// ## Taught groups

spec fn State.has_group_for(self, number: Int, found: Match, frames: List<Text>) -> Bool {
  @taught_groups.row(number) is some(group)
    and group.template == found.pattern
    and group.frames == frames
    and group.pinned == found.arrangement(@pins)
    and frames.size <= Size.max_items()
    and group.shape == taught_shape(frames, found.pattern)
}

// Whether this is the match's number, whether or not its template is taught now.
spec fn State.is_taught_under(self, number: Int, found: Match, frames: List<Text>) -> Bool {
  @has_group_for(number, found, frames) and every older: Int {
    if older < number { not @has_group_for(older, found, frames) }
  }
}

// Whether this State bears out the answer, which fills to the message and has the match's number.
// Its values come from the match's blanks, and hold no pinned word.
spec fn State.backs_taught(self, answer: Grouped, found: Match, frames: List<Text>) -> Bool {
  answer.message() == found.message()
    and @is_taught_under(answer.group, found, frames)
    and found.has_unpinned(answer.values, @pins)
}

spec fn State.keeps_taught_groups(self, earlier: State) -> Bool {
  every number: Int {
    earlier.taught_groups.row(number) is none
      or @taught_groups.row(number) == earlier.taught_groups.row(number)
  }
}

// Under the rules on every change, a match keeps its number until a word in one of its blanks is
// pinned. Teaching and forgetting play no part, so the number is there when its template comes
// back.
pub proof fn taught_numbers_last(
  earlier: State,
  later: State,
  number: Int,
  found: Match,
  frames: List<Text>,
) {
  require later.keeps_taught_groups(earlier), later.numbers_rose(earlier)
  require earlier.is_taught_under(number, found, frames)
  claim later.is_taught_under(number, found, frames) or found.has_new_pin(earlier.pins, later.pins)

  if not found.has_new_pin(earlier.pins, later.pins) {
    other_pins_change_nothing(found, earlier.pins, later.pins)
  }
}

// ## Both kinds together

// Whether this is the number that the sighting gets.
pub spec fn State.files_under(self, number: Int, sighting: Sighting) -> Bool {
  (@taught.matches_none(sighting.pieces) and @is_learned_under(number, sighting))
    or any found: Match {
      @taught.chooses(found, sighting.pieces) and @is_taught_under(number, found, sighting.frames)
    }
}

pub spec fn State.backs(self, answer: Grouped, sighting: Sighting) -> Bool {
  answer.message() == words.joined(sighting.pieces)
    and ((@taught.matches_none(sighting.pieces) and @backs_learned(answer, sighting))
      or any found: Match {
        @taught.chooses(found, sighting.pieces) and @backs_taught(answer, found, sighting.frames)
      })
}

// **Lasting numbers.** Under the rules on every change, a sighting keeps its number unless a
// template that it matches is taught or forgotten, or a word in one of its blanks is pinned.
pub proof fn numbers_last(earlier: State, later: State, number: Int, sighting: Sighting) {
  require later.keeps_learned_numbers(earlier), later.keeps_taught_groups(earlier)
  require later.numbers_rose(earlier)
  require earlier.files_under(number, sighting)
  claim later.files_under(number, sighting)
    or later.taught.differs_for(earlier.taught, sighting.pieces)
    or (earlier.taught.matches_none(sighting.pieces) and any piece in sighting.pieces {
      later.pins.has(piece.text) and earlier.has_in_blank(number, sighting, piece.text)
    })
    or any found: Match {
      earlier.taught.chooses(found, sighting.pieces) and found.has_new_pin(earlier.pins, later.pins)
    }

  prove every found: Match {
    if earlier.is_taught_under(number, found, sighting.frames) {
      later.is_taught_under(number, found, sighting.frames)
        or found.has_new_pin(earlier.pins, later.pins)
    }
  } by {
    taught_numbers_last(earlier, later, number, found, sighting.frames)
  }
}

// **Keeping apart.** Two sightings with one number have the same frames. Either both are in a
// learned group, or both match one template and have the same pinned words in each of its blanks.
pub proof fn numbers_keep_failures_apart(state: State, number: Int, a: Sighting, b: Sighting) {
  require state.has_distinct_numbers(), state.files_under(number, a), state.files_under(number, b)
  claim a.frames == b.frames
  claim (state.is_learned_under(number, a) and state.is_learned_under(number, b))
    or any of_a: Match {
      any of_b: Match {
        state.taught.chooses(of_a, a.pieces)
          and state.taught.chooses(of_b, b.pieces)
          and of_a.pattern == of_b.pattern
          and of_a.arrangement(state.pins) == of_b.arrangement(state.pins)
      }
    }
}
