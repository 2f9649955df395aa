// What's proved about groups, and the terms that it's stated in. None of this runs.
part of state

pub spec fn State.has_group(self, number: Int) -> Bool { @groups.row(number) is not none }

pub spec fn State.is_open_to(self, number: Int, sighting: Sighting) -> Bool {
  @groups.row(number) is some(group)
    and group.shape == sighting.shape
    and group.frames == sighting.frames
    and group.template.would_accept(sighting.pieces, @pins)
}

// Whether this is the sighting's number: that group holds it, and no older one would accept it.
pub spec fn State.files_under(self, number: Int, sighting: Sighting) -> Bool {
  @is_open_to(number, sighting)
    and @groups.row(number) is some(group)
    and group.template.holds(sighting.pieces, @pins)
    and every older: Int {
      if older < number { not @is_open_to(older, sighting) }
    }
}

// Whether this State bears out the answer. It fills to the message and has the sighting's number,
// its values are the words in that group's blanks, and none of them is pinned.
pub spec fn State.backs(self, answer: Grouped, sighting: Sighting) -> Bool {
  answer.message() == words.joined(sighting.pieces)
    and @files_under(answer.group, sighting)
    and @groups.row(answer.group) is some(group)
    and answer.values == group.template.words_in_blanks(sighting.pieces, sighting.pieces.size)
    and @pins.has_none_of(answer.values)
}

pub spec fn State.has_in_blank(self, number: Int, sighting: Sighting, word: Str) -> Bool {
  @groups.row(number) is some(group) and any at, piece in sighting.pieces {
    piece.text == word and group.template.slots.get(at) is some(:blank(_))
  }
}

// Whether every sighting still has its number, unless a word in one of its blanks is now pinned.
spec fn State.keeps_numbers(self, earlier: State) -> Bool {
  every number: Int {
    every sighting: Sighting {
      if earlier.files_under(number, sighting) and not @files_under(number, sighting) {
        any piece in sighting.pieces {
          @pins.has(piece.text) and earlier.has_in_blank(number, sighting, piece.text)
        }
      }
    }
  }
}

// Whether each new group's number is higher than all the earlier ones.
spec fn State.numbers_rose(self, earlier: State) -> Bool {
  every number: Int {
    every used: Int {
      if @has_group(number) and not earlier.has_group(number) and earlier.has_group(used) {
        used < number
      }
    }
  }
}

// **Keeping apart.** Two sightings with one number have the same frames, and the same pinned words
// in the same places.
pub proof fn groups_keep_failures_apart(state: State, number: Int, a: Sighting, b: Sighting) {
  require state.files_under(number, a), state.files_under(number, b)
  claim a.frames == b.frames and a.pieces.size == b.pieces.size
  claim every at, piece in a.pieces {
    if state.pins.has(piece.text) { b.pieces[at] == piece }
  }
}

// **No wearing away.** If a sighting's template has a blank, one of its plain words isn't in one.
// Or else it has frames, and no plain word at all.
pub proof fn only_frames_replace_a_plain_word(state: State, number: Int, sighting: Sighting) {
  require state.files_under(number, sighting)
  claim if state.groups.row(number) is some(group)
      and any slot in group.template.slots { slot is :blank(_) } {
    (any at, piece in sighting.pieces {
      piece.kind is :plain and group.template.slots[at] == :fixed(piece)
    })
      or (not sighting.frames.is_empty()
        and every piece in sighting.pieces { piece.kind is not :plain })
  }
}
