// All that the server saves, and the changes that can be made to it.
part learned_groups, older_data, saving, state_laws, taught_groups

import server/store
import ./crowding { overhead_per_text, size_of_frames }
import ./grouped { Grouped }
import ./pattern { Match, Pattern, PinnedWord, other_pins_change_nothing }
import ./pins { Pins }
import ./sighting { Shape, Sighting, taught_shape }
import ./taught { Taught }
import ./template { Difference, Slot, Template, refusal_is_final, widening_keeps_messages }
import ./words { Piece }

pub type State {
  // A group's key is its number, from one series for both tables. None is ever removed, so no
  // number comes up twice.
  groups: store.Table<Int, Group, store.InMemory, GroupIndexes> = store.Table(),
  taught_groups: store.Table<Int, TaughtGroup, store.InMemory, TaughtGroupIndexes> = store.Table(),
  pub readonly pins: Pins = Pins(),
  pub readonly taught: Taught = Taught(),
}

pub State is store.Tables

pub fn State.new() -> State { State {} }

pub fn State.group_count(self) -> Int { @groups.size() + @taught_groups.size() }

// ## Reports

// Returns what `learn` would, or none if there's something to learn. It fails if that would take a
// new group, and there's no room for one.
pub fn State.recognize(self, sighting: Sighting) -> Grouped? {
  claim if succeeds and result is some(known) { @backs(known, sighting) }
  claim every number: Int {
    if @files_under(number, sighting) { succeeds and result?.group == number }
  }

  found = @taught.best_match(sighting.pieces) else return @recognize_learned(sighting)
  @recognize_taught(found, sighting.frames)
}

// Puts the sighting in a group of the best taught template that it matches, or else in a learned
// one.
pub fn State.learn(edit self, sighting: Sighting) -> Grouped {
  claim if succeeds { @backs(result, sighting) }
  claim identical(@pins, old @pins) and identical(@taught, old @taught)
  claim every number: Int {
    if (old self).files_under(number, sighting) { succeeds and result.group == number }
  }

  claim @keeps_learned_numbers(old self) and @keeps_taught_groups(old self)
  claim @numbers_rose(old self)
  claim if (old self).has_distinct_numbers() { @has_distinct_numbers() }

  // A sighting that matches a taught template starts and widens no learned group.
  claim if not @taught.matches_none(sighting.pieces) { identical(@groups, old @groups) }
  claim if fails { identical(self, old self) }

  found = @taught.best_match(sighting.pieces) else return @add_to_learned(sighting)
  @add_to_taught(found, sighting.frames)
}

fn State.next_number(self) -> Int {
  claim every used: Int {
    if @has_group(used) { used < result }
  }

  var learned = @groups.all().reversed(), taught = @taught_groups.all().reversed()
  1 + max(learned.next()?.key() else 0, taught.next()?.key() else 0)
}

// ## Operators' changes

pub fn State.pin(edit self, word: pins.Word) {
  claim every text: Text { @pins.has(text) == (text == word or (old @pins).has(text)) }

  // A pin only moves the messages that have its word in a blank.
  claim every number: Int {
    every other: Sighting {
      if (old self).is_learned_under(number, other) and not @has_in_blank(number, other, word) {
        @is_learned_under(number, other)
      }
    }
  }

  @pins.add(word)
}

// Teaching and forgetting leave the groups, the pins and the other templates alone.
pub fn State.teach(edit self, template: Pattern) {
  claim identical(self, State { ..old self, taught: @taught })
  claim @taught.differs_only_at(old @taught, template)

  @taught.add(template)
}

pub fn State.forget(edit self, template: Text) {
  claim identical(self, State { ..old self, taught: @taught })
  claim @taught.differs_only_at(old @taught, template)

  @taught.remove(template)
}
