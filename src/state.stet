// What the server has learned, and the rules that every change to it has to follow.
part older_data, state_laws, taught_groups

import server/saved_state
import server/store
import ./crowding { overhead_per_text, size_of_frames }
import ./grouped { Grouped }
import ./pattern { Match, Pattern, PinnedWord, other_pins_change_nothing }
import ./pins { Pins }
import ./sighting { Shape, Sighting, taught_shape }
import ./taught { Taught }
import ./template { Difference, Slot, Template, refusal_is_final, widening_keeps_messages }
import ./words { Piece }

// When this many groups differ from a message in the same places, those places hold names. It takes
// more without frames, since messages that look alike may then come from anywhere, as "failed to
// open file" and "failed to find user" do.
const lookalikes_with_frames = 20
const lookalikes_without_frames = 200

// Messages with no plain word can't be told to be alike, so each starts a group. With frames, this
// many such groups lead to a catch-all. Without, they're stopped while the shape still has room.
const groups_before_catch_all = 20
const max_groups_without_plain_word = 1_000

type Group { shape: Shape, frames: List<Text>, template: Template }
  // Nothing but its frames ties a catch-all's messages together.
  claim if @template.is_catch_all() { not @frames.is_empty() and not @template.has_plain_word() }

pub Group is store.Row

data GroupIndexes { shape: store.Index<Shape> }

GroupIndexes is store.Indexes<Int, Group> {
  fn add_keys(edit self, _number: Int, group: Group) {
    @shape.add_amount(group.shape, group.stored_size())
  }
}

fn Group.accepts(self, sighting: Sighting, pins: Pins) -> Bool {
  @template.accepts(sighting.pieces, pins) and @frames == sighting.frames
}

fn Group.grew_from(self, earlier: Group) -> Bool {
  @shape == earlier.shape and @frames == earlier.frames and @template.grew_from(earlier.template)
}

pub type State {
  // A group's key is its number, from one series for both tables. None is ever removed, so no
  // number comes up twice.
  groups: store.Table<Int, Group, store.InMemory, GroupIndexes> = store.Table(),
  taught_groups: store.Table<Int, TaughtGroup, store.InMemory, TaughtGroupIndexes> = store.Table(),
  pub readonly pins: Pins = Pins(),
  pub readonly taught: Taught = Taught(),
}

pub State is store.Tables

pub fn State.new() -> State { State {} }

pub fn State.group_count(self) -> Int { @groups.size() + @taught_groups.size() }

pub const database = saved_state.Database<State>.new()

pub State is saved_state.Stored {
  fn rules(before: State, after: State, edit tx: saved_state.Tx) {
    groups_last = after.groups.all_changes(before.groups, (_, earlier, later) => {
      earlier is not some(was) or (later is some(now) and now.grew_from(was))
    })

    kept_groups = tx.keeps_rule("a number stays with its failure", groups_last)
    proved require kept_groups
    taught_groups_last = after.taught_groups.all_old_rows(before.taught_groups, _ => false)
    kept_taught_groups = tx.keeps_rule("a taught group never changes", taught_groups_last)
    proved require kept_taught_groups
    kept_pins = tx.keeps_rule("a pinned word stays pinned", after.pins.keeps_all(before.pins))
    proved require kept_pins

    // These are about every message and every number, so they're only proved, and never run.
    if not tx.skips_proof {
      proved require after.keeps_learned_numbers(before)
      proved require after.keeps_taught_groups(before)
      proved require after.numbers_rose(before)
      proved require if before.has_distinct_numbers() { after.has_distinct_numbers() }
    }
  }
}

// It has to be the oldest, and not the closest. A group that refuses a message refuses it forever,
// so this way nothing that's learned later can take the message away from its group.
fn State.oldest_accepting(self, sighting: Sighting) -> (Int, Group)? {
  claim if result is some((number, group)) {
    @groups.row(number) == group and @is_open_to(number, sighting)
  }

  claim every other: Int {
    if @is_open_to(other, sighting) { result is some((number, _)) and number <= other }
  }

  for row in @groups.all_with_key(it => it.shape, sighting.shape) {
    if row.value().accepts(sighting, @pins) { return (row.key(), row.value()) }
  }

  none
}

// Returns what `learn` would, or none if there's something to learn.
pub fn State.recognize(self, sighting: Sighting) -> Grouped? {
  claim if succeeds and result is some(known) { @backs(known, sighting) }
  claim every number: Int {
    if @files_under(number, sighting) { succeeds and result?.group == number }
  }

  found = @taught.best_match(sighting.pieces) else return @recognize_untaught(sighting)
  @recognize_taught(found, sighting.frames)
}

// Puts the sighting in a group of the best taught template that it matches, or else in a learned
// one.
pub fn State.learn(edit self, sighting: Sighting) -> Grouped {
  claim if succeeds { @backs(result, sighting) }
  claim identical(@pins, old @pins) and identical(@taught, old @taught)
  claim every number: Int {
    if (old self).files_under(number, sighting) { succeeds and result.group == number }
  }

  claim @keeps_learned_numbers(old self) and @keeps_taught_groups(old self)
  claim @numbers_rose(old self)
  claim if (old self).has_distinct_numbers() { @has_distinct_numbers() }

  // A sighting that matches a taught template starts and widens no learned group.
  claim if not @taught.matches_none(sighting.pieces) { identical(@groups, old @groups) }
  claim if fails { identical(self, old self) }

  found = @taught.best_match(sighting.pieces) else return @learn_untaught(sighting)
  @learn_taught(found, sighting.frames)
}

fn State.recognize_untaught(self, sighting: Sighting) -> Grouped? {
  claim if succeeds and result is some(known) { @backs_learned(known, sighting) }
  claim every number: Int {
    if @is_learned_under(number, sighting) { succeeds and result?.group == number }
  }

  (number, group) = @oldest_accepting(sighting) else {
    @check_room(sighting)
    return none
  }

  if group.template.widened(sighting.pieces) != group.template { return none }
  Grouped.of_template(number, group.template, sighting.pieces)
}

// Puts the sighting in a group, widening that group's template or starting a new one as needed.
fn State.learn_untaught(edit self, sighting: Sighting) -> Grouped {
  claim if succeeds { @backs_learned(result, sighting) }
  claim identical(self, State { ..old self, groups: @groups })

  // **Lasting numbers.** A sighting that has a number gets it again, and no other loses its own.
  claim every number: Int {
    if (old self).is_learned_under(number, sighting) { succeeds and result.group == number }
  }

  claim every number: Int {
    every other: Sighting {
      if (old self).is_learned_under(number, other) { @is_learned_under(number, other) }
    }
  }

  // **No reuse.** The number is that of a group that already accepted the sighting, or else no
  // group did, and it's higher than every other.
  claim if succeeds and not (old self).is_open_to(result.group, sighting) {
    every used: Int {
      if (old self).has_group(used) {
        used < result.group and not (old self).is_open_to(used, sighting)
      }
    }
  }

  // A sighting that some group accepts is never refused, and one that's refused changes nothing.
  claim every number: Int {
    if (old self).is_open_to(number, sighting) { succeeds }
  }

  claim if fails { identical(self, old self) }

  (number, group) = @oldest_accepting(sighting) else return @start_group(sighting)
  template = group.template.widened(sighting.pieces)

  // The wider template keeps its own messages, and takes none from a newer group.
  prove template.is_widening(group.template, sighting.pieces, @pins)
  prove every other: Sighting {
    (if group.template.holds(other.pieces, @pins) { template.holds(other.pieces, @pins) })
      and (if template.would_accept(other.pieces, @pins) {
        group.template.would_accept(other.pieces, @pins)
      })
  } by {
    widening_keeps_messages(group.template, template, sighting.pieces, other.pieces, @pins)
    refusal_is_final(group.template, template, sighting.pieces, other.pieces, @pins)
  }

  if template != group.template { @groups.put(number, Group { ..group, template }) }
  Grouped.of_template(number, template, sighting.pieces)
}

pub fn State.pin(edit self, word: pins.Word) {
  claim every text: Text { @pins.has(text) == (text == word or (old @pins).has(text)) }

  // A pin only moves the messages that have its word in a blank.
  claim every number: Int {
    every other: Sighting {
      if (old self).is_learned_under(number, other) and not @has_in_blank(number, other, word) {
        @is_learned_under(number, other)
      }
    }
  }

  @pins.add(word)
}

// Teaching and forgetting leave the groups, the pins and the other templates alone.
pub fn State.teach(edit self, template: Pattern) {
  claim identical(self, State { ..old self, taught: @taught })
  claim @taught.differs_only_at(old @taught, template)

  @taught.add(template)
}

pub fn State.forget(edit self, template: Text) {
  claim identical(self, State { ..old self, taught: @taught })
  claim @taught.differs_only_at(old @taught, template)

  @taught.remove(template)
}

pub data Crowded {}

// Roughly how many bytes a group takes.
fn Group.stored_size(self) -> Size {
  size_of_frames(@frames) + @template.slots.sum(
    slot => overhead_per_text + if slot is :fixed(own) { own.text.size } else { 0 }
  )
}

fn State.check_room(self, sighting: Sighting) {
  groups = @groups.count_by(it => it.shape, sighting.shape) + 1
  bytes = @groups.sum_by(it => it.shape, sighting.shape) + sighting.stored_size()
  if crowding.is_too_much_for_a_shape(groups, bytes) { fail Crowded {} }

  // The groups are only read once there are enough of them.
  stands_alone = sighting.frames.is_empty() and not sighting.has_plain_word()
  if stands_alone
      and groups > max_groups_without_plain_word
      and @count_without_plain_word(sighting.shape) >= max_groups_without_plain_word {
    fail Crowded {}
  }
}

fn State.count_without_plain_word(self, shape: Shape) -> Int {
  var count = 0
  for row in @groups.all_with_key(it => it.shape, shape) {
    if not row.read(group => group.template.has_plain_word()) { count += 1 }
  }

  count
}

fn State.start_group(edit self, sighting: Sighting) -> Grouped {
  @check_room(sighting)
  number = @next_number()
  template = @first_template(sighting)
  @groups.insert(number, Group { shape: sighting.shape, frames: sighting.frames, template })
  Grouped.of_template(number, template, sighting.pieces)
}

fn State.first_template(self, sighting: Sighting) -> Template {
  claim result.holds(sighting.pieces, @pins)
  claim if result.is_catch_all() {
    not sighting.frames.is_empty() and not result.has_plain_word()
  }

  has_frames = not sighting.frames.is_empty()
  if not sighting.has_plain_word() {
    if has_frames and @count_without_plain_word(sighting.shape) >= groups_before_catch_all {
      return Template.catch_all(sighting.pieces, @pins)
    }

    return Template(sighting.pieces)
  }

  needed = if has_frames { lookalikes_with_frames } else { lookalikes_without_frames }
  Template.among(
    @differences(sighting),
    needed,
    sighting.pieces,
    @pins,
    (group, at) => @slot_at(group, at),
  )
}

fn State.next_number(self) -> Int {
  claim every used: Int {
    if @has_group(used) { used < result }
  }

  var learned = @groups.all().reversed(), taught = @taught_groups.all().reversed()
  1 + max(learned.next()?.key() else 0, taught.next()?.key() else 0)
}

fn State.differences(self, sighting: Sighting) -> List<Difference> {
  // The groups are read one at a time, since a request hasn't the memory to copy them all.
  @groups.all_with_key(it => it.shape, sighting.shape).filter_map(row => {
    is_name = try row.read(group => group.template.name_places(sighting.pieces))
    Difference { group: row.key(), is_name }
  })
}

fn State.slot_at(self, number: Int, at: Int) -> Slot {
  @groups.read(number, group => group.template.slots[at]) else panic("no group is ever removed")
}
