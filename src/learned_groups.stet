// The groups of messages that match no taught template. Each has its own template, which widens.
part of state

// When this many groups differ from a message in the same places, those places hold names. It takes
// more without frames, since messages that look alike may then come from anywhere, as "failed to
// open file" and "failed to find user" do.
const lookalikes_with_frames = 20
const lookalikes_without_frames = 200

// Messages with no plain word can't be told to be alike, so each starts a group. With frames, this
// many such groups lead to a catch-all. Without, they're stopped while the shape still has room.
const groups_before_catch_all = 20
const max_groups_without_plain_word = 1_000

type Group { shape: Shape, frames: List<Text>, template: Template }
  // Nothing but its frames ties a catch-all's messages together.
  claim if @template.is_catch_all() { not @frames.is_empty() and not @template.has_plain_word() }

pub Group is store.Row

data GroupIndexes { shape: store.Index<Shape> }

GroupIndexes is store.Indexes<Int, Group> {
  fn add_keys(edit self, _number: Int, group: Group) {
    @shape.add_amount(group.shape, group.stored_size())
  }
}

fn Group.accepts(self, sighting: Sighting, pins: Pins) -> Bool {
  @template.accepts(sighting.pieces, pins) and @frames == sighting.frames
}

fn Group.grew_from(self, earlier: Group) -> Bool {
  @shape == earlier.shape and @frames == earlier.frames and @template.grew_from(earlier.template)
}

// Roughly how many bytes a group takes.
fn Group.stored_size(self) -> Size {
  size_of_frames(@frames) + @template.slots.sum(
    slot => overhead_per_text + if slot is :fixed(own) { own.text.size } else { 0 }
  )
}

// ## Finding and widening a group

// It has to be the oldest, and not the closest. A group that refuses a message refuses it forever,
// so this way nothing that's learned later can take the message away from its group.
fn State.oldest_accepting(self, sighting: Sighting) -> (Int, Group)? {
  claim if result is some((number, group)) {
    @groups.row(number) == group and @is_open_to(number, sighting)
  }

  claim every other: Int {
    if @is_open_to(other, sighting) { result is some((number, _)) and number <= other }
  }

  for row in @groups.all_with_key(it => it.shape, sighting.shape) {
    if row.value().accepts(sighting, @pins) { return (row.key(), row.value()) }
  }

  none
}

fn State.recognize_learned(self, sighting: Sighting) -> Grouped? {
  claim if succeeds and result is some(known) { @backs_learned(known, sighting) }
  claim every number: Int {
    if @is_learned_under(number, sighting) { succeeds and result?.group == number }
  }

  (number, group) = @oldest_accepting(sighting) else {
    @check_learned_room(sighting)
    return none
  }

  if group.template.widened(sighting.pieces) != group.template { return none }
  Grouped.of_template(number, group.template, sighting.pieces)
}

// Puts the sighting in a group, widening that group's template or starting a new one as needed.
fn State.add_to_learned(edit self, sighting: Sighting) -> Grouped {
  claim if succeeds { @backs_learned(result, sighting) }
  claim identical(self, State { ..old self, groups: @groups })

  // **Lasting numbers.** A sighting that has a number gets it again, and no other loses its own.
  claim every number: Int {
    if (old self).is_learned_under(number, sighting) { succeeds and result.group == number }
  }

  claim every number: Int {
    every other: Sighting {
      if (old self).is_learned_under(number, other) { @is_learned_under(number, other) }
    }
  }

  // **No reuse.** The number is that of a group that already accepted the sighting, or else no
  // group did, and it's higher than every other.
  claim if succeeds and not (old self).is_open_to(result.group, sighting) {
    every used: Int {
      if (old self).has_group(used) {
        used < result.group and not (old self).is_open_to(used, sighting)
      }
    }
  }

  // A sighting that some group accepts is never refused, and one that's refused changes nothing.
  claim every number: Int {
    if (old self).is_open_to(number, sighting) { succeeds }
  }

  claim if fails { identical(self, old self) }

  (number, group) = @oldest_accepting(sighting) else return @start_group(sighting)
  template = group.template.widened(sighting.pieces)

  // The wider template keeps its own messages, and takes none from a newer group.
  prove template.is_widening(group.template, sighting.pieces, @pins)
  prove every other: Sighting {
    (if group.template.holds(other.pieces, @pins) { template.holds(other.pieces, @pins) })
      and (if template.would_accept(other.pieces, @pins) {
        group.template.would_accept(other.pieces, @pins)
      })
  } by {
    widening_keeps_messages(group.template, template, sighting.pieces, other.pieces, @pins)
    refusal_is_final(group.template, template, sighting.pieces, other.pieces, @pins)
  }

  if template != group.template { @groups.put(number, Group { ..group, template }) }
  Grouped.of_template(number, template, sighting.pieces)
}

// ## Starting a group

pub data Crowded {}

fn State.check_learned_room(self, sighting: Sighting) {
  groups = @groups.count_by(it => it.shape, sighting.shape) + 1
  bytes = @groups.sum_by(it => it.shape, sighting.shape) + sighting.stored_size()
  if crowding.is_too_much_for_a_shape(groups, bytes) { fail Crowded {} }

  // The groups are only read once there are enough of them.
  stands_alone = sighting.frames.is_empty() and not sighting.has_plain_word()
  if stands_alone
      and groups > max_groups_without_plain_word
      and @count_without_plain_word(sighting.shape) >= max_groups_without_plain_word {
    fail Crowded {}
  }
}

fn State.count_without_plain_word(self, shape: Shape) -> Int {
  var count = 0
  for row in @groups.all_with_key(it => it.shape, shape) {
    if not row.read(group => group.template.has_plain_word()) { count += 1 }
  }

  count
}

fn State.start_group(edit self, sighting: Sighting) -> Grouped {
  @check_learned_room(sighting)
  number = @next_number()
  template = @first_template(sighting)
  @groups.insert(number, Group { shape: sighting.shape, frames: sighting.frames, template })
  Grouped.of_template(number, template, sighting.pieces)
}

fn State.first_template(self, sighting: Sighting) -> Template {
  claim result.holds(sighting.pieces, @pins)
  claim if result.is_catch_all() {
    not sighting.frames.is_empty() and not result.has_plain_word()
  }

  has_frames = not sighting.frames.is_empty()
  if not sighting.has_plain_word() {
    if has_frames and @count_without_plain_word(sighting.shape) >= groups_before_catch_all {
      return Template.catch_all(sighting.pieces, @pins)
    }

    return Template(sighting.pieces)
  }

  needed = if has_frames { lookalikes_with_frames } else { lookalikes_without_frames }
  Template.among(
    @differences(sighting),
    needed,
    sighting.pieces,
    @pins,
    (group, at) => @slot_at(group, at),
  )
}

fn State.differences(self, sighting: Sighting) -> List<Difference> {
  // The groups are read one at a time, since a request hasn't the memory to copy them all.
  @groups.all_with_key(it => it.shape, sighting.shape).filter_map(row => {
    is_name = try row.read(group => group.template.name_places(sighting.pieces))
    Difference { group: row.key(), is_name }
  })
}

fn State.slot_at(self, number: Int, at: Int) -> Slot {
  @groups.read(number, group => group.template.slots[at]) else panic("no group is ever removed")
}
