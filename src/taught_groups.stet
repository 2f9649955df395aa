// The groups of taught templates. They outlast forgetting, so that teaching again brings them back.
part of state

// All that a group's messages have in common. Its shape is a hash of its template and its frames.
data TaughtGroup { shape: Shape, pinned: List<PinnedWord>, template: Text, frames: List<Text> }

data TaughtGroupIndexes { shape: store.Index<Shape> }

TaughtGroupIndexes is store.Indexes<Int, TaughtGroup> {
  fn add_keys(edit self, _number: Int, group: TaughtGroup) {
    @shape.add_amount(group.shape, group.stored_size())
  }
}

fn TaughtGroup.new(found: Match, frames: List<Text>, pins: Pins) -> TaughtGroup {
  shape = taught_shape(frames, found.pattern)
  TaughtGroup { shape, pinned: found.pinned_words(pins), template: found.pattern, frames }
}

// Roughly how many bytes it takes.
fn TaughtGroup.stored_size(self) -> Size {
  size_of_frames(@frames)
    + (overhead_per_text + @template.size)
    + @pinned.sum(each => overhead_per_text + each.word.size)
}

// Returns none if the group has yet to start.
fn State.number_of(self, group: TaughtGroup) -> Int? {
  claim if result is some(number) { @taught_groups.row(number) == group }
  claim every other: Int {
    if @taught_groups.row(other) == group { result is some(number) and number <= other }
  }

  for row in @taught_groups.all_with_key(it => it.shape, group.shape) {
    if row.read(saved => saved == group) { return row.key() }
  }

  none
}

pub data TemplateCrowded {}

fn State.check_taught_room(self, group: TaughtGroup) {
  groups = @taught_groups.count_by(it => it.shape, group.shape) + 1
  bytes = @taught_groups.sum_by(it => it.shape, group.shape) + group.stored_size()
  if crowding.is_too_much_for_a_shape(groups, bytes) { fail TemplateCrowded {} }
}

fn State.recognize_taught(self, found: Match, frames: List<Text>) -> Grouped? {
  claim if succeeds and result is some(known) { @backs_taught(known, found, frames) }
  claim every number: Int {
    if @has_group_for(number, found, frames) { succeeds and result is not none }
  }

  group = TaughtGroup(found, frames, @pins)
  number = @number_of(group) else {
    @check_taught_room(group)
    return none
  }

  Grouped.of_match(number, found, @pins)
}

fn State.add_to_taught(edit self, found: Match, frames: List<Text>) -> Grouped {
  claim if succeeds { @backs_taught(result, found, frames) }
  claim identical(self, State { ..old self, taught_groups: @taught_groups })
  claim @keeps_taught_groups(old self) and @numbers_rose(old self)
  claim if (old self).has_distinct_numbers() { @has_distinct_numbers() }
  claim if fails { identical(self, old self) }

  // A group is only started if the match has none.
  claim every number: Int {
    if (old self).has_group_for(number, found, frames) { succeeds and identical(self, old self) }
  }

  if @recognize_taught(found, frames) is some(known) { return known }
  number = @next_number()
  @taught_groups.insert(number, TaughtGroup(found, frames, @pins))
  Grouped.of_match(number, found, @pins)
}
