// Keeps what's saved from taking the memory that's needed to answer.
import error
import serving

// How much of the memory limit may be in use. Groups stop first, so that a flood of reports can't
// lock the operators out.
const percent_for_groups = 70
const percent_for_operators = 75

// The store alone would fill so much memory that a large report went unanswered. That takes up to
// 2 MB, and under a small limit the program's code takes up to 5 MB more.
const memory_for_answering = 7 << 20
const page_size = 4_096

// A change takes about this many times its size, counting the request that waits for it.
const memory_per_byte = 8

// A restart adds about 20 bytes to each group, whatever its size. This keeps that from coming out
// of the operators' share.
const restart_cost_per_group = 40

// The changes that are waiting for the disk, which the runtime doesn't count as lasting yet.
shared port Waiting = Changes { add, remove, total }
default Waiting = Changes {}

type Changes { sizes: Map<Int, Size> = Map(), last_id: Int = 0, total_size: Size = 0 }

fn Changes.add(edit self, size: Size) -> Room {
  @last_id += 1
  @sizes[@last_id] = size
  @total_size += size
  Room { id: @last_id }
}

fn Changes.remove(edit self, id: Int) {
  if @sizes.swap_remove(id) is some(size) { @total_size -= size }
}

fn Changes.total(self) -> Size { @total_size }

// Memory that's set aside for one change, until this is dropped.
pub unique type Room { id: Int } cleanup Waiting.remove(id)

// Fails unless a report's change fits, along with what a restart would add to this many groups.
pub fn room_for_report(size: Size, groups: Int) -> Room {
  room_for(size, percent_for_groups, set_aside: restart_cost_per_group * groups)
}

pub fn room_for_operator(size: Size) -> Room { room_for(size, percent_for_operators, set_aside: 0) }

// Fails unless a change of this size fits, along with all those that are still being saved.
fn room_for(size: Size, percent: Int, set_aside: Int) -> Room {
  needed = memory_for_answering + memory_per_byte * (Waiting.total() + size) + set_aside
  if serving.lasts_past(percent, needed / page_size) { fail error.other("memory is full") }
  Waiting.add(size)
}

test "a change counts until it ends, and only once" {
  first = room_for_report(100, groups: 0)
  {
    _second = room_for_operator(20)
    expect Waiting.total() == 120
  }

  expect Waiting.total() == 100

  for _ in 0..2 { Waiting.remove(first.id) }
  expect Waiting.total() == 0
}
