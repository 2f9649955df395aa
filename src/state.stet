// What the server has learned, and the rules that every change to it has to follow.
import json { Json }
import server/saved_state
import server/store

data Group { frames: List<Text>, message: Text }

// A group's key is its number. None is ever removed, so they're numbered from 1 with no holes.
pub type State { groups: store.Table<Int, Group> = store.Table() }
pub State is store.Tables

pub const database = saved_state.Database<State>.new()

pub State is saved_state.Stored {
  fn rules(before: State, after: State, edit tx: saved_state.Tx) {
    groups_last = after.groups.all_old_rows(before.groups, _ => false)
    tx.guard_rule("a number stays with its failure", groups_last)
  }
}

// The answer to a report.
pub data Grouped { group: Int }
pub Grouped is Json

pub fn State.learn(edit self, message: Str, frames: List<Text>) -> Grouped {
  group = Group { frames, message }
  for row in @groups.all() {
    if row.value() == group { return Grouped { group: row.key() } }
  }

  number = @groups.size() + 1
  @groups.insert(number, group)
  Grouped { group: number }
}
