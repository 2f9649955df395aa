// Where the State is saved, and the rules that every change has to keep before it is.
part of state

import server/saved_state

pub const database = saved_state.Database<State>.new()

pub State is saved_state.Stored {
  fn rules(before: State, after: State, edit tx: saved_state.Tx) {
    groups_last = after.groups.all_changes(before.groups, (_, earlier, later) => {
      earlier is not some(was) or (later is some(now) and now.grew_from(was))
    })

    kept_groups = tx.keeps_rule("a number stays with its failure", groups_last)
    proved require kept_groups
    taught_groups_last = after.taught_groups.all_old_rows(before.taught_groups, _ => false)
    kept_taught_groups = tx.keeps_rule("a taught group never changes", taught_groups_last)
    proved require kept_taught_groups
    kept_pins = tx.keeps_rule("a pinned word stays pinned", after.pins.keeps_all(before.pins))
    proved require kept_pins

    // These are about every message and every number, so they're only proved, and never run.
    if not tx.skips_proof {
      proved require after.keeps_learned_numbers(before)
      proved require after.keeps_taught_groups(before)
      proved require after.numbers_rose(before)
      proved require if before.has_distinct_numbers() { after.has_distinct_numbers() }
    }
  }
}
