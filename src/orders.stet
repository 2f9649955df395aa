// Carries out an operator's order to pin, teach or forget.
import server/rules
import server/saved_state
import ./memory
import ./operator { Operator }
import ./pattern { Pattern }
import ./pins
import ./state { database, State }

pub type Order = pin(pins.Word) | teach(Pattern) | forget(Text)

spec fn Order.is_done_in(self, state: State) -> Bool {
  match self {
    :pin(word) => state.pins.has(word)
    :teach(template) => state.taught.has(template)
    :forget(template) => not state.taught.has(template)
  }
}

pub fn carry_out(_by: Operator, order: Order) {
  // It only succeeds if the order was already done on disk, or in a change that was then saved.
  claim if succeeds {
    (any saved_state.Database<State>.state(_) returned saved { order.is_done_in(saved) })
      or ((any Order.apply(_, changed) returned _ { order.is_done_in(changed) })
        and saved_state.Database.change returned _)
  }

  // A request that's sent again saves nothing, so it succeeds even if nothing can be saved.
  if not order.would_change(database.state()) { return }

  _room = memory.room_for_operator(order.size())
  database.change(rules.no_caller(), (state, tx) => {
    // It's done in the State that gets saved, and not in a copy. Only teaching can be refused.
    claim if succeeds { order.is_done_in(state) } else { order is :teach(_) }

    tx.allow_when_full()  // A flood of reports mustn't lock the operators out.
    order.apply(edit state)
  })
}

// Fails if there's no room for another template.
fn Order.would_change(self, state: State) -> Bool {
  match self {
    :pin(word) => not state.pins.has(word)
    :teach(template) => state.taught.would_add(template)
    :forget(template) => state.taught.has(template)
  }
}

fn Order.apply(self, edit state: State) {
  match self {
    :pin(word) => state.pin(word)
    :teach(template) => state.teach(template)
    :forget(template) => state.forget(template)
  }
}

fn Order.size(self) -> Size {
  match self {
    :pin(word) => word.size
    :teach(template) => template.size
    :forget(template) => template.size
  }
}
