// The requests that write. Each edits a draft of the State, which is discarded if it's rejected.
import ./delivery
import ./household { Name }
import ./protocol { Command }
import ./queries
import ./rejection { Rejection }
import ./state { State }

// Returns the reply.
pub fn run(edit state: State, caller: Name, command: Command, family: [Name], now: Moment) -> Text
    fails Rejection {
  match command {
    :set(setting) => {
      var household = state.household(caller)
      household.apply(setting)
      state.households.put(caller, household)
      delivery.settle(edit state, caller, now)
      "OK\n"
    }
    :post(draft) => {
      id = delivery.publish(edit state, caller, draft, family, now)
      queries.list_copies(state, id, family, now)
    }
  }
}
