// Carries out requests and words the replies. Nothing here waits.
import ./household { Household, Name }
import ./protocol { Command }
import ./state { State }

pub fn run(edit state: State, caller: Name, command: Command) -> Text {
  match command {
    :start(ramadan) => state.households.put(caller, Household { ramadan })
  }

  "OK\n"
}
