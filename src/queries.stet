// The requests that only read.
import ./household { Household, Name }
import ./protocol { Query }
import ./state { State }

// Returns the reply.
pub fn run(state: State, caller: Name, query: Query) -> Text {
  match query {
    :timetable => list_timetable(state.household(caller))
  }
}

fn list_timetable(household: Household) -> Text {
  ramadan = household.ramadan else return "OK\n"
  var reply = ""
  for index, date in ramadan.dates() {
    row = household.rows.get(date).map(found => found.words()) else "missing"
    reply.add("DAY {index + 1} {date} {row}\n")
  }

  reply + "OK\n"
}
