// The requests that only read.
import ./household { Household, Name }
import ./protocol { Query }
import ./state { State }
import ./wording

// Returns the reply.
pub fn run(state: State, caller: Name, query: Query) -> Text {
  match query {
    :timetable => list_timetable(state.household(caller))
  }
}

// Returns the line for this place in a reader's inbox.
pub fn message(state: State, reader: Name, number: Int) -> Text {
  id = state.inbox_entry(reader, number)
  wording.message(number, id, state.post(id))
}

fn list_timetable(household: Household) -> Text {
  ending = "OK hold {if household.holds_food { "on" } else { "off" }}\n"
  ramadan = household.ramadan else return ending
  var reply = ""
  for index, date in ramadan.dates() {
    row = household.rows.get(date).map(found => found.words()) else "missing"
    reply.add("DAY {index + 1} {date} {row}\n")
  }

  reply + ending
}
