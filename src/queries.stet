// The requests that only read.
import ./forecast
import ./household { Household, Name }
import ./posts { PostId }
import ./protocol { Query }
import ./rejection { Rejection }
import ./state { State }
import ./wording

// Returns the reply.
pub fn run(state: State, caller: Name, query: Query, family: [Name], now: Moment) -> Text
    fails Rejection {
  match query {
    :timetable => list_timetable(state.household(caller))
    :needs => list_needs(state, caller, now)
    :when(id) => {
      if state.posts.get(id)?.sender != caller { fail Rejection.sender }
      list_copies(state, id, family, now)
    }
  }
}

// Returns the line for this place in a reader's inbox.
pub fn message(state: State, reader: Name, number: Int) -> Text {
  // It only shows a post that has been released to this reader.
  claim any shown: PostId {
    state.released.row((reader, shown))?.number == number
      and state.posts.row(shown) is some(post)
      and result == wording.message(number, shown, post)
  }

  id = state.inbox_entry(reader, number)
  wording.message(number, id, state.post(id))
}

// Tells a sender when each copy of their post is due.
pub fn list_copies(state: State, id: PostId, family: [Name], now: Moment) -> Text {
  var reply = ""
  for reader in family {
    status = forecast.status(state, reader, id, now) else continue
    reply.add("COPY {id} {reader} {wording.status_words(status)}\n")
  }

  reply + "OK {id}\n"
}

fn list_needs(state: State, reader: Name, now: Moment) -> Text {
  needs = forecast.needs(state, reader, now)
  lines = needs.map((need, count) => "NEED {wording.need_word(need)} {count}\n")
  lines.join("") + "OK\n"
}

fn list_timetable(household: Household) -> Text {
  ending = "OK hold {if household.holds_food { "on" } else { "off" }}\n"
  ramadan = household.ramadan else return ending
  var reply = ""
  for index, date in ramadan.dates() {
    row = household.rows.get(date).map(found => found.words()) else "missing"
    reply.add("DAY {index + 1} {date} {row}\n")
  }

  if household.eid is some(eid) { reply.add("EID {eid.words()}\n") }
  reply + ending
}
