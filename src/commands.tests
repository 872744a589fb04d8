import time
import ./harness { Broker, with_timetables }

test "moving the start date renumbers the days, and leaves each date's times alone" {
  var broker = Broker {}
  broker.ask("london", "DAY 2027-02-09 05:00 05:38 17:05 +00:00")
  broker.ask("london", "START 2027-02-08 30")
  expect broker.ask("london", "TIMETABLE")[..2]
    == ["DAY 1 2027-02-08 missing", "DAY 2 2027-02-09 05:00 05:38 17:05 +00:00"]

  broker.ask("london", "START 2027-02-09 29")
  listing = broker.ask("london", "TIMETABLE")
  expect listing[0] == "DAY 1 2027-02-09 05:00 05:38 17:05 +00:00"
  expect listing[28..] == ["DAY 29 2027-03-09 missing", "OK hold off"]
}

test "a full timetable can still be corrected, and DROP makes room" {
  var broker = Broker {}
  times = "05:00 05:40 17:03 +00:00"
  for day in 0..1_000 {
    broker.ask("london", "DAY {time.Date.from_day_number(day)} {times}")
  }

  expect broker.ask("london", "DAY 2027-02-08 {times}") fails :rows
  expect broker.ask("london", "DAY 1970-01-01 {times}") == ["OK"]
  expect broker.ask("london", "DROP 1970-01-01") == ["OK"]
  expect broker.ask("london", "DAY 2027-02-08 {times}") == ["OK"]
}

test "a household's quota of posts is its own, and comes back after a day" {
  var broker = Broker { family: ["london"] }
  :command(post) = protocol.parse("POST now chat hello") else panic("it's a command")
  for _ in 0..5_000 {
    _ = run(edit broker.state, "london", post, broker.family, broker.now)
  }

  expect broker.ask("london", "POST now chat hello") fails :quota
  broker.ask("jakarta", "POST now chat mine")
  broker.now += 24h
  broker.ask("london", "POST now chat again")
  expect broker.inbox("london")[5_000..] == ["mine", "again"]
}

// Returns all that London is told, refusals included, while a greeting with this text is held.
fn told_to_london(held_text: Str) -> List<Text> {
  var broker = with_timetables(), told = List<Text>()
  for when in ["sunset", "sunset:3"] { broker.ask("jakarta", "POST {when} chat {held_text}") }

  for line in [
    "NEEDS",
    "TIMETABLE",
    "WHEN 1",
    "REPLY 1 now chat what",
    "POST now chat hi",
    "WHEN 3",
    "HOLD on",
  ] {
    told += broker.ask("london", line) catch refusal { ["{refusal}"] }
  }

  for number in 1..=broker.state.inbox_size("london") {
    told.push(queries.message(broker.state, "london", number))
  }

  told
}

test "nothing that a reader is told depends on the text of a post that's still held" {
  expect told_to_london("We're engaged!") == told_to_london("No news")
}
