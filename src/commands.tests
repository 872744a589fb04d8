import time
import ./harness { Broker, with_last_days, with_timetables }

test "moving the start date renumbers the days, and leaves each date's times alone" {
  var broker = Broker {}
  broker.ask("london", "DAY 2027-02-09 05:00 05:38 17:05 +00:00")
  broker.ask("london", "START 2027-02-08 30")
  expect broker.ask("london", "TIMETABLE")[..2]
    == ["DAY 1 2027-02-08 missing", "DAY 2 2027-02-09 05:00 05:38 17:05 +00:00"]

  broker.ask("london", "START 2027-02-09 29")
  listing = broker.ask("london", "TIMETABLE")
  expect listing[0] == "DAY 1 2027-02-09 05:00 05:38 17:05 +00:00"
  expect listing[28..] == ["DAY 29 2027-03-09 missing", "OK hold off"]
}

test "a full timetable can still be corrected, and DROP makes room" {
  var broker = Broker {}
  times = "05:00 05:40 17:03 +00:00"
  for day in 0..1_000 {
    broker.ask("london", "DAY {time.Date.from_day_number(day)} {times}")
  }

  expect broker.ask("london", "DAY 2027-02-08 {times}") fails :rows
  expect broker.ask("london", "DAY 1970-01-01 {times}") == ["OK"]
  expect broker.ask("london", "DROP 1970-01-01") == ["OK"]
  expect broker.ask("london", "DAY 2027-02-08 {times}") == ["OK"]
}

test "a household's quota of posts is its own, and comes back after a day" {
  var broker = Broker { family: ["london"] }
  :command(post) = protocol.parse("POST now chat hello") else panic("it's a command")
  for _ in 0..5_000 {
    _ = run(edit broker.state, "london", post, broker.family, broker.now)
  }

  expect broker.ask("london", "POST now chat hello") fails :quota
  broker.ask("jakarta", "POST now chat mine")
  broker.now += 24h
  broker.ask("london", "POST now chat again")
  expect broker.inbox("london")[5_000..] == ["mine", "again"]
}

test "a withdrawn post still counts toward the quota, and withdrawing it or a refused reply doesn't" {
  var broker = Broker { family: ["london"] }
  :command(post) = protocol.parse("POST eid chat hello") else panic("it's a command")
  for _ in 0..4_999 {
    _ = run(edit broker.state, "london", post, broker.family, broker.now)
  }

  broker.ask("london", "WITHDRAW 4999")
  expect broker.ask("london", "REPLY 4999 now chat sorry") fails :withdrawn
  expect broker.ask("london", "POST eid chat hello").last() == "OK 5000"
  expect broker.ask("london", "WITHDRAW 5000") == ["COPY 5000 london withdrawn", "OK 5000"]
  expect broker.ask("london", "POST eid chat hello") fails :quota
  expect broker.ask("london", "REPLY 5000 now chat sorry") fails :quota
}

// Returns all that London is told, refusals included, while a greeting with this text is held.
fn told_to_london(held_text: Str) -> List<Text> {
  var broker = with_timetables(), told = List<Text>()
  for when in ["sunset", "sunset:3"] { broker.ask("jakarta", "POST {when} chat {held_text}") }

  for line in [
    "NEEDS",
    "TIMETABLE",
    "WHEN 1",
    "WITHDRAW 1",
    "REPLY 1 now chat what",
    "POST now chat hi",
    "WHEN 3",
    "HOLD on",
  ] {
    told += broker.ask("london", line) catch refusal { ["{refusal}"] }
  }

  for number in 1..=broker.state.inbox_size("london") {
    told.push(queries.message(broker.state, "london", number))
  }

  told
}

test "nothing that a reader is told depends on the text of a post that's still held" {
  expect told_to_london("We're engaged!") == told_to_london("No news")
}

// ## Giving an Eid

const day_29 = "DAY 29 2027-03-08 04:10 04:45 17:53 +00:00"
const day_30 = "DAY 30 2027-03-09 04:08 04:43 17:55 +00:00"

// Returns London's listing from its day 29 on.
fn Broker.end_of_timetable(edit self) -> List<Text> { copy @ask("london", "TIMETABLE")[28..] }

test "an Eid sets the month's length, and replaces an earlier one, for its own household alone" {
  var broker = with_last_days()
  jakarta = broker.ask("jakarta", "TIMETABLE")
  expect broker.ask("london", "EID 2027-03-09 07:30 +00:00") == ["OK"]
  expect broker.end_of_timetable() == [day_29, "EID 2027-03-09 07:30 +00:00", "OK hold on"]

  expect broker.ask("london", "EID 2027-03-10 19:00-1 -03:30") == ["OK"]
  expect broker.end_of_timetable()
    == [day_29, day_30, "EID 2027-03-10 19:00-1 -03:30", "OK hold on"]
  expect broker.ask("jakarta", "TIMETABLE") == jakarta
}

test "a refused Eid changes nothing" {
  var broker = with_last_days()
  if each(false, true) { broker.ask("london", "EID 2027-03-10 07:30 +00:00") }
  before = broker.ask("london", "TIMETABLE")
  expect broker.ask("london", "EID 2027-03-08 07:30 +00:00") fails :eid
  expect broker.ask("london", "EID 2027-03-11 07:30 +00:00") fails :eid
  expect broker.ask("london", "EID {each("0000-01-01", "9998-12-31")} 07:30 +00:00") fails :eid
  expect broker.ask("london", "EID 2027-03-09 7:30 +00:00") fails :time
  expect broker.ask("london", "EID 2027-03-09 07:30") fails :usage
  expect broker.ask("london", "TIMETABLE") == before
}

test "giving an Eid takes a start date, and forgetting one doesn't" {
  var broker = Broker {}
  expect broker.ask("london", "EID 2027-03-09 07:30 +00:00") fails :eid
  expect broker.ask("london", "EID none") == ["OK"]
}

test "forgetting an Eid leaves the month's length alone" {
  var broker = with_last_days()
  broker.ask("london", "EID 2027-03-09 07:30 +00:00")
  broker.ask("london", "EID none")
  expect broker.end_of_timetable() == [day_29, "OK hold on"]
}

test "an Eid is kept for as long as it's the day after the last fast" {
  (line, is_kept) = each(
    ("START 2027-02-08 30", true),
    ("START 2027-02-09 29", true),
    ("START 2027-02-09 30", false),
    ("START 2027-02-07 29", false),
    ("START 2028-01-28 30", false),
    ("DAY 2027-03-10 04:06 04:41 17:57 +00:00", true),
    ("DROP 2027-03-09", true),
    ("HOLD off", true),
  )
  var broker = with_last_days()
  broker.ask("london", "EID 2027-03-10 07:30 +00:00")
  broker.ask("london", line)
  expect broker.end_of_timetable().has("EID 2027-03-10 07:30 +00:00") == is_kept
}
