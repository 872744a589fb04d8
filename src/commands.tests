import time
import ./harness { Broker }

test "moving the start date renumbers the days, and leaves each date's times alone" {
  var broker = Broker {}
  broker.ask("london", "DAY 2027-02-09 05:00 05:38 17:05 +00:00")
  broker.ask("london", "START 2027-02-08 30")
  expect broker.ask("london", "TIMETABLE")[..2]
    == ["DAY 1 2027-02-08 missing", "DAY 2 2027-02-09 05:00 05:38 17:05 +00:00"]

  broker.ask("london", "START 2027-02-09 29")
  listing = broker.ask("london", "TIMETABLE")
  expect listing[0] == "DAY 1 2027-02-09 05:00 05:38 17:05 +00:00"
  expect listing[28..] == ["DAY 29 2027-03-09 missing", "OK hold off"]
}

test "a full timetable can still be corrected, and DROP makes room" {
  var broker = Broker {}
  times = "05:00 05:40 17:03 +00:00"
  for day in 0..1_000 {
    broker.ask("london", "DAY {time.Date.from_day_number(day)} {times}")
  }

  expect broker.ask("london", "DAY 2027-02-08 {times}") fails :rows
  expect broker.ask("london", "DAY 1970-01-01 {times}") == ["OK"]
  expect broker.ask("london", "DROP 1970-01-01") == ["OK"]
  expect broker.ask("london", "DAY 2027-02-08 {times}") == ["OK"]
}

test "a household's quota of posts is its own, and comes back after a day" {
  var broker = Broker { family: ["london"] }
  :command(post) = protocol.parse("POST now chat hello") else panic("it's a command")
  for _ in 0..5_000 {
    _ = run(edit broker.state, "london", post, broker.family, broker.now)
  }

  expect broker.ask("london", "POST now chat hello") fails :quota
  broker.ask("jakarta", "POST now chat mine")
  broker.now += 24h
  broker.ask("london", "POST now chat again")
  expect broker.inbox("london")[5_000..] == ["mine", "again"]
}
