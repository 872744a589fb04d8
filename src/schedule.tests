import ./harness { Broker, utc, with_last_days }
import ./household { Name }
import ./queries

// ## The last day

test "a greeting for the last day is for each reader's own day 29 or 30" {
  var broker = with_last_days()
  expect broker.ask("jakarta", "POST suhoor:last chat Last one")
    == ["COPY 1 jakarta due 2027-03-08T21:00:00Z", "COPY 1 london due 2027-03-09T04:08:00Z", "OK 1"]
  expect broker.ask("jakarta", "POST sunset:last chat Nearly there")
    == ["COPY 2 jakarta due 2027-03-09T11:10:00Z", "COPY 2 london due 2027-03-09T17:55:00Z", "OK 2"]

  broker.expect_at("03-09 04:08", "london", ["Last one"])
  broker.expect_at("03-09 17:55", "london", ["Nearly there"])
  expect queries.message(broker.state, "london", 1)
    == "MSG 1 1 jakarta 2027-03-08T12:00:00Z - suhoor:last chat Last one\n"
}

test "a greeting for the last day follows the month's length, until it's released" {
  var broker = with_last_days()
  broker.ask("jakarta", "POST sunset:last chat Nearly there")
  broker.ask("jakarta", "START 2027-02-09 30")
  broker.ask("london", "START 2027-02-08 29")
  expect broker.ask("jakarta", "WHEN 1")
    == ["COPY 1 jakarta waiting day:2027-03-10", "COPY 1 london due 2027-03-08T17:53:00Z", "OK 1"]

  broker.expect_at("03-08 17:53", "london", ["Nearly there"])
  broker.ask("london", "START 2027-02-08 30")
  broker.expect_at("03-09 17:55", "london", [])
}

test "a greeting for the last day waits for a start date" {
  var broker = Broker {}
  expect broker.ask("jakarta", "POST sunset:last chat Nearly there")[1]
    == "COPY 1 london waiting start"
}

test "a greeting for the last day is this year's until that date is over everywhere" {
  (now, words) =
    each(("03-10 23:59", "released 2027-03-10T23:59:00Z"), ("03-11 00:00", "waiting next-ramadan"))
  var broker = with_last_days()
  broker.run_until(utc(now))
  expect broker.ask("jakarta", "POST sunset:last chat Late")[1] == "COPY 1 london {words}"
}

// ## Eid

// Returns what Jakarta is told of one reader's copy of its post.
fn Broker.told(edit self, id: Int, reader: Name) -> Text {
  for line in @ask("jakarta", "WHEN {id}") {
    if line.strip_prefix("COPY {id} {reader} ") is some(words) { return words }
  }

  panic("each reader has a copy")
}

// It's the evening of London's day 29, and nobody has given their Eid.
fn with_eid_greetings() -> Broker {
  var broker = with_last_days()
  expect broker.ask("jakarta", "POST eid chat Eid Mubarak")
    == ["COPY 1 jakarta waiting eid", "COPY 1 london waiting eid", "OK 1"]
  expect broker.ask("jakarta", "REPLY 1 now chat Call at nine")
    == ["COPY 2 jakarta waiting eid", "COPY 2 london waiting eid", "OK 2"]
  expect broker.ask("jakarta", "POST sunset:last chat Nearly there")
    == ["COPY 3 jakarta due 2027-03-09T11:10:00Z", "COPY 3 london due 2027-03-09T17:55:00Z", "OK 3"]
  expect broker.ask("london", "NEEDS") == ["NEED eid 2", "OK"]

  broker.run_until(utc("03-08 19:00"))
  broker
}

test "an Eid greeting waits for a start date, an Eid and the last day's row, however late they are" {
  var broker = Broker {}
  expect broker.ask("jakarta", "POST eid chat Eid Mubarak")[1] == "COPY 1 london waiting start"
  broker.run_until(utc("12-01 12:00"))
  for (line, words) in [
    ("START 2027-02-08 30", "waiting eid"),
    ("EID 2027-03-09 07:30 +00:00", "waiting day:2027-03-08"),
    ("DAY 2027-03-09 04:08 04:43 17:55 +00:00", "waiting day:2027-03-08"),
    ("DAY 2027-03-08 04:10 04:45 17:53 +00:00", "released 2027-12-01T12:00:00Z"),
  ] {
    broker.ask("london", line)
    expect broker.told(1, "london") == words
  }
}

test "an Eid greeting comes at the time that was given, or at the last sunset if that's later" {
  (given, due) = each(
    ("17:00-1 +07:00", "03-09 11:10"),
    ("18:10-1 +07:00", "03-09 11:10"),
    ("19:00-1 +07:00", "03-09 12:00"),
    ("11:59+1 -12:00", "03-11 23:59"),
  )
  var broker = with_last_days()
  broker.ask("jakarta", "POST eid chat Eid Mubarak")
  broker.ask("jakarta", "EID 2027-03-10 {given}")
  broker.expect_at(due, "jakarta", ["Eid Mubarak"])
  expect broker.inbox("london") == []
}

test "held greetings follow an Eid that's put off by a day" {
  var broker = with_eid_greetings()
  broker.ask("jakarta", "EID 2027-03-10 17:00-1 +07:00")
  expect broker.told(1, "jakarta") == "due 2027-03-09T11:10:00Z"

  broker.ask("jakarta", "EID 2027-03-11 06:00 +07:00")
  expect broker.ask("jakarta", "NEEDS") == ["NEED day:2027-03-10 3", "OK"]
  broker.ask("jakarta", "DAY 2027-03-10 04:00 04:40 18:09 +07:00")
  for id in [1, 2] {
    expect broker.told(id, "jakarta") == "due 2027-03-10T23:00:00Z"
  }

  expect broker.told(3, "jakarta") == "due 2027-03-10T11:09:00Z"

  broker.expect_at("03-10 11:09", "jakarta", ["Nearly there"])
  broker.expect_at("03-10 23:00", "jakarta", ["Eid Mubarak", "Call at nine"])
}

test "an Eid greeting waits again when the Eid is forgotten" {
  var broker = with_eid_greetings()
  for (line, words) in [
    ("EID 2027-03-10 07:30 +00:00", "due 2027-03-10T07:30:00Z"),
    ("START 2027-02-09 29", "due 2027-03-10T07:30:00Z"),
    ("START 2027-02-10 29", "waiting eid"),
    ("START 2027-02-08 30", "waiting eid"),
    ("EID 2027-03-09 07:30 +00:00", "due 2027-03-09T07:30:00Z"),
    ("EID none", "waiting eid"),
  ] {
    broker.ask("london", line)
    expect broker.told(1, "london") == words
  }

  broker.run_until(utc("06-01 12:00"))
  expect broker.inbox("london") == ["Nearly there"]
}

test "an Eid that's given on the 30th day ends that day's hold on food" {
  var broker = with_last_days()
  broker.run_until(utc("03-09 09:00"))
  expect broker.ask("jakarta", "POST now food Sheer khurma")[1]
    == "COPY 1 london due 2027-03-09T17:55:00Z"
  expect broker.ask("jakarta", "POST eid food Come hungry")[1] == "COPY 2 london waiting eid"

  broker.run_until(utc("03-09 09:30"))
  broker.ask("london", "EID 2027-03-09 07:30 +00:00")
  expect broker.inbox("london") == ["Sheer khurma", "Come hungry"]
  expect broker.ask("jakarta", "POST sunset:30 chat Hello")[1]
    == "COPY 3 london waiting next-ramadan"
}

test "an Eid greeting is next year's from the 60th day after the reader's start date" {
  var broker = with_last_days()
  broker.ask("london", "EID 2027-03-10 07:30 +00:00")
  broker.run_until(utc("04-09 00:00") - 1s)
  expect broker.ask("jakarta", "POST eid chat Belated")
    == ["COPY 1 jakarta waiting eid", "COPY 1 london released 2027-04-08T23:59:59Z", "OK 1"]

  broker.run_until(utc("04-09 00:00"))
  expect broker.ask("jakarta", "POST eid chat Belated")
    == ["COPY 2 jakarta waiting eid", "COPY 2 london waiting next-ramadan", "OK 2"]
  broker.ask("london", "START 2028-01-28 30")
  expect broker.told(2, "london") == "waiting eid"

  broker.run_until(utc("04-10 00:00"))
  expect broker.ask("jakarta", "POST eid chat Belated")[0] == "COPY 3 jakarta waiting next-ramadan"
  expect broker.told(2, "jakarta") == "waiting eid"
}

test "an Eid doesn't release held food once the start date has lapsed" {
  var broker = with_last_days()
  for line in ["POST eid food Come hungry", "POST eid chat Eid Mubarak"] {
    broker.ask("jakarta", line)
  }

  broker.run_until(utc("02-08 00:00") + 24h * 350)
  expect broker.ask("london", "NEEDS") == ["NEED eid 2", "OK"]
  broker.ask("london", "EID 2027-03-10 07:30 +00:00")
  expect broker.inbox("london") == ["Eid Mubarak"]
  expect broker.ask("london", "NEEDS") == ["NEED start 1", "OK"]
}
