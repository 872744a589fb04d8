import ./harness { Broker, utc, with_timetables }

test "a greeting reaches each reader at their own moment" {
  var broker = with_timetables()
  for line in ["POST sunset:2 chat second", "POST sunset chat iftar", "POST suhoor chat wake"] {
    broker.ask("london", line)
  }

  broker.expect_at("02-08 17:03", "london", ["iftar"])
  broker.expect_at("02-08 21:00", "jakarta", ["wake"])
  broker.expect_at("02-09 04:58", "london", ["wake"])
  broker.expect_at("02-09 11:15", "jakarta", ["iftar"])
  broker.expect_at("02-09 17:05", "london", ["second"])
  broker.expect_at("02-10 11:14", "jakarta", ["second"])
}

test "a greeting waits for a start date and for its day, and then goes late" {
  var broker = Broker {}
  broker.ask("jakarta", "POST sunset chat iftar")
  broker.ask("london", "START 2027-02-08 30")
  broker.ask("london", "DAY 2027-02-09 04:58 05:38 17:05 +00:00")
  broker.run_until(utc("02-20 00:00"))
  expect broker.inbox("london") == []

  broker.ask("london", "DAY 2027-02-08 05:00 05:40 17:03 +00:00")
  expect broker.inbox("london") == ["iftar"]
}

test "a held greeting follows a corrected row, and a moved start date" {
  (correction, due) = each(
    ("DAY 2027-02-08 05:00 05:40 16:50 +00:00", "02-08 16:50"),
    ("DAY 2027-02-08 05:00 05:40 17:03 -05:00", "02-08 22:03"),
    ("START 2027-02-09 30", "02-09 17:05"),
  )
  var broker = with_timetables()
  broker.ask("jakarta", "POST sunset:1 chat first")
  broker.ask("london", correction)
  broker.expect_at(due, "london", ["first"])
}

test "a released greeting isn't released again when its sunset is moved later" {
  var broker = with_timetables()
  broker.ask("jakarta", "POST sunset:1 chat first")
  broker.expect_at("02-08 17:03", "london", ["first"])
  broker.ask("london", "START 2027-02-09 30")
  broker.expect_at("02-09 17:05", "london", [])
}

test "a greeting for day 30 of 29 waits for a longer month, or for next year's" {
  (start, due) = each(("2027-01-10", "02-08 17:03"), ("2027-12-01", "12-30 16:00"))
  var broker = with_timetables()
  broker.ask("london", "START 2027-01-10 29")
  broker.ask("london", "DAY 2027-12-30 05:40 06:20 16:00 +00:00")
  expect broker.ask("jakarta", "POST sunset:30 chat last")[1]
    == "COPY 1 london waiting next-ramadan"
  broker.ask("jakarta", "REPLY 1 now chat eid")

  broker.ask("london", "START {start} 30")
  broker.expect_at(due, "london", ["last", "eid"])
}

test "a backlog is released in batches, in order" {
  var broker = with_timetables()
  for text in ["a", "b", "c"] { broker.ask("jakarta", "POST sunset chat {text}") }

  broker.now = utc("02-08 17:03")
  settle(edit broker.state, "london", broker.now, batch_size: 2)
  expect broker.inbox("london") == ["a", "b"]
  broker.run_until(broker.now + 1ms)
  expect broker.inbox("london") == ["a", "b", "c"]
}

// ## Food

fn with_london_holding(now: Str) -> Broker {
  var broker = with_timetables()
  broker.now = utc(now)
  broker.ask("london", "HOLD on")
  broker
}

test "only food is held, and only for a reader who asked" {
  var broker = with_london_holding("02-09 09:00")  // Both are fasting.
  broker.ask("jakarta", "POST now food kolak")
  broker.ask("jakarta", "POST now chat salam")
  expect broker.inbox("jakarta") == ["kolak", "salam"]
  expect broker.inbox("london") == ["salam"]
  broker.expect_at("02-09 17:05", "london", ["kolak"])
}

test "a fast includes its dawn and not its sunset, and there's none outside Ramadan" {
  (now, is_held) = each(
    ("02-07 12:00", false),
    ("02-08 05:39", false),
    ("02-08 05:40", true),
    ("02-08 17:02", true),
    ("02-08 17:03", false),
    ("02-09 23:59", false),
    ("02-10 00:00", true),  // This date is missing.
    ("06-01 12:00", false),
  )
  var broker = with_london_holding(now)
  broker.ask("jakarta", "POST now food kolak")
  expect broker.inbox("london").is_empty() == is_held
}

test "food that's sent on a missing day waits for that day, or for the hold to end" {
  var broker = with_london_holding("02-10 12:00")
  broker.ask("jakarta", "POST now food kolak")
  broker.run_until(utc("06-01 12:00"))
  broker.ask("london", "DAY 2027-02-11 04:54 05:34 17:09 +00:00")
  expect broker.inbox("london") == []

  broker.ask("london", each("DAY 2027-02-10 04:56 05:36 17:07 +00:00", "HOLD off"))
  expect broker.inbox("london") == ["kolak"]
}

test "food whose sunset the broker slept through isn't released in the next day's fast" {
  var broker = with_london_holding("02-08 12:00")
  broker.ask("jakarta", "POST {each("now", "sunset", "suhoor")} food kolak")
  broker.now = utc("02-09 12:00")
  broker.expect_at("02-09 17:05", "london", ["kolak"])
}

test "food waits for a sunset after midnight, and for both of two fasts that overlap" {
  (row, due) =
    each(("00:30 01:10 00:04+1 +00:00", "02-09 00:04"), ("00:00 00:10 18:00 -12:00", "02-09 17:05"))
  var broker = with_london_holding("02-08 13:00")
  broker.ask("london", "DAY 2027-02-08 {row}")
  broker.ask("jakarta", "POST now food kolak")
  broker.expect_at(due, "london", ["kolak"])
}

test "late food that runs into a missing day waits for that day" {
  var broker = with_london_holding("02-09 12:00")
  broker.ask("jakarta", "POST now food kolak")
  broker.now = utc("02-10 12:00")
  broker.run_until(utc("06-01 12:00"))
  broker.ask("london", "HOLD on")
  expect broker.inbox("london") == []

  broker.ask("london", "DAY 2027-02-10 04:56 05:36 17:07 +00:00")
  expect broker.inbox("london") == ["kolak"]
}

// This is why README.md tells a household that flies far east to supply the new day first.
test "food is sent until the midnight before a missing day, even if its dawn turns out sooner" {
  var broker = with_london_holding("02-09 22:30")
  broker.ask("jakarta", "POST now food before")
  broker.ask("london", "DAY 2027-02-10 04:01 04:41 18:14 +07:00")  // Dawn was at 21:41 in UTC.
  broker.ask("jakarta", "POST now food after")
  expect broker.inbox("london") == ["before"]
}

// ## A start date that has lapsed

// London's start date is last year's, which lapses as February 3 begins.
fn with_old_start(now: Str) -> Broker {
  var broker = Broker { now: utc(now) }
  for line in ["START 2026-02-18 30", "DAY 2027-02-08 05:00 05:40 17:03 +00:00", "HOLD on"] {
    broker.ask("london", line)
  }

  broker
}

test "food waits from the moment that a start date lapses, until there's one that hasn't" {
  var broker = with_old_start("02-03 00:00")
  broker.now -= 1s
  expect broker.ask("jakarta", "POST now food Samosas")[1]
    == "COPY 1 london released 2027-02-02T23:59:59Z"
  broker.run_until(utc("02-03 00:00"))
  expect broker.ask("jakarta", "POST now food Samosas")[1] == "COPY 2 london waiting start"

  expect broker.ask("london", "START 2026-02-18 30") == ["OK"]
  expect broker.ask("london", "TIMETABLE")[0] == "DAY 1 2026-02-18 missing"
  expect broker.ask("jakarta", "WHEN 2")[1] == "COPY 2 london waiting start"

  broker.run_until(utc("02-03 09:00"))
  expect broker.inbox("london") == ["Samosas"]
  broker.ask("london", "START 2027-02-08 30")
  expect broker.inbox("london") == ["Samosas", "Samosas"]
}

test "food that waits for a new start date goes at once when the hold is turned off" {
  var broker = with_old_start("02-08 12:00")
  broker.ask("jakarta", "POST now food Biryani tonight")
  expect broker.inbox("london") == []

  broker.ask("london", "HOLD off")
  expect broker.inbox("london") == ["Biryani tonight"]
  expect broker.ask("london", "NEEDS") == ["OK"]
}

test "a copy that met a missing day still waits for it after the lapse, and then only food waits" {
  var broker = with_old_start("02-08 12:00")
  broker.now -= 24h * 354  // It's last year's day 2.
  for line in ["POST now food kolak", "POST sunset:2 food dates", "POST sunset:2 chat iftar"] {
    broker.ask("jakarta", line)
  }

  broker.run_until(utc("02-08 12:00"))
  broker.ask("london", "DAY 2026-02-18 04:40 05:20 17:21 +00:00")
  expect broker.ask("london", "NEEDS") == ["NEED day:2026-02-19 3", "OK"]

  broker.ask("london", "DAY 2026-02-19 04:38 05:18 17:23 +00:00")
  expect broker.inbox("london") == ["iftar"]
  expect broker.ask("london", "NEEDS") == ["NEED start 2", "OK"]
}

// ## Replies

test "a thread waits behind its held post, while other talk goes on" {
  var broker = with_london_holding("02-08 12:00")
  for line in [
    "POST now food kolak",
    "REPLY 1 now chat yum",
    "REPLY 2 now chat yes",
    "POST now chat salam",
  ] {
    broker.ask("jakarta", line)
  }

  expect broker.inbox("jakarta") == ["kolak", "yum", "yes", "salam"]
  expect broker.inbox("london") == ["salam"]
  broker.expect_at("02-08 17:03", "london", ["kolak", "yum", "yes"])
}

test "a reply waits for its own moment too, whichever is later" {
  var broker = with_timetables()
  for line in [
    "POST suhoor chat wake",
    "REPLY 1 sunset:2 chat later",
    "REPLY 1 sunset:1 chat sooner",
  ] {
    broker.ask("jakarta", line)
  }

  broker.expect_at("02-09 04:58", "london", ["wake", "sooner"])
  broker.expect_at("02-09 17:05", "london", ["later"])
}

test "a food reply doesn't wait for a missing day that was over before its turn came" {
  is_held_from_the_start = each(true, false)
  var broker = with_timetables()
  broker.ask("london", "DAY 2027-03-06 04:10 04:50 17:50 +00:00")
  if is_held_from_the_start { broker.ask("london", "HOLD on") }
  broker.ask("jakarta", "POST sunset:27 chat qadr")
  broker.run_until(utc("02-12 12:00"))  // London never supplies this date.
  broker.ask("jakarta", "REPLY 1 now food kolak")

  broker.run_until(utc("03-01 12:00"))
  broker.ask("london", "HOLD on")
  expect broker.ask("jakarta", "WHEN 2")[1] == "COPY 2 london due 2027-03-06T17:50:00Z"
  broker.expect_at("03-06 17:50", "london", ["qadr", "kolak"])
}

test "a reply doesn't overtake a post whose alarm is late" {
  var broker = with_london_holding("02-08 12:00")
  broker.ask("jakarta", "POST now food kolak")
  broker.now = utc("02-08 17:04")
  broker.ask("jakarta", "REPLY 1 now chat yum")
  broker.run_until(broker.now)
  expect broker.inbox("london") == ["kolak", "yum"]
}

test "nobody answers a post that they can't have seen" {
  var broker = with_timetables()
  broker.ask("jakarta", "POST sunset chat iftar")
  expect broker.ask("london", "REPLY {each(0, 1, 2)} now chat what") fails :parent
}

test "a household that joins later gets no replies to what it never had" {
  var broker = Broker {}
  broker.ask("jakarta", "POST now chat salam")
  broker.family.push("lagos")
  broker.ask("london", "REPLY 1 now chat wa-alaikum")
  broker.ask("london", "POST now chat welcome")
  expect broker.inbox("lagos") == ["welcome"]
  expect broker.state.held.size() == 0
}

// ## A clock that's put right

test "only the waits that began after the corrected time are forgotten" {
  var broker = with_london_holding("02-10 12:00")  // This date is missing.
  broker.ask("jakarta", "POST now food kolak")
  broker.now += 24h * 366
  broker.ask("jakarta", "POST now food dates")
  expect broker.ask("london", "NEEDS") == ["NEED day:2027-02-10 1", "NEED start 1", "OK"]

  // An older broker didn't save the time of its latest change.
  if each(false, true) { broker.state.changed_at = none }
  broker.now = utc("06-01 12:00")
  broker.run_until(broker.now)
  expect broker.inbox("london") == ["dates"]
  expect broker.ask("london", "NEEDS") == ["NEED day:2027-02-10 1", "OK"]
}

test "what a fast clock released stays released, and a greeting goes by the time of its stamp" {
  var broker = with_timetables()
  broker.ask("jakarta", "POST sunset chat early")
  broker.now = utc("02-08 18:00")
  broker.run_until(broker.now)
  broker.ask("jakarta", "POST sunset chat late")

  broker.now = utc("02-08 11:00")
  broker.expect_at("02-09 17:05", "london", ["late"])
  expect broker.inbox("london") == ["early", "late"]
}
