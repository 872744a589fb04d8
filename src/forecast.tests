import ./harness { utc, with_timetables }

test "a sender is told of each copy, and can ask again" {
  var broker = with_timetables()
  broker.family += ["lagos", "toronto"]
  broker.ask("lagos", "START 2027-02-08 29")
  expect broker.ask("london", "POST sunset chat iftar") == [
    "COPY 1 jakarta due 2027-02-09T11:15:00Z",
    "COPY 1 london due 2027-02-08T17:03:00Z",
    "COPY 1 lagos waiting day:2027-02-08",
    "COPY 1 toronto waiting start",
    "OK 1",
  ]

  broker.ask("lagos", "DAY 2027-02-08 05:10 05:52 18:58 +01:00")
  broker.run_until(utc("02-08 17:30"))
  expect broker.ask("london", "WHEN 1")[1..3]
    == ["COPY 1 london released 2027-02-08T17:03:00Z", "COPY 1 lagos due 2027-02-08T17:58:00Z"]
}

test "a reply's time takes in the whole thread above it" {
  var broker = with_timetables()
  broker.ask("london", "POST sunset chat iftar")
  broker.ask("london", "REPLY 1 now chat and")
  expect broker.ask("london", "REPLY 2 now chat more")[0]
    == "COPY 3 jakarta due 2027-02-09T11:15:00Z"

  broker.ask("jakarta", "DROP 2027-02-09")
  expect broker.ask("london", "WHEN 3")[0] == "COPY 3 jakarta waiting day:2027-02-09"
}

test "a sender is warned that a food reply will run into a missing day" {
  var broker = with_timetables()
  broker.ask("london", "HOLD on")
  broker.ask("london", "DAY 2027-02-09 00:50 01:30 00:04+1 +00:00")
  broker.ask("jakarta", "POST sunset:2 chat iftar")
  warning = "COPY 2 london waiting day:2027-02-10"
  expect broker.ask("jakarta", "REPLY 1 now food kolak")[1] == warning

  broker.run_until(utc("06-01 12:00"))
  expect broker.inbox("london") == ["iftar"]
  expect broker.ask("jakarta", "WHEN 2")[1] == warning
}

test "only its sender can ask about a post" {
  var broker = with_timetables()
  broker.ask("london", "POST sunset chat surprise")
  expect broker.ask("jakarta", "WHEN {each(1, 2)}") fails :sender
}

test "a reader is told what their posts are waiting for" {
  var broker = with_timetables()
  broker.ask("jakarta", "START 2027-02-09 29")
  for day in [1, 3, 3, 30] { broker.ask("london", "POST sunset:{day} chat iftar") }

  expect broker.ask("jakarta", "NEEDS") == ["NEED day:2027-02-11 2", "NEED next-ramadan 1", "OK"]
}

test "a reader is told of the day that a reply will need, before its turn comes" {
  var broker = with_timetables()
  broker.ask("london", "HOLD on")
  broker.ask("london", "DAY 2027-02-09 00:50 01:30 00:04+1 +00:00")
  broker.ask("jakarta", "POST sunset:2 chat iftar")
  expect broker.ask("jakarta", "REPLY 1 now food kolak")[1]
    == "COPY 2 london waiting day:2027-02-10"
  expect broker.ask("london", "NEEDS") == ["NEED day:2027-02-10 1", "OK"]
}

test "the replies behind a waiting post are counted as waiting too" {
  var broker = with_timetables()
  for line in ["POST sunset:3 chat iftar", "REPLY 1 now chat and", "REPLY 2 now chat more"] {
    broker.ask("jakarta", line)
  }

  expect broker.ask("london", "NEEDS") == ["NEED day:2027-02-10 3", "OK"]
}
