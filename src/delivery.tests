import ./harness { Broker, utc, with_timetables }

// Runs the broker up to a time, and expects the reader to get these posts then and no sooner.
fn Broker.expect_at(edit self, at: Str, reader: Name, texts: List<Text>) {
  before = @inbox(reader)
  @run_until(utc(at) - 1ms)
  expect @inbox(reader) == before
  @run_until(utc(at))
  expect @inbox(reader) == before + texts
}

test "a greeting reaches each reader at their own moment" {
  var broker = with_timetables()
  for line in ["POST sunset:2 second", "POST sunset iftar", "POST suhoor wake"] {
    broker.ask("london", line)
  }

  broker.expect_at("02-08 17:03", "london", ["iftar"])
  broker.expect_at("02-08 21:00", "jakarta", ["wake"])
  broker.expect_at("02-09 04:58", "london", ["wake"])
  broker.expect_at("02-09 11:15", "jakarta", ["iftar"])
  broker.expect_at("02-09 17:05", "london", ["second"])
  broker.expect_at("02-10 11:14", "jakarta", ["second"])
}

test "a greeting waits for a start date and for its day, and then goes late" {
  var broker = Broker {}
  broker.ask("jakarta", "POST sunset iftar")
  broker.ask("london", "START 2027-02-08 30")
  broker.ask("london", "DAY 2027-02-09 04:58 05:38 17:05 +00:00")
  broker.run_until(utc("02-20 00:00"))
  expect broker.inbox("london") == []

  broker.ask("london", "DAY 2027-02-08 05:00 05:40 17:03 +00:00")
  expect broker.inbox("london") == ["iftar"]
}

test "a held greeting follows a corrected row, and a moved start date" {
  (correction, due) = each(
    ("DAY 2027-02-08 05:00 05:40 16:50 +00:00", "02-08 16:50"),
    ("DAY 2027-02-08 05:00 05:40 17:03 -05:00", "02-08 22:03"),
    ("START 2027-02-09 30", "02-09 17:05"),
  )
  var broker = with_timetables()
  broker.ask("jakarta", "POST sunset:1 first")
  broker.ask("london", correction)
  broker.expect_at(due, "london", ["first"])
}

test "a released greeting isn't released again when its sunset is moved later" {
  var broker = with_timetables()
  broker.ask("jakarta", "POST sunset:1 first")
  broker.expect_at("02-08 17:03", "london", ["first"])
  broker.ask("london", "START 2027-02-09 30")
  broker.expect_at("02-09 17:05", "london", [])
}

test "a backlog is released in batches, in order" {
  var broker = with_timetables()
  for text in ["a", "b", "c"] { broker.ask("jakarta", "POST sunset {text}") }

  broker.now = utc("02-08 17:03")
  settle(edit broker.state, "london", broker.now, batch_size: 2)
  expect broker.inbox("london") == ["a", "b"]
  broker.run_until(broker.now + 1ms)
  expect broker.inbox("london") == ["a", "b", "c"]
}
