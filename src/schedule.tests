import ./harness { Broker, utc, with_last_days }
import ./queries

// ## The last day

test "a greeting for the last day is for each reader's own day 29 or 30" {
  var broker = with_last_days()
  expect broker.ask("jakarta", "POST suhoor:last chat Last one")
    == ["COPY 1 jakarta due 2027-03-08T21:00:00Z", "COPY 1 london due 2027-03-09T04:08:00Z", "OK 1"]
  expect broker.ask("jakarta", "POST sunset:last chat Nearly there")
    == ["COPY 2 jakarta due 2027-03-09T11:10:00Z", "COPY 2 london due 2027-03-09T17:55:00Z", "OK 2"]

  broker.expect_at("03-09 04:08", "london", ["Last one"])
  broker.expect_at("03-09 17:55", "london", ["Nearly there"])
  expect queries.message(broker.state, "london", 1)
    == "MSG 1 1 jakarta 2027-03-08T12:00:00Z - suhoor:last chat Last one\n"
}

test "a greeting for the last day follows the month's length, until it's released" {
  var broker = with_last_days()
  broker.ask("jakarta", "POST sunset:last chat Nearly there")
  broker.ask("jakarta", "START 2027-02-09 30")
  broker.ask("london", "START 2027-02-08 29")
  expect broker.ask("jakarta", "WHEN 1")
    == ["COPY 1 jakarta waiting day:2027-03-10", "COPY 1 london due 2027-03-08T17:53:00Z", "OK 1"]

  broker.expect_at("03-08 17:53", "london", ["Nearly there"])
  broker.ask("london", "START 2027-02-08 30")
  broker.expect_at("03-09 17:55", "london", [])
}

test "a greeting for the last day waits for a start date" {
  var broker = Broker {}
  expect broker.ask("jakarta", "POST sunset:last chat Nearly there")[1]
    == "COPY 1 london waiting start"
}

test "a greeting for the last day is this year's until that date is over everywhere" {
  (now, words) =
    each(("03-10 23:59", "released 2027-03-10T23:59:00Z"), ("03-11 00:00", "waiting next-ramadan"))
  var broker = with_last_days()
  broker.run_until(utc(now))
  expect broker.ask("jakarta", "POST sunset:last chat Late")[1] == "COPY 1 london {words}"
}
