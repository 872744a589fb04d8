// A broker with no network or disk, for tests that speak the protocol.
import time
import server/saved_state
import ./batches { Progress }
import ./commands
import ./delivery
import ./household { Name }
import ./protocol
import ./queries
import ./state { State }

// Reads a time of 2027 in UTC, such as "02-08 17:03".
pub fn utc(text: Str) -> Moment { time.parse("2027-{text}:00Z") else panic("not a time") }

pub data Broker {
  state: State = State {},
  now: Moment = utc("02-08 09:00"),
  family: List<Name> = ["jakarta", "london"],
}

// Jakarta begins a day after London. In UTC its day 1 is 02-08 21:00, 21:40 and 02-09 11:15.
pub const timetables: List<(Name, Text)> = [
  ("london", "START 2027-02-08 30"),
  ("london", "DAY 2027-02-08 05:00 05:40 17:03 +00:00"),
  ("london", "DAY 2027-02-09 04:58 05:38 17:05 +00:00"),
  ("jakarta", "START 2027-02-09 30"),
  ("jakarta", "DAY 2027-02-09 04:00 04:40 18:15 +07:00"),
  ("jakarta", "DAY 2027-02-10 04:01 04:41 18:14 +07:00"),
]

pub fn with_timetables() -> Broker {
  var broker = Broker {}
  for (name, line) in timetables { broker.ask(name, line) }

  broker
}

// Both last fasts are on March 9. That's Jakarta's day 29, and London's day 30.
pub const last_days: List<(Name, Text)> = [
  ("jakarta", "START 2027-02-09 29"),
  ("jakarta", "DAY 2027-03-09 04:00 04:40 18:10 +07:00"),
  ("london", "START 2027-02-08 30"),
  ("london", "DAY 2027-03-08 04:10 04:45 17:53 +00:00"),
  ("london", "DAY 2027-03-09 04:08 04:43 17:55 +00:00"),
  ("london", "HOLD on"),
]

pub fn with_last_days() -> Broker {
  var broker = Broker { now: utc("03-08 12:00") }
  for (name, line) in last_days { broker.ask(name, line) }

  broker
}

// Returns the lines of the reply. As in the store, a rejected command changes nothing.
pub fn Broker.ask(edit self, caller: Name, line: Str) -> ignorable List<Text> {
  reply = match protocol.parse(line) {
    :query(query) => queries.run(@state, caller, query, @family, @now)
    :command(command) => match @change(caller, command) {
      :done(text) => text
      :run_again => return @ask(caller, line)
    }
  }

  reply.lines().map(each_line => copy each_line)
}

// Saves one change of a command.
pub fn Broker.change(edit self, caller: Name, command: protocol.Command) -> Progress<Text> {
  var draft = copy @state
  progress = commands.run(edit draft, caller, command, @family, @now)
  @commit(draft)
  progress
}

// Lets time pass. As main does, it notices a clock that's set back, and rings each alarm at its
// time.
pub fn Broker.run_until(edit self, end: Moment) {
  if @state.clock_may_have_gone_back(@now) { @commit(copy @state) }
  while @state.alarms.all().to_list().min_by(((_, alarm)) => alarm.at) is some((reader, alarm)) {
    if alarm.at > end { break }
    @now = max(@now, alarm.at)
    var draft = copy @state
    delivery.settle(edit draft, reader, @now)
    @commit(draft)
  }

  @now = end
}

fn Broker.commit(edit self, take draft: State) {
  draft.follow_clock(@now)
  var tx = saved_state.fake_tx("", @now)
  saved_state.run_rules(@state, draft, edit tx)
  expect tx.broken_rule is none
  @state = draft
}

// Returns the text of each post that has been released to a reader, in order.
pub fn Broker.inbox(self, reader: Name) -> List<Text> {
  List.filled_by(@state.inbox_size(reader), index => {
    "{@state.post(@state.inbox_entry(reader, index + 1)).draft.body}"
  })
}

// Runs the broker up to a time, and expects the reader to get these posts then and no sooner.
pub fn Broker.expect_at(edit self, at: Str, reader: Name, texts: List<Text>) {
  before = @inbox(reader)
  @run_until(utc(at) - 1ms)
  expect @inbox(reader) == before
  @run_until(utc(at))
  expect @inbox(reader) == before + texts
}
