// A broker with no network or disk, for tests that speak the protocol.
import time
import server/saved_state
import ./commands
import ./household { Name }
import ./protocol
import ./queries
import ./state { State }

// Reads a time of 2027 in UTC, such as "02-08 17:03".
pub fn utc(text: Str) -> Moment { time.parse("2027-{text}:00Z") else panic("not a time") }

pub data Broker {
  state: State = State {},
  now: Moment = utc("02-08 09:00"),
  family: List<Name> = ["jakarta", "london"],
}

// Returns the lines of the reply. As in the store, a rejected command changes nothing.
pub fn Broker.ask(edit self, caller: Name, line: Str) -> ignorable List<Text> {
  reply = match protocol.parse(line) {
    :query(query) => queries.run(@state, caller, query)
    :command(command) => {
      var draft = copy @state
      text = commands.run(edit draft, caller, command, @family, @now)
      @commit(draft)
      text
    }
  }

  reply.lines().map(each_line => copy each_line)
}

fn Broker.commit(edit self, take draft: State) {
  var tx = saved_state.fake_tx("", @now)
  saved_state.run_rules(@state, draft, edit tx)
  expect tx.broken_rule is none
  @state = draft
}

// Returns the text of each post that has been released to a reader, in order.
pub fn Broker.inbox(self, reader: Name) -> List<Text> {
  List.filled_by(@state.inbox_size(reader), index => {
    "{@state.post(@state.inbox_entry(reader, index + 1)).draft.body}"
  })
}
