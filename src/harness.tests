// A broker with no network or disk, for tests that speak the protocol.
import ./commands
import ./household { Name }
import ./protocol
import ./queries
import ./state { State }

pub data Broker { state: State = State {} }

// Returns the lines of the reply. As in the store, a rejected command changes nothing.
pub fn Broker.ask(edit self, caller: Name, line: Str) -> ignorable List<Text> {
  reply = match protocol.parse(line) {
    :query(query) => queries.run(@state, caller, query)
    :command(command) => {
      var draft = copy @state
      text = commands.run(edit draft, caller, command)
      @state = draft
      text
    }
  }

  reply.lines().map(each_line => copy each_line)
}
