// after-sunset --listen HOST:PORT [--data DIR]
//
// A family chat broker that delivers posts by each household's own Ramadan timetable. HOUSEHOLDS
// lists the family as name:token pairs. README.md describes the protocol.
import cli
import net
import system
import tasks
import server/jobs
import server/listener
import server/saved_state
import ./credentials
import ./delivery
import ./queries
import ./state { database, watch_clock }
import ./talk
import ./wording

// The data only changes by a request, an alarm or the clock, and a post is only shown from an
// inbox.
claim never uses saved_state.Database.change except [talk.respond, ring_alarms, watch_clock]
claim never uses talk.respond except [talk.handle_connection]
claim never uses wording.message except [queries.message]
claim never uses queries.message except [talk.send_new_messages]

data Options is cli.Cli {
  listen: net.Address,  // where households connect
  data: cli.File?,      // the folder that holds timetables and posts (data by default)
}

fn ring_alarms() {
  jobs.when_due(
    database,
    state => state.alarms.times(it => it.rings),
    (state, tx, reader) => delivery.settle(edit state, reader, tx.now),
  )
}

fn serve(address: net.Address, family: credentials.Family) {
  has_listened = listener.serve(
    address.host,
    address.port,
    talk.options,
    port => Console.line("listening on {address.line_with_port(port)}"),
    connection => talk.handle_connection(edit connection, family),
    talk.send_goodbye,
    background: () => { _ = tasks.all(ring_alarms, watch_clock) },
  )
  if not has_listened { tasks.quit(1) }
}

// The exit code is 2 for a bad setting, 3 if the data is in use, 4 if it's damaged, and 1 for any
// other failure.
fn main() {
  system.private_file_modes()  // so that this machine's other users can't read what it saves
  options = cli.read<Options>("after-sunset")
  family = credentials.read_family()
  data: Path = options.data?.path() else "data"

  // A thread has no limit, and a reader's share of one is withdrawn in one change.
  with saved_state.Store =
      database.open_in(data, saved_state.Options { max_change_bytes: system.no_limit }) {
    database.upkeep().run(() => serve(options.listen, family))
  }
}
