// Handles one connection. A client only ever hears of what's safely on disk.
import error
import net
import server/auth_throttle
import server/config
import server/listener
import server/rules
import ./commands
import ./household { Name }
import ./protocol
import ./queries
import ./rejection { Rejection }
import ./state { database }

const max_line_size = 8_192

pub const options: listener.Options = listener.Options {
  request_read_timeout: 60s,
  shutdown_timeout: 4s,
  files_per_connection: 0,
}

// `names` has the owner of each token, once.
pub data Family { tokens: config.Tokens, names: List<Name> }

pub fn handle_connection(edit connection: listener.Connection, family: Family) {
  connection.mark_idle()
  hello = connection.read_line(max_line_size)
  caller = sign_in(connection.socket, hello, family) catch reason {
    return connection.send(refusal(reason))
  }

  connection.send("OK {caller}\n")
  connection.idle_timeout = forever  // A reader may only listen. TCP keepalive drops a dead one.
  loop {
    connection.mark_idle()  // A shutdown doesn't wait for a connection that is between requests.
    line = connection.read_line(max_line_size)
    if line.trim().is_empty() { continue }

    reply = respond(caller, line) catch e {
      match e {
        // The client may be speaking another protocol, so its later lines mustn't run as commands.
        Rejection(:unknown) => return connection.send(refusal(:unknown))
        Rejection(reason) => refusal(reason)
        error.Error(failure) => report_failed_save(failure)
      }
    }

    connection.send(reply)
  }
}

fn sign_in(socket: net.Conn, line: [u8], family: Family) -> Name fails Rejection {
  token = protocol.parse_hello(line)
  match auth_throttle.verify_token_text(socket, token, family.tokens) {
    :valid(name) => Name.of(name) else panic("main has checked every name")
    :invalid => fail Rejection.denied
    :try_later => fail Rejection.busy
  }
}

fn respond(caller: Name, line: [u8]) -> Text {
  match protocol.parse(line) {
    :query(query) => queries.run(database.state(), caller, query)
    :command(command) =>
      database.change(rules.no_caller(), (state, _) => commands.run(edit state, caller, command))
  }
}

fn refusal(reason: Rejection) -> Text { "ERR {reason.name} {reason.advice}\n" }

fn report_failed_save(failure: error.Error) -> Text {
  Log.line("can't save a change: {failure}")
  refusal(if failure.had_no_effect() { :unsaved } else { :unsure })
}

pub fn send_goodbye(socket: net.Conn, reason: listener.EndReason) {
  match reason {
    :full => _ = Net.write(socket, refusal(:busy))
    :too_long => _ = Net.write(socket, refusal(:long))
    :draining | :idle | :stopped(_) | :closed | :aborted => {}
  }
}
