// Handles one connection. A client only ever hears of what's safely on disk.
import error
import net
import server/auth_throttle
import server/listener
import server/rules
import ./commands
import ./credentials { Family }
import ./household { Name }
import ./memory
import ./protocol { Command }
import ./queries
import ./rejection { Rejection }
import ./state { database }

const max_line_size = 8_192

pub const options: listener.Options = listener.Options {
  request_read_timeout: 60s,
  shutdown_timeout: 4s,
  files_per_connection: 0,
}

// `seen` is how much of the household's inbox this client has been sent. A slow client just falls
// behind, and delays nobody else.
data Session { caller: Name, seen: Int }

pub fn handle_connection(edit connection: listener.Connection, family: Family) {
  // Every request is run as the household that signed in.
  claim before respond(caller, _, _) { last sign_in returned first and caller == first.caller }

  // It's the line that was just read, and is run for the whole family.
  claim before respond(_, request, names) {
    last read_line_or_news returned some(latest) and request == latest and names == family.names
  }

  // The connection goes through its own inbox from where it signed in, with no gap or repeat.
  claim before queries.message(_, reader, number) {
    last sign_in returned first
      and reader == first.caller
      and number == first.seen + queries.message.calls.size + 1
  }

  connection.mark_idle()
  hello = connection.read_line(max_line_size)
  var session = sign_in(connection.socket, hello, family) catch reason {
    return connection.send(refusal(reason))
  }

  connection.send("OK {session.caller} {session.seen}\n")
  connection.idle_timeout = forever  // A reader may only listen. TCP keepalive drops a dead one.
  loop {
    send_new_messages(edit connection, edit session)
    line = read_line_or_news(edit connection, session) else continue
    if line.trim().is_empty() { continue }

    reply = respond(session.caller, line, family.names) catch reason {
      // The client may be speaking another protocol, so its later lines mustn't run as commands.
      if reason is :unknown { return connection.send(refusal(reason)) }
      refusal(reason)
    }

    connection.send(reply)
  }
}

fn sign_in(socket: net.Conn, line: [u8], family: Family) -> Session fails Rejection {
  // It only lets in the owner of the token that was sent, at the place that they asked for.
  claim if succeeds {
    protocol.parse_hello(line) returns said
      and (said.seen is none or said.seen == result.seen)
      and any auth_throttle.verify_token_text(_, token, tokens) returned outcome {
        token == said.token
          and identical(tokens, family.tokens)
          and outcome is :valid(owner)
          and owner == result.caller
      }
  }

  hello = protocol.parse_hello(line)
  caller = match auth_throttle.verify_token_text(socket, hello.token, family.tokens) {
    :valid(name) => Name.of(name) else panic("every name was checked at startup")
    :invalid => fail Rejection.denied
    :try_later => fail Rejection.busy
  }

  inbox_size = database.state().inbox_size(caller)
  seen = hello.seen else inbox_size
  if seen > inbox_size { fail Rejection.seen }  // It would silently miss the next posts.
  Session { caller, seen }
}

fn send_new_messages(edit connection: listener.Connection, edit session: Session) {
  claim before listener.Connection.send(_, bytes) {
    last queries.message returned line and bytes == line.bytes
  }

  claim if succeeds {
    listener.Connection.send.calls.size == queries.message.calls.size
  }

  inbox_size = database.state().inbox_size(session.caller)
  while session.seen < inbox_size {
    session.seen += 1
    connection.send(queries.message(database.state(), session.caller, session.seen))
  }
}

// Returns none if a post may have been released before the client's next line arrived.
fn read_line_or_news(edit connection: listener.Connection, session: Session) -> List<u8>? {
  news = database.watch(state => state.inbox_size(session.caller) > session.seen) catch e {
    Log.line("can't watch an inbox: {e}")
    fail listener.EndReason.aborted
  }

  connection.mark_idle()  // A shutdown doesn't wait for a connection that is between requests.
  connection.read_line_or(max_line_size, news.key, () => news.is_due())
}

fn respond(caller: Name, line: [u8], family: [Name]) -> Text {
  // What's carried out is what the line asked for, as this caller and for this family.
  claim before commands.run(_, name, asked, names, _) {
    protocol.parse(line) returns request
      and request == :command(asked)
      and name == caller
      and names == family
  }

  claim before queries.run(_, name, asked, names, _) {
    protocol.parse(line) returns request
      and request == :query(asked)
      and name == caller
      and names == family
  }

  match protocol.parse(line) {
    :query(query) => queries.run(database.state(), caller, query, family, Clock.now())
    :command(:post(_)) if not memory.has_room_for_posts(database.state(), family) =>
      fail Rejection.full
    :command(command) => save(caller, command, family)
  }
}

// Each command is one change, except that withdrawing many readers' long threads takes several.
fn save(caller: Name, command: Command, family: [Name]) -> Text {
  var is_partly_saved = false
  loop {
    progress = database.change(rules.no_caller(), (state, tx) => {
      commands.run(edit state, caller, command, family, tx.now)
    }) catch error.Error(failure) {
      Log.line("can't save a change: {failure}")
      return refusal(
        if failure.had_no_effect() and not is_partly_saved { :unsaved } else { :unsure }
      )
    }

    match progress {
      :done(reply) => return reply
      :run_again => is_partly_saved = true
    }
  }
}

fn refusal(reason: Rejection) -> Text { "ERR {reason.word} {reason.advice}\n" }

pub fn send_goodbye(socket: net.Conn, reason: listener.EndReason) {
  match reason {
    :full => _ = Net.write(socket, refusal(:busy))
    :too_long => _ = Net.write(socket, refusal(:long))
    :draining | :idle | :stopped(_) | :closed | :aborted => {}
  }
}
