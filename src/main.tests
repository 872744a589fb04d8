// Runs the real main on a simulated network, disk and clock, for the tests in scenes/.
import sim
import tasks
import server/scenarios { checkpoint, close, move_clock, start, wait, write_bytes }
import ./harness { utc }
import ./household { Name }

with scenarios

// ## Starting the broker

// Starts the broker with this value of HOUSEHOLDS. The scenario gets a checkpoint from before that.
pub fn with_households(value: Str, scenario: fn(scenarios.Checkpoint)) {
  scenarios.run(main, autostart: false, () => {
    since = checkpoint()
    start(["--listen", "127.0.0.1:8090", "HOUSEHOLDS={value}"])
    scenario(since)
  })
}

pub fn with_broker(scenario: fn()) { with_households(households(everyone), _ => scenario()) }

pub const everyone: List<Text> = ["jakarta", "lagos", "london"]

fn token_of(name: Str) -> Text { "{name}-0123456789abcdef" }

pub fn households(names: [Text]) -> Text { names.map(name => "{name}:{token_of(name)}").join(",") }

// How a scene opens: the time, the lines that households have sent by then, and who is still signed
// in, on a connection that has their name.
pub data Opening { at: Text, settings: List<(Name, Text)>, online: List<Text> }

pub const first_evening = Opening {
  at: "02-08 17:00",
  settings: harness.timetables,
  online: ["jakarta", "london"],
}

pub const last_days = Opening {
  at: "03-08 12:00",
  settings: harness.last_days,
  online: ["jakarta", "london"],
}

// Only London has given any settings.
pub const london_alone = Opening {
  ..last_days,
  settings: harness.last_days.filter(((name, _)) => name == "london"),
  online: everyone,
}

pub fn with_family(opening: Opening, scenario: fn()) {
  with_broker(() => {
    move_clock(time_until(opening.at) - 1m)  // The lines below take a moment.
    sign_in(everyone)
    for (name, line) in opening.settings { expect send(name, line) == "OK" }

    for name in everyone {
      if not opening.online.has(name) { close(name) }
    }

    set_clock(opening.at)
    scenario()
  })
}

// ## Talking to it

// Sends a line on the named connection, which stays open, and returns what arrives.
pub fn send(connection: Str, line: Str) -> Text {
  write_bytes(connection, "{line}\n", 5s).bytes().utf8_lossy().trim_end()
}

// Returns what arrives next, or nothing if the connection is silent for all of `patience`.
pub fn receive(connection: Str, patience: Duration = 5s) -> Text {
  write_bytes(connection, "", patience).bytes().utf8_lossy().trim_end()
}

// Returns what arrives next, and expects that to be within a second after this time.
pub fn receive_at(connection: Str, at: Str) -> Text {
  received = receive(connection, 5m)
  expect 0 <= checkpoint().at - utc(at).ms() < 1000
  received
}

// Returns the last word of each message in what a connection was sent.
pub fn last_words(received: Str) -> List<Text> {
  messages = received.lines().filter(line => line.starts_with("MSG "))
  messages.map(line => copy (line.words().last() else ""))
}

pub fn hello(name: Str, seen: Str = "0") -> Text { "HELLO {token_of(name)} {seen}" }

// Signs each household in, on a connection that has its name.
pub fn sign_in(names: [Text]) {
  for name in names { _ = send(name, hello(name)) }
}

// Sends each line on its connection, in under `spread_ms`, and returns what arrives on each. The
// test runs many times, to try them in different orders.
pub fn send_at_once(requests: [(Str, Str)], spread_ms: Int) -> List<Text> {
  simulate(only: [], () => tasks.map(requests, ((connection, line)) => {
    wait(1ms * Sim.below(spread_ms))
    send(connection, line)
  }))
}

// ## The clock

pub fn time_until(at: Str) -> Duration { utc(at) - Moment.from_ms(checkpoint().at) }

pub fn set_clock(to: Str) { move_clock(time_until(to)) }
