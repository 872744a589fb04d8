// These tests run the real main on a simulated network, disk and clock.
import server/scenarios { checkpoint, power_loss, send_sigterm, start, write_bytes }

with scenarios

const households = "HOUSEHOLDS=jakarta:jakarta-0123456789abcdef,london:london-0123456789abcdef"

fn with_broker(scenario: fn()) {
  scenarios.run(main, settings: ["--listen", "127.0.0.1:8090", households], scenario)
}

// Sends a line on the named connection, which stays open, and returns what arrives.
fn send(connection: Str, line: Str) -> Text {
  write_bytes(connection, "{line}\n", 5s).bytes().utf8_lossy().trim_end()
}

fn hello(name: Str) -> Text { "HELLO {name}-0123456789abcdef" }

test "a household signs in by its token, and gives its start date" {
  with_broker(() => {
    expect send("london", hello("london")) == "OK london"
    expect send("london", "START 2027-02-08 31") == "ERR length Ramadan has 29 or 30 days"
    expect send("london", "\r\nSTART 2027-02-08 30\r") == "OK"
  })
}

test "a stranger is turned away, and their later lines aren't run" {
  first = each("START 2027-02-08 30", "HELLO", hello("paris"))
  with_broker(() => {
    reply = write_bytes("stranger", "{first}\n{hello("london")}\n", 1s)
    expect reply.bytes() == "ERR denied begin with HELLO and your household's token\n"
    expect reply.is_closed()
  })
}

test "a line that isn't a command, or is too long, closes the connection" {
  (line, answer) = each((copy "EAT", "ERR unknown"), ("x".repeat(8_193), "ERR long"))
  with_broker(() => {
    _ = send("london", hello("london"))
    reply = write_bytes("london", "{line}\n", 1s)
    expect reply.bytes().starts_with(answer) and reply.is_closed()
  })
}

test "a shutdown doesn't wait for an idle reader" {
  with_broker(() => {
    _ = send("london", hello("london"))
    since = checkpoint()
    send_sigterm()
    expect since.exit_codes() == [0]
    expect checkpoint().at - since.at < 1000
  })
}

test "a timetable survives a power failure, and is only its own household's" {
  with_broker(() => {
    _ = send("before", hello("london"))
    expect send("before", "START 2027-02-08 30") == "OK"
    expect send("before", "DAY 2027-02-08 05:00 05:40 17:03 +00:00") == "OK"

    power_loss()
    start([])
    for name in ["london", "jakarta"] { _ = send(name, hello(name)) }
    expect send("london", "TIMETABLE").starts_with("DAY 1 2027-02-08 05:00 05:40 17:03 +00:00\n")
    expect send("jakarta", "TIMETABLE") == "OK"
  })
}
