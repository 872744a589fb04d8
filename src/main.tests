// These tests run the real main on a simulated network, disk and clock.
import json
import sim
import tasks
import server/scenarios {
  checkpoint, close, move_clock, power_loss, send_sigterm, set_disk_fault, start, wait, write_bytes,
}
import ./harness { utc }
import ./household { Name }

with scenarios

// ## Starting the broker

// Starts the broker with this value of HOUSEHOLDS. The scenario gets a checkpoint from before that.
fn with_households(value: Str, scenario: fn(scenarios.Checkpoint)) {
  scenarios.run(main, autostart: false, () => {
    since = checkpoint()
    start(["--listen", "127.0.0.1:8090", "HOUSEHOLDS={value}"])
    scenario(since)
  })
}

fn with_broker(scenario: fn()) { with_households(households(everyone), _ => scenario()) }

const everyone: List<Text> = ["jakarta", "lagos", "london"]

fn token_of(name: Str) -> Text { "{name}-0123456789abcdef" }

fn households(names: [Text]) -> Text { names.map(name => "{name}:{token_of(name)}").join(",") }

// How a scene opens: the time, the lines that households have sent by then, and who is still signed
// in, on a connection that has their name.
data Opening { at: Text, settings: List<(Name, Text)>, online: List<Text> }

const first_evening = Opening {
  at: "02-08 17:00",
  settings: harness.timetables,
  online: ["jakarta", "london"],
}

const last_days = Opening {
  at: "03-08 12:00",
  settings: harness.last_days,
  online: ["jakarta", "london"],
}

// Only London has given any settings.
const london_alone = Opening {
  ..last_days,
  settings: harness.last_days.filter(((name, _)) => name == "london"),
  online: everyone,
}

fn with_family(opening: Opening, scenario: fn()) {
  with_broker(() => {
    move_clock(time_until(opening.at) - 1m)  // The lines below take a moment.
    sign_in(everyone)
    for (name, line) in opening.settings { expect send(name, line) == "OK" }

    for name in everyone {
      if not opening.online.has(name) { close(name) }
    }

    set_clock(opening.at)
    scenario()
  })
}

// ## Talking to it

// Sends a line on the named connection, which stays open, and returns what arrives.
fn send(connection: Str, line: Str) -> Text {
  write_bytes(connection, "{line}\n", 5s).bytes().utf8_lossy().trim_end()
}

// Returns what arrives next, or nothing if the connection is silent for all of `patience`.
fn receive(connection: Str, patience: Duration = 5s) -> Text {
  write_bytes(connection, "", patience).bytes().utf8_lossy().trim_end()
}

// Returns what arrives next, and expects that to be within a second after this time.
fn receive_at(connection: Str, at: Str) -> Text {
  received = receive(connection, 5m)
  expect 0 <= checkpoint().at - utc(at).ms() < 1000
  received
}

// Returns the last word of each message in what a connection was sent.
fn last_words(received: Str) -> List<Text> {
  messages = received.lines().filter(line => line.starts_with("MSG "))
  messages.map(line => copy (line.words().last() else ""))
}

fn hello(name: Str, seen: Str = "0") -> Text { "HELLO {token_of(name)} {seen}" }

// Signs each household in, on a connection that has its name.
fn sign_in(names: [Text]) {
  for name in names { _ = send(name, hello(name)) }
}

// Sends each line on its connection, in under `spread_ms`, and returns what arrives on each. The
// test runs many times, to try them in different orders.
fn send_at_once(requests: [(Str, Str)], spread_ms: Int) -> List<Text> {
  simulate(only: [], () => tasks.map(requests, ((connection, line)) => {
    wait(1ms * Sim.below(spread_ms))
    send(connection, line)
  }))
}

// ## The clock

fn time_until(at: Str) -> Duration { utc(at) - Moment.from_ms(checkpoint().at) }

fn set_clock(to: Str) { move_clock(time_until(to)) }

// ## Scenes

test "a household signs in by its token, and gives its start date" {
  with_broker(() => {
    expect send("london", hello("london")) == "OK london 0"
    expect send("london", "START 2027-02-08 31") == "ERR length Ramadan has 29 or 30 days"
    expect send("london", "\r\nSTART 2027-02-08 30\r") == "OK"
  })
}

test "a stranger is turned away, and their later lines aren't run" {
  first = each("START 2027-02-08 30", "HELLO", hello("paris"))
  with_broker(() => {
    reply = write_bytes("stranger", "{first}\n{hello("london")}\n", 1s)
    expect reply.bytes() == "ERR denied begin with HELLO and your household's token\n"
    expect reply.is_closed()
  })
}

test "a line that isn't a command, or is too long, closes the connection" {
  (line, answer) = each((copy "EAT", "ERR unknown"), ("x".repeat(8_193), "ERR long"))
  with_broker(() => {
    sign_in(["london"])
    reply = write_bytes("london", "{line}\n", 1s)
    expect reply.bytes().starts_with(answer) and reply.is_closed()
  })
}

test "binary junk closes the connection too, so the lines after it aren't run" {
  with_broker(() => {
    sign_in(["london"])
    junk: [u8] = [0xff, 0xfe]
    reply = write_bytes("london", concat([junk, "\nHOLD on\n"]), 1s)
    expect reply.bytes().utf8_lossy() == "ERR unknown that isn't a command\n" and reply.is_closed()
  })
}

test "a shutdown doesn't wait for an idle reader" {
  with_broker(() => {
    sign_in(["london"])
    since = checkpoint()
    send_sigterm()
    expect since.exit_codes() == [0]
    expect checkpoint().at - since.at < 1000
  })
}

test "a timetable survives a power failure, and is only its own household's" {
  with_broker(() => {
    _ = send("before", hello("london"))
    expect send("before", "START 2027-02-08 30") == "OK"
    expect send("before", "DAY 2027-02-08 05:00 05:40 17:03 +00:00") == "OK"

    power_loss()
    start([])
    sign_in(["london", "jakarta"])
    expect send("london", "TIMETABLE").starts_with("DAY 1 2027-02-08 05:00 05:40 17:03 +00:00\n")
    expect send("jakarta", "TIMETABLE") == "OK hold off"
  })
}

test "an ordinary post goes at once to every connection, and only once" {
  with_broker(() => {
    sign_in(["london", "jakarta"])
    _ = send("tablet", hello("jakarta"))
    set_clock("02-08 09:00")

    message = "MSG 1 1 london 2027-02-08T09:00:00Z - now chat Ramadan Mubarak"
    expect send("london", "POST now chat Ramadan Mubarak").ends_with("OK 1\n{message}")
    for name in ["jakarta", "tablet"] {
      expect receive(name) == message
      expect receive(name) == ""
    }
  })
}

test "a reader who reconnects goes on from the last message that they saw" {
  with_broker(() => {
    sign_in(["london", "jakarta"])
    _ = send("london", "POST now chat one")
    expect last_words(receive("jakarta")) == ["one"]
    close("jakarta")
    _ = send("london", "POST now chat two")

    expect last_words(send("jakarta", hello("jakarta", "1"))) == ["two"]
    expect send("tablet", hello("jakarta", "new")) == "OK jakarta 2"
    expect send("confused", hello("jakarta", "3")).starts_with("ERR seen")
  })
}

test "a post that can't be saved is sent to nobody" {
  with_broker(() => {
    sign_in(["london", "jakarta"])
    set_disk_fault(:full)
    expect send("london", "POST now chat lost").starts_with("ERR unsaved")
    expect receive("jakarta") == ""

    set_disk_fault(:ok)
    _ = send("london", "POST now chat kept")
    expect last_words(receive("jakarta")) == ["kept"]
  })
}

test "clients that sign in and post at the same time each get every post once, in one order" {
  with_broker(() => {
    seen = simulate(only: [], () => tasks.map_index(3, i => {
      first = send("client-{i}", "{hello("london")}\nPOST now chat {i}")
      last_words("{first}\n{receive("client-{i}")}")
    }))

    expect seen[0].sorted() == ["0", "1", "2"]
    expect seen.all(words => words == seen[0])
  })
}

test "a silent reader is sent a greeting at their own sunset" {
  with_family(first_evening, () => {
    _ = send("jakarta", "POST sunset chat iftar")

    expect last_words(receive_at("london", "02-08 17:03")) == ["iftar"]
    expect receive("jakarta") == ""
  })
}

test "a sender hears of every household's copy, by the clock and timetables as they are now" {
  with_family(first_evening, () => {
    _ = send("jakarta", "POST sunset chat iftar")
    _ = send("jakarta", "DROP 2027-02-09")
    expect send("jakarta", "WHEN 1").lines() == [
      "COPY 1 jakarta waiting day:2027-02-09",
      "COPY 1 lagos waiting start",
      "COPY 1 london due 2027-02-08T17:03:00Z",
      "OK 1",
    ]
  })
}

// This runs many times, with a crash, a power loss or a disk fault at each write in turn.
test "whatever fails at sunset, a reader gets the post and then its reply, once each" {
  with_family(first_evening, () => {
    _ = send("london", "HOLD on")
    _ = send("jakarta", "POST now food kolak")
    _ = send("jakarta", "REPLY 1 now chat yum")

    simulate(() => {
      set_clock("02-08 17:03")
      wait(3s)
    })

    before = last_words(receive("london"))
    power_loss()
    start([])
    wait(5s)
    after = last_words(send("again", hello("london", "{before.size}")))
    expect before + after == ["kolak", "yum"]
  })
}

test "whatever fails, a post reaches everyone or nobody, and a confirmed one is kept" {
  with_broker(() => {
    _ = send("sender", hello("london"))
    reply = simulate(() => send("sender", "POST now chat salam"))

    // The sender may have been cut off while their post was still being saved.
    inboxes = ["london", "jakarta"].map(name => {
      first = send(name, hello(name))
      last_words("{first}\n{receive(name)}")
    })

    expect inboxes[0] == inboxes[1]
    expect inboxes[0] == ["salam"] or (inboxes[0] == [] and not reply.contains("OK 1"))
  })
}

test "a reader who signs in while a post is being saved gets it once it's on disk" {
  with_broker(() => {
    _ = send("sender", hello("jakarta"))
    set_disk_fault(:slow(700ms))
    _ = write_bytes("sender", "POST now chat salam\n", 100ms)
    close("sender")

    expect send("london", hello("london")) == "OK london 0"
    expect last_words(receive("london")) == ["salam"]
  })
}

test "a clock that's set back doesn't bring a sunset's greeting twice" {
  with_family(first_evening, () => {
    _ = send("jakarta", "POST sunset chat iftar")
    set_clock("02-08 17:04")
    expect last_words(receive("london")) == ["iftar"]

    set_clock("02-08 17:02")
    wait(2m)
    expect receive("london") == ""
  })
}

test "a message says what it answers, and which moment it was addressed to" {
  with_family(first_evening, () => {
    _ = send("jakarta", "POST sunset food iftar\nREPLY 1 suhoor:1 chat wake up")
    set_clock("02-08 17:03")
    expect receive("london").lines() == [
      "MSG 1 1 jakarta 2027-02-08T17:00:00Z - sunset food iftar",
      "MSG 2 2 jakarta 2027-02-08T17:00:00Z re:1 suhoor:1 chat wake up",
    ]
  })
}

test "a post that's released partway through a reader's line doesn't damage that line" {
  with_broker(() => {
    sign_in(["london", "jakarta"])
    _ = write_bytes("london", "POST now chat sal", 1s)
    _ = send("jakarta", "POST now chat first")
    expect last_words(send("london", "am")) == ["first", "salam"]
  })
}

test "a sunset, a reply and the end of a hold all at once still bring each post once, in order" {
  with_family(first_evening, () => {
    _ = send("tablet", hello("london"))
    set_clock("02-08 17:02")
    _ = send("london", "HOLD on")
    _ = send("jakarta", "POST now food kolak")
    wait(time_until("02-08 17:03") - 1ms)

    requests = [("tablet", "HOLD off"), ("jakarta", "REPLY 1 now chat yum")]
    _ = send_at_once(requests, spread_ms: 3)

    expect last_words(receive("london")) == ["kolak", "yum"]
  })
}

test "food and its thread wait for this year's start date, across a restart, and then for sunset" {
  settings: List<(Name, Text)> = [
    ("london", "START 2026-02-18 30"),
    ("london", "DAY 2027-02-08 05:00 05:40 17:03 +00:00"),
    ("london", "HOLD on"),
  ]
  with_family(Opening { at: "02-08 12:00", settings, online: ["jakarta", "london"] }, () => {
    expect send("jakarta", "POST now food Biryani tonight").lines()[..4] == [
      "COPY 1 jakarta released 2027-02-08T12:00:00Z",
      "COPY 1 lagos released 2027-02-08T12:00:00Z",
      "COPY 1 london waiting start",
      "OK 1",
    ]
    expect send("london", "NEEDS") == "NEED start 1\nOK"

    expect send("jakarta", "REPLY 1 now chat With raita").contains("COPY 2 london waiting start")
    _ = send("jakarta", "POST now chat Salaam")
    expect receive("london").starts_with("MSG 1 3 ")
    expect send("jakarta", "POST sunset food Dates first")
      .contains("COPY 4 london waiting next-ramadan")
    needs = "NEED start 2\nNEED next-ramadan 1\nOK"
    expect send("london", "NEEDS") == needs

    send_sigterm()
    start([])
    _ = send("sender", hello("jakarta", "new"))
    expect send("reader", hello("london", "1")) == "OK london 1"
    expect send("reader", "NEEDS") == needs

    set_clock("02-08 12:30")
    expect send("reader", "START 2027-02-08 30") == "OK"
    for id in [1, 2, 4] {
      expect send("sender", "WHEN {id}").contains("COPY {id} london due 2027-02-08T17:03:00Z")
    }

    set_clock("02-08 17:02")
    messages = receive_at("reader", "02-08 17:03").lines()
    expect messages.map(line => copy line.first_bytes(8)) == ["MSG 2 1 ", "MSG 3 2 ", "MSG 4 4 "]
  })
}

// ## Eid

// Jakarta posts these at noon, and the scene goes on that evening.
fn post_eid_greetings() {
  for line in [
    "POST eid chat Eid Mubarak",
    "REPLY 1 now chat Call at nine",
    "POST sunset:last chat Nearly there",
  ] {
    _ = send("jakarta", line)
  }

  set_clock("03-08 19:00")
}

test "an Eid survives a restart, and brings its greetings at its time, and only once" {
  with_family(last_days, () => {
    post_eid_greetings()
    expect send("london", "EID 2027-03-09 07:30 +00:00")
      == "OK\nMSG 1 3 jakarta 2027-03-08T12:00:00Z - sunset:last chat Nearly there"

    send_sigterm()
    start([])
    _ = send("sender", hello("jakarta"))
    expect send("reader", hello("london", "1")) == "OK london 1"
    expect send("reader", "TIMETABLE").lines()[28..]
      == ["DAY 29 2027-03-08 04:10 04:45 17:53 +00:00", "EID 2027-03-09 07:30 +00:00", "OK hold on"]
    for id in [1, 2] {
      expect send("sender", "WHEN {id}").lines() == [
        "COPY {id} jakarta waiting eid",
        "COPY {id} lagos waiting start",
        "COPY {id} london due 2027-03-09T07:30:00Z",
        "OK {id}",
      ]
    }

    set_clock("03-09 07:29")
    expect receive_at("reader", "03-09 07:30").lines() == [
      "MSG 2 1 jakarta 2027-03-08T12:00:00Z - eid chat Eid Mubarak",
      "MSG 3 2 jakarta 2027-03-08T12:00:00Z re:1 now chat Call at nine",
    ]

    expect send("reader", "EID 2027-03-10 07:30 +00:00") == "OK"
    set_clock("03-10 07:30")
    expect receive("reader") == ""
  })
}

test "whatever fails, an Eid is saved with its month's length and what that releases, or not at all" {
  with_family(last_days, () => {
    post_eid_greetings()
    reply = simulate(() => send("london", "EID 2027-03-09 07:30 +00:00"))

    power_loss()
    start([])
    inbox = last_words(send("again", hello("london")))
    ending = send("again", "TIMETABLE").lines()[29..].join("\n")
    if reply.starts_with("OK") or not inbox.is_empty() {
      expect inbox == ["there"] and ending == "EID 2027-03-09 07:30 +00:00\nOK hold on"
    } else {
      expect ending == "DAY 30 2027-03-09 04:08 04:43 17:55 +00:00\nOK hold on"
    }
  })
}

test "an Eid, a start date and a reply all at once bring each post once, in order" {
  with_family(last_days, () => {
    post_eid_greetings()
    for device in ["tablet", "phone"] { _ = send(device, hello("london")) }
    set_clock("03-09 09:00")

    requests = [
      ("tablet", "EID 2027-03-09 07:30 +00:00"),
      ("phone", "START 2027-02-08 29"),
      ("jakarta", "REPLY 2 eid chat Or ten"),
    ]
    _ = send_at_once(requests, spread_ms: 3)

    // The last sunset's greeting goes ahead if the start date is the first to shorten the month.
    expect last_words(receive("london")).join(" ") is "Mubarak nine there ten"
      | "there Mubarak nine ten"
    expect send("london", "TIMETABLE").ends_with("EID 2027-03-09 07:30 +00:00\nOK hold on")
  })
}

const eid_refusal =
  "ERR eid that length disagrees with your Eid, so change your Eid or forget it with EID none first"

test "repeating an old START is refused, and the Eid still comes" {
  with_family(london_alone, () => {
    expect send("london", "EID 2027-03-09 07:30 +00:00") == "OK"
    expect send("jakarta", "POST eid chat Eid Mubarak")
      .contains("COPY 1 london due 2027-03-09T07:30:00Z")

    expect send("london", "START 2027-02-08 30") == eid_refusal
    expect send("london", "TIMETABLE").lines()[28..]
      == ["DAY 29 2027-03-08 04:10 04:45 17:53 +00:00", "EID 2027-03-09 07:30 +00:00", "OK hold on"]
    expect send("london", "START 2027-02-08 29") == "OK"

    set_clock("03-09 07:29")
    expect last_words(receive_at("london", "03-09 07:30")) == ["Mubarak"]

    set_clock("03-09 12:00")
    expect send("jakarta", "POST now food Sweets")
      .contains("COPY 2 london released 2027-03-09T12:00:00Z")
  })
}

test "a month's length can be changed once the Eid is forgotten, and its start date at any time" {
  with_family(london_alone, () => {
    expect send("london", "EID 2027-03-10 07:30 +00:00") == "OK"
    expect send("london", "START 2027-02-08 29") == eid_refusal
    for line in [
      "EID none",
      "START 2027-02-08 29",
      "EID 2027-03-09 07:30 +00:00",
      "START 2027-02-09 30",
    ] {
      expect send("london", line) == "OK"
    }

    expect send("london", "TIMETABLE").lines()[29..] == ["DAY 30 2027-03-10 missing", "OK hold on"]
  })
}

// ## Withdrawing

const london_away = Opening { ..last_days, online: ["jakarta"] }

const all_withdrawn =
  "COPY 1 jakarta withdrawn\nCOPY 1 lagos withdrawn\nCOPY 1 london withdrawn\nOK 1"

test "a withdrawal survives a restart, and the post's id isn't used again" {
  with_family(london_away, () => {
    _ = send("jakarta", "POST sunset:last chat Wrong name")
    expect send("jakarta", "WITHDRAW 1") == all_withdrawn

    power_loss()
    start([])
    expect send("sender", hello("jakarta")) == "OK jakarta 0"
    expect send("reader", hello("london")) == "OK london 0"
    for line in ["WHEN 1", "WITHDRAW 1"] { expect send("sender", line) == all_withdrawn }

    set_clock("03-10 00:00")
    message = "MSG 1 2 jakarta 2027-03-10T00:00:00Z - now chat Salaam"
    expect send("sender", "POST now chat Salaam").ends_with("OK 2\n{message}")
    expect receive("reader") == message
  })
}

test "a released copy stays, though its reader hasn't connected to fetch it" {
  with_family(london_away, () => {
    _ = send("jakarta", "POST sunset:30 chat Last one")
    set_clock("03-09 17:55")
    wait(5m)
    expect send("jakarta", "WITHDRAW 1").lines() == [
      "COPY 1 jakarta withdrawn",
      "COPY 1 lagos withdrawn",
      "COPY 1 london released 2027-03-09T17:55:00Z",
      "OK 1",
    ]
    expect send("reader", hello("london"))
      == "OK london 0\nMSG 1 1 jakarta 2027-03-08T12:00:00Z - sunset:30 chat Last one"
  })
}

test "a refused withdrawal leaves the connection open" {
  with_family(london_away, () => {
    _ = send("jakarta", "POST sunset:last chat Nearly there")
    expect send("jakarta", "WITHDRAW 2").starts_with("ERR sender")
    for line in ["WITHDRAW", "WITHDRAW one", "WITHDRAW 1 london"] {
      expect send("jakarta", line).starts_with("ERR usage")
    }

    expect send("jakarta", "WHEN 1").contains("COPY 1 london due 2027-03-09T17:55:00Z")
  })
}

test "whatever fails, a post and its reply are withdrawn together or not at all, and as was told" {
  with_family(london_away, () => {
    _ = send("jakarta", "POST sunset:last chat Dinner\nREPLY 1 now chat Here")
    reply = simulate(() => send("jakarta", "WITHDRAW 1"))

    power_loss()
    start([])
    set_clock("03-09 18:00")
    wait(5s)
    inboxes = ["london", "jakarta"].map(name => last_words(send("{name}-again", hello(name))))
    is_withdrawn = send("jakarta-again", "WHEN 1") == all_withdrawn
    expect is_withdrawn or not reply.contains("withdrawn")
    expect inboxes.all(inbox => inbox == if is_withdrawn { [] } else { ["Dinner", "Here"] })
  })
}

test "a withdrawal that's only partly saved isn't said to have changed nothing" {
  set_time_limit(120s)
  with_family(london_away, () => {
    _ = send("jakarta", "POST sunset:last chat Dinner")
    for _ in 0..340 { _ = write_bytes("jakarta", "REPLY 1 now chat More\n", 10ms) }

    set_disk_fault(:slow(700ms))
    _ = write_bytes("jakarta", "WITHDRAW 1\n", 100ms)
    set_disk_fault(:full)
    expect receive("jakarta").starts_with("ERR unsure")

    set_disk_fault(:ok)
    expect send("jakarta", "WITHDRAW 1") == all_withdrawn
  })
}

test "nobody hears of a withdrawal that's still being saved, even by sending it again" {
  with_family(london_away, () => {
    _ = send("jakarta", "POST sunset:last chat Wrong name")
    _ = send("tablet", hello("jakarta"))
    set_disk_fault(:slow(700ms))
    _ = write_bytes("jakarta", "WITHDRAW 1\n", 100ms)
    heard = write_bytes("tablet", "WHEN 1\nWITHDRAW 1\n", 100ms).bytes()
    expect not heard.contains("withdrawn")
    expect receive("tablet").ends_with(all_withdrawn)
  })
}

test "a withdrawal, a sunset, a reply and the end of a hold all at once leave the sender told right" {
  with_family(london_away, () => {
    _ = send("jakarta", "POST now food Dinner")
    for (device, name) in [("reader", "london"), ("tablet", "london"), ("lagos", "lagos")] {
      _ = send(device, hello(name))
    }

    set_clock("03-08 17:52")
    wait(time_until("03-08 17:53") - 2ms)

    requests = [
      ("jakarta", "WITHDRAW 1"),
      ("tablet", "HOLD off"),
      ("lagos", "REPLY 1 now chat Coming"),
    ]
    replies = send_at_once(requests, spread_ms: 4)

    is_withdrawn = replies[0].contains("COPY 1 london withdrawn")
    expect replies[2].contains("COPY 2 london") == not is_withdrawn
    expect last_words(receive("reader")) == if is_withdrawn { [] } else { ["Dinner", "Coming"] }
  })
}

const withdrawn_refusal =
  "ERR withdrawn that post's writer has no copy of it, or nobody has, so use POST instead"

test "an answer that its household would never get is refused, and can be posted instead" {
  with_family(london_alone, () => {
    _ = send("london", "POST now food Come to dinner")
    expect send("london", "WITHDRAW 1").lines() == [
      "COPY 1 jakarta released 2027-03-08T12:00:00Z",
      "COPY 1 lagos released 2027-03-08T12:00:00Z",
      "COPY 1 london withdrawn",
      "OK 1",
    ]

    expect last_words(receive("lagos")) == ["dinner"]
    expect send("lagos", "REPLY 1 now chat We are coming") == withdrawn_refusal
    expect send("lagos", "POST now chat We are coming").lines()[3] == "OK 2"
    expect receive("london") == "MSG 1 2 lagos 2027-03-08T12:00:00Z - now chat We are coming"

    expect send("london", "REPLY 1 now chat Sorry, it is off").lines() == [
      "COPY 3 jakarta released 2027-03-08T12:00:00Z",
      "COPY 3 lagos released 2027-03-08T12:00:00Z",
      "OK 3",
    ]
    expect last_words(receive("lagos")) == ["off"]
    expect send("lagos", "REPLY 3 now chat Next time") == withdrawn_refusal
  })
}

test "a reply that would go to nobody is refused, and uses no id" {
  with_family(london_alone, () => {
    _ = send("jakarta", "POST eid chat a")
    expect send("jakarta", "WITHDRAW 1") == all_withdrawn
    expect send("jakarta", "REPLY 1 now chat b") == withdrawn_refusal
    expect send("lagos", "REPLY 1 now chat b").starts_with("ERR parent")
    expect send("jakarta", "WHEN 2").starts_with("ERR sender")
    expect send("jakarta", "POST now chat c").lines()[3] == "OK 2"
  })
}

test "a reader gets all or none of a long thread, whatever arrives while it's being withdrawn" {
  set_time_limit(120s)
  (name, line) =
    each(("london", "REPLY 1 now chat Ameen"), ("jakarta", "HOLD off"), ("other8", "HOLD off"))
  family = everyone + List.filled_by(9, n => "other{n}")
  with_households(households(family), _ => {
    sign_in(family)
    for own in family {
      if own != "london" { expect send(own, "HOLD on") == "OK" }
    }

    _ = send("lagos", "POST now food Dinner")
    for _ in 0..100 { _ = send("lagos", "REPLY 1 now chat More") }

    // The second request arrives while the first change is being saved.
    set_disk_fault(:slow(700ms))
    _ = write_bytes("lagos", "WITHDRAW 1\n", 1ms)
    _ = write_bytes(name, "{line}\n", 1ms)
    wait(5s)
    set_disk_fault(:ok)

    told = receive("lagos")
    expect told.lines().has("OK 1")
    is_answered = receive("london").lines().has("OK 102")
    for own in family {
      if own == "london" { continue }
      _ = send(own, "HOLD off")
      inbox = last_words(send("{own}-again", hello(own)))
      if told.contains("COPY 1 {own} withdrawn") {
        expect inbox == []
      } else {
        expect inbox.size == 101 + Int(is_answered)
      }
    }
  })
}

// ## A clock that's put right

test "food that a fast clock held comes once the clock is put right, and only once" {
  is_stopped = each(false, true)
  with_family(london_alone, () => {
    close("london")
    set_clock("03-09 06:00")
    expect send("jakarta", "POST now food Biryani")
      .contains("COPY 1 london due 2027-03-09T17:55:00Z")

    if is_stopped { send_sigterm() }
    set_clock("03-08 23:01")
    if is_stopped { start([]) }

    first = send("reader", hello("london"))
    later = receive("reader", 50s)
    expect "{first}\n{later}".trim_end().lines()
      == ["OK london 0", "MSG 1 1 jakarta 2027-03-09T06:00:00Z - now food Biryani"]

    set_clock("03-09 17:55")
    expect receive("reader") == ""
  })
}

test "food still comes at sunset after the clock was a year fast for five seconds" {
  with_family(london_alone, () => {
    due = "COPY 1 london due 2027-03-08T17:53:00Z"
    expect send("jakarta", "POST now food Biryani").contains(due)

    move_clock(24h * 366)
    wait(5s)
    set_clock("03-08 12:01")
    wait(1m)
    expect send("jakarta", "WHEN 1").contains(due)
    expect receive("london") == ""

    set_clock("03-08 17:52")
    expect last_words(receive_at("london", "03-08 17:53")) == ["Biryani"]
  })
}

test "a clock that's wrong for a moment is noticed too, even if the disk is full for a while" {
  with_family(london_alone, () => {
    move_clock(24h * 366)
    expect send("jakarta", "POST now food Biryani").contains("COPY 1 london waiting start")
    if each(false, true) { set_disk_fault(:full) }
    set_clock("03-08 12:01")
    wait(10s)

    set_disk_fault(:ok)
    wait(10s)
    expect send("jakarta", "WHEN 1").contains("COPY 1 london due 2027-03-08T17:53:00Z")
  })
}

test "whatever fails as a fast clock is put right, held food and its reply come once each" {
  with_family(london_alone, () => {
    set_clock("03-09 06:00")
    _ = send("jakarta", "POST now food Biryani\nREPLY 1 now chat yum")
    simulate(() => {
      set_clock("03-08 23:01")
      wait(3s)
    })

    power_loss()
    start([])
    wait(5s)
    expect last_words(send("again", hello("london"))) == ["Biryani", "yum"]
  })
}

// ## Tokens

// Expects the broker not to start, and returns what it says.
fn refusal_of(value: Str) -> Text {
  var complaint = ""
  with_households(value, since => {
    expect since.exit_codes() == [2] and since.output() == ""
    complaint = since.log_lines().join("\n")
  })

  complaint
}

test "the broker doesn't start with a token of several words, and says whose it is" {
  complaint = refusal_of(
    each(
      "london:dates and water at sunset,jakarta:change-me-9876543210",
      `{"dates and water at sunset":"london"}`,
      `{"dates and water at sunset":"london","half-a-pair-\ud800":"jakarta"}`,
    )
  )
  expect complaint == "error: HOUSEHOLDS: the token of london has to be one word"
}

test "nor with a token of over 8,000 bytes" {
  complaint = refusal_of("london:{"x".repeat(each(8_001, 9_000, 20_000))}")
  expect complaint == "error: HOUSEHOLDS: the token of london is over 8,000 bytes"
}

test "a refusal shows no part of a token, even one that could be taken for a name" {
  complaint = refusal_of(
    each(
      "london:dates, and water: at sunset",
      `{"london":"dates and water"}`,
      `{"dates and water":"london"`,
    )
  )
  expect complaint.contains("HOUSEHOLDS") and not complaint.contains("water")
}

test "the longest token signs in, and so does one in Arabic" {
  token = each("x".repeat(8_000), copy "تمروماءعندالغروب1234")
  with_households("london:{token}", _ => {
    expect send("london", "HELLO {token} 0") == "OK london 0"
  })
}

// What a token is made of. HELLO splits its line at a gap.
table Piece | written: Str | is_gap: Bool {
  latin     | "dates"      | false
  arabic    | "تمر"        | false
  emoji     | "🌙"         | false
  no_break  | "\u{a0}"     | false
  colon     | ":"          | false
  path      | "/"          | false
  braces    | "\{}"        | false
  escape    | `\u0020`     | false
  quoted    | `","`        | false
  space     | " "          | true
  tab       | "\t"         | true
  line_feed | "\n"         | true
  enter     | "\r"         | true
  form_feed | "\u{c}"      | true
}

type Place = Int where 0 <= it <= 2
type Excess = Int where -2 <= it <= 2

// The token is padded to about the limit if it has an `excess`. It may be London's second.
test "the broker starts just when every household can sign in with its token" (
  pieces: [Piece?; 3],
  excess: Excess?,
  is_json: Bool,
  place: Place,
  owner_is_new: Bool,
) {
  set_time_limit(120s)
  chosen = pieces.filter_map(piece => piece)
  var token = chosen.map(piece => piece.written).join("")
  if excess is some(bytes) { token += "x".repeat(8_000 + bytes - token.size) }

  owner = if owner_is_new { "lagos" } else { "london" }
  var entries: List<(Text, Text)> = [
    ("jakarta", "change-me-9876543210"),
    ("london", "change-me-0123456789"),
  ]
  entries.insert(place, (owner, token))

  // Only JSON can hold a quote or a comma.
  value = if is_json or chosen.has(:quoted) {
    json.pretty(json.encode(Map.of(entries, ((name, secret)) => (secret, name))))
  } else {
    entries.map(((name, secret)) => "{name}:{secret}").join(",")
  }

  if token.is_empty() or chosen.any(piece => piece.is_gap) {
    expect refusal_of(value) == "error: HOUSEHOLDS: the token of {owner} has to be one word"
  } else if token.size > 8_000 {
    expect refusal_of(value) == "error: HOUSEHOLDS: the token of {owner} is over 8,000 bytes"
  } else {
    with_households(
      value,
      _ => for index, (name, secret) in entries {
        expect send("client-{index}", "HELLO {secret} new\r") == "OK {name} 0"
      },
    )
  }
}
