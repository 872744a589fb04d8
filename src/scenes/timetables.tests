// Greetings and food that wait for a moment in their reader's timetable.
import server/scenarios { close, move_clock, power_loss, send_sigterm, start, wait }
import ../household { Name }
import ../main {
  Opening, first_evening, hello, last_words, london_alone, receive, receive_at, send, send_at_once,
  set_clock, sign_in, time_until, with_broker, with_family,
}

with scenarios

test "a timetable survives a power failure, and is only its own household's" {
  with_broker(() => {
    _ = send("before", hello("london"))
    expect send("before", "START 2027-02-08 30") == "OK"
    expect send("before", "DAY 2027-02-08 05:00 05:40 17:03 +00:00") == "OK"

    power_loss()
    start([])
    sign_in(["london", "jakarta"])
    expect send("london", "TIMETABLE").starts_with("DAY 1 2027-02-08 05:00 05:40 17:03 +00:00\n")
    expect send("jakarta", "TIMETABLE") == "OK hold off"
  })
}

// ## Greetings

test "a silent reader is sent a greeting at their own sunset" {
  with_family(first_evening, () => {
    _ = send("jakarta", "POST sunset chat iftar")

    expect last_words(receive_at("london", "02-08 17:03")) == ["iftar"]
    expect receive("jakarta") == ""
  })
}

test "a sender hears of every household's copy, by the clock and timetables as they are now" {
  with_family(first_evening, () => {
    _ = send("jakarta", "POST sunset chat iftar")
    _ = send("jakarta", "DROP 2027-02-09")
    expect send("jakarta", "WHEN 1").lines() == [
      "COPY 1 jakarta waiting day:2027-02-09",
      "COPY 1 lagos waiting start",
      "COPY 1 london due 2027-02-08T17:03:00Z",
      "OK 1",
    ]
  })
}

test "a message says what it answers, and which moment it was addressed to" {
  with_family(first_evening, () => {
    _ = send("jakarta", "POST sunset food iftar\nREPLY 1 suhoor:1 chat wake up")
    set_clock("02-08 17:03")
    expect receive("london").lines() == [
      "MSG 1 1 jakarta 2027-02-08T17:00:00Z - sunset food iftar",
      "MSG 2 2 jakarta 2027-02-08T17:00:00Z re:1 suhoor:1 chat wake up",
    ]
  })
}

test "a greeting whose day is never given comes in the next year that has one" {
  with_family(london_alone, () => {
    expect send("jakarta", "POST sunset:27 chat Qadr")
      .contains("COPY 1 london waiting day:2027-03-06")

    move_clock(24h * 318)  // It's 2028-01-20.
    expect send("london", "START 2028-01-28 30") == "OK"
    expect send("jakarta", "WHEN 1").contains("COPY 1 london waiting day:2028-02-23")
    expect send("london", "DAY 2028-02-23 04:35 05:10 17:30 +00:00") == "OK"
    expect send("jakarta", "WHEN 1").contains("COPY 1 london due 2028-02-23T17:30:00Z")
  })
}

// ## Food

test "food that was released while its reader was offline is sent when they sign in, even in a fast" {
  with_family(london_alone, () => {
    close("london")
    _ = send("jakarta", "POST now food Biryani")
    set_clock("03-08 17:52")
    wait(2m)

    set_clock("03-09 12:00")
    expect send("jakarta", "POST now food Samosas")
      .contains("COPY 2 london due 2027-03-09T17:55:00Z")
    expect send("london", hello("london"))
      == "OK london 0\nMSG 1 1 jakarta 2027-03-08T12:00:00Z - now food Biryani"

    set_clock("03-09 17:54")
    expect receive_at("london", "03-09 17:55")
      == "MSG 2 2 jakarta 2027-03-09T12:00:00Z - now food Samosas"
  })
}

test "food and its thread wait for this year's start date, across a restart, and then for sunset" {
  settings: List<(Name, Text)> = [
    ("london", "START 2026-02-18 30"),
    ("london", "DAY 2027-02-08 05:00 05:40 17:03 +00:00"),
    ("london", "HOLD on"),
  ]
  with_family(Opening { at: "02-08 12:00", settings, online: ["jakarta", "london"] }, () => {
    expect send("jakarta", "POST now food Biryani tonight").lines()[..4] == [
      "COPY 1 jakarta released 2027-02-08T12:00:00Z",
      "COPY 1 lagos released 2027-02-08T12:00:00Z",
      "COPY 1 london waiting start",
      "OK 1",
    ]
    expect send("london", "NEEDS") == "NEED start 1\nOK"

    expect send("jakarta", "REPLY 1 now chat With raita").contains("COPY 2 london waiting start")
    _ = send("jakarta", "POST now chat Salaam")
    expect receive("london").starts_with("MSG 1 3 ")
    expect send("jakarta", "POST sunset food Dates first")
      .contains("COPY 4 london waiting next-ramadan")
    needs = "NEED start 2\nNEED next-ramadan 1\nOK"
    expect send("london", "NEEDS") == needs

    send_sigterm()
    start([])
    _ = send("sender", hello("jakarta", "new"))
    expect send("reader", hello("london", "1")) == "OK london 1"
    expect send("reader", "NEEDS") == needs

    set_clock("02-08 12:30")
    expect send("reader", "START 2027-02-08 30") == "OK"
    for id in [1, 2, 4] {
      expect send("sender", "WHEN {id}").contains("COPY {id} london due 2027-02-08T17:03:00Z")
    }

    set_clock("02-08 17:02")
    messages = receive_at("reader", "02-08 17:03").lines()
    expect messages.map(line => copy line.first_bytes(8)) == ["MSG 2 1 ", "MSG 3 2 ", "MSG 4 4 "]
  })
}

// This runs many times, with a crash, a power loss or a disk fault at each write in turn.
test "whatever fails at sunset, a reader gets the post and then its reply, once each" {
  with_family(first_evening, () => {
    _ = send("london", "HOLD on")
    _ = send("jakarta", "POST now food kolak")
    _ = send("jakarta", "REPLY 1 now chat yum")

    simulate(() => {
      set_clock("02-08 17:03")
      wait(3s)
    })

    before = last_words(receive("london"))
    power_loss()
    start([])
    wait(5s)
    after = last_words(send("again", hello("london", "{before.size}")))
    expect before + after == ["kolak", "yum"]
  })
}

test "a sunset, a reply and the end of a hold all at once still bring each post once, in order" {
  with_family(first_evening, () => {
    _ = send("tablet", hello("london"))
    set_clock("02-08 17:02")
    _ = send("london", "HOLD on")
    _ = send("jakarta", "POST now food kolak")
    wait(time_until("02-08 17:03") - 1ms)

    requests = [("tablet", "HOLD off"), ("jakarta", "REPLY 1 now chat yum")]
    _ = send_at_once(requests, spread_ms: 3)

    expect last_words(receive("london")) == ["kolak", "yum"]
  })
}
