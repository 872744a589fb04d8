// Giving an Eid, and the greetings that wait for it.
import server/scenarios { power_loss, send_sigterm, start }
import ../main {
  hello, last_days, last_words, london_alone, receive, receive_at, send, send_at_once, set_clock,
  with_family,
}

with scenarios

const eid_refusal =
  "ERR eid that length disagrees with your Eid, so change your Eid or forget it with EID none first"

// Jakarta posts these at noon, and the scene goes on that evening.
fn post_eid_greetings() {
  for line in [
    "POST eid chat Eid Mubarak",
    "REPLY 1 now chat Call at nine",
    "POST sunset:last chat Nearly there",
  ] {
    _ = send("jakarta", line)
  }

  set_clock("03-08 19:00")
}

test "an Eid survives a restart, and brings its greetings at its time, and only once" {
  with_family(last_days, () => {
    post_eid_greetings()
    expect send("london", "EID 2027-03-09 07:30 +00:00")
      == "OK\nMSG 1 3 jakarta 2027-03-08T12:00:00Z - sunset:last chat Nearly there"

    send_sigterm()
    start([])
    _ = send("sender", hello("jakarta"))
    expect send("reader", hello("london", "1")) == "OK london 1"
    expect send("reader", "TIMETABLE").lines()[28..]
      == ["DAY 29 2027-03-08 04:10 04:45 17:53 +00:00", "EID 2027-03-09 07:30 +00:00", "OK hold on"]
    for id in [1, 2] {
      expect send("sender", "WHEN {id}").lines() == [
        "COPY {id} jakarta waiting eid",
        "COPY {id} lagos waiting start",
        "COPY {id} london due 2027-03-09T07:30:00Z",
        "OK {id}",
      ]
    }

    set_clock("03-09 07:29")
    expect receive_at("reader", "03-09 07:30").lines() == [
      "MSG 2 1 jakarta 2027-03-08T12:00:00Z - eid chat Eid Mubarak",
      "MSG 3 2 jakarta 2027-03-08T12:00:00Z re:1 now chat Call at nine",
    ]

    expect send("reader", "EID 2027-03-10 07:30 +00:00") == "OK"
    set_clock("03-10 07:30")
    expect receive("reader") == ""
  })
}

test "repeating an old START is refused, and the Eid still comes" {
  with_family(london_alone, () => {
    expect send("london", "EID 2027-03-09 07:30 +00:00") == "OK"
    expect send("jakarta", "POST eid chat Eid Mubarak")
      .contains("COPY 1 london due 2027-03-09T07:30:00Z")

    expect send("london", "START 2027-02-08 30") == eid_refusal
    expect send("london", "TIMETABLE").lines()[28..]
      == ["DAY 29 2027-03-08 04:10 04:45 17:53 +00:00", "EID 2027-03-09 07:30 +00:00", "OK hold on"]
    expect send("london", "START 2027-02-08 29") == "OK"

    set_clock("03-09 07:29")
    expect last_words(receive_at("london", "03-09 07:30")) == ["Mubarak"]

    set_clock("03-09 12:00")
    expect send("jakarta", "POST now food Sweets")
      .contains("COPY 2 london released 2027-03-09T12:00:00Z")
  })
}

test "a month's length can be changed once the Eid is forgotten, and its start date at any time" {
  with_family(london_alone, () => {
    expect send("london", "EID 2027-03-10 07:30 +00:00") == "OK"
    expect send("london", "START 2027-02-08 29") == eid_refusal
    for line in [
      "EID none",
      "START 2027-02-08 29",
      "EID 2027-03-09 07:30 +00:00",
      "START 2027-02-09 30",
    ] {
      expect send("london", line) == "OK"
    }

    expect send("london", "TIMETABLE").lines()[29..] == ["DAY 30 2027-03-10 missing", "OK hold on"]
  })
}

// ## Faults and races

test "whatever fails, an Eid is saved with its month's length and what that releases, or not at all" {
  with_family(last_days, () => {
    post_eid_greetings()
    reply = simulate(() => send("london", "EID 2027-03-09 07:30 +00:00"))

    power_loss()
    start([])
    inbox = last_words(send("again", hello("london")))
    ending = send("again", "TIMETABLE").lines()[29..].join("\n")
    if reply.starts_with("OK") or not inbox.is_empty() {
      expect inbox == ["there"] and ending == "EID 2027-03-09 07:30 +00:00\nOK hold on"
    } else {
      expect ending == "DAY 30 2027-03-09 04:08 04:43 17:55 +00:00\nOK hold on"
    }
  })
}

test "an Eid, a start date and a reply all at once bring each post once, in order" {
  with_family(last_days, () => {
    post_eid_greetings()
    for device in ["tablet", "phone"] { _ = send(device, hello("london")) }
    set_clock("03-09 09:00")

    requests = [
      ("tablet", "EID 2027-03-09 07:30 +00:00"),
      ("phone", "START 2027-02-08 29"),
      ("jakarta", "REPLY 2 eid chat Or ten"),
    ]
    _ = send_at_once(requests, spread_ms: 3)

    // The last sunset's greeting goes ahead if the start date is the first to shorten the month.
    expect last_words(receive("london")).join(" ") is "Mubarak nine there ten"
      | "there Mubarak nine ten"
    expect send("london", "TIMETABLE").ends_with("EID 2027-03-09 07:30 +00:00\nOK hold on")
  })
}
