// Withdrawing a post, and answering one that has been withdrawn.
import server/scenarios { power_loss, set_disk_fault, start, wait, write_bytes }
import ../main {
  Opening, everyone, hello, households, last_days, last_words, london_alone, receive, send,
  send_at_once, set_clock, sign_in, time_until, with_family, with_households,
}

with scenarios

const london_away = Opening { ..last_days, online: ["jakarta"] }

const all_withdrawn =
  "COPY 1 jakarta withdrawn\nCOPY 1 lagos withdrawn\nCOPY 1 london withdrawn\nOK 1"

const withdrawn_refusal =
  "ERR withdrawn that post's writer has no copy of it, or nobody has, so use POST instead"

test "a withdrawal survives a restart, and the post's id isn't used again" {
  with_family(london_away, () => {
    _ = send("jakarta", "POST sunset:last chat Wrong name")
    expect send("jakarta", "WITHDRAW 1") == all_withdrawn

    power_loss()
    start([])
    expect send("sender", hello("jakarta")) == "OK jakarta 0"
    expect send("reader", hello("london")) == "OK london 0"
    for line in ["WHEN 1", "WITHDRAW 1"] { expect send("sender", line) == all_withdrawn }

    set_clock("03-10 00:00")
    message = "MSG 1 2 jakarta 2027-03-10T00:00:00Z - now chat Salaam"
    expect send("sender", "POST now chat Salaam").ends_with("OK 2\n{message}")
    expect receive("reader") == message
  })
}

test "a released copy stays, though its reader hasn't connected to fetch it" {
  with_family(london_away, () => {
    _ = send("jakarta", "POST sunset:30 chat Last one")
    set_clock("03-09 17:55")
    wait(5m)
    expect send("jakarta", "WITHDRAW 1").lines() == [
      "COPY 1 jakarta withdrawn",
      "COPY 1 lagos withdrawn",
      "COPY 1 london released 2027-03-09T17:55:00Z",
      "OK 1",
    ]
    expect send("reader", hello("london"))
      == "OK london 0\nMSG 1 1 jakarta 2027-03-08T12:00:00Z - sunset:30 chat Last one"
  })
}

test "a refused withdrawal leaves the connection open" {
  with_family(london_away, () => {
    _ = send("jakarta", "POST sunset:last chat Nearly there")
    expect send("jakarta", "WITHDRAW 2").starts_with("ERR sender")
    for line in ["WITHDRAW", "WITHDRAW one", "WITHDRAW 1 london"] {
      expect send("jakarta", line).starts_with("ERR usage")
    }

    expect send("jakarta", "WHEN 1").contains("COPY 1 london due 2027-03-09T17:55:00Z")
  })
}

test "a thread that two households wrote is withdrawn from its newest reply back" {
  with_family(london_alone, () => {
    _ = send("jakarta", "POST now food Dinner")
    _ = send("lagos", "REPLY 1 now chat Yes")
    _ = send("jakarta", "REPLY 2 now chat Great")
    for (name, id) in [("jakarta", 1), ("lagos", 2)] {
      expect send(name, "WITHDRAW {id}").contains("COPY {id} london due 2027-03-08T17:53:00Z")
    }

    for (name, id) in [("jakarta", 3), ("lagos", 2), ("jakarta", 1)] {
      expect send(name, "WITHDRAW {id}").contains("COPY {id} london withdrawn")
    }

    set_clock("03-08 17:52")
    expect receive("london", 2m) == ""
  })
}

// ## Answering a withdrawn post

test "an answer that its household would never get is refused, and can be posted instead" {
  with_family(london_alone, () => {
    _ = send("london", "POST now food Come to dinner")
    expect send("london", "WITHDRAW 1").lines() == [
      "COPY 1 jakarta released 2027-03-08T12:00:00Z",
      "COPY 1 lagos released 2027-03-08T12:00:00Z",
      "COPY 1 london withdrawn",
      "OK 1",
    ]

    expect last_words(receive("lagos")) == ["dinner"]
    expect send("lagos", "REPLY 1 now chat We are coming") == withdrawn_refusal
    expect send("lagos", "POST now chat We are coming").lines()[3] == "OK 2"
    expect receive("london") == "MSG 1 2 lagos 2027-03-08T12:00:00Z - now chat We are coming"

    expect send("london", "REPLY 1 now chat Sorry, it is off").lines() == [
      "COPY 3 jakarta released 2027-03-08T12:00:00Z",
      "COPY 3 lagos released 2027-03-08T12:00:00Z",
      "OK 3",
    ]
    expect last_words(receive("lagos")) == ["off"]
    expect send("lagos", "REPLY 3 now chat Next time") == withdrawn_refusal
  })
}

test "such an answer is refused even once that household has left the family" {
  with_family(london_alone, () => {
    _ = send("london", "POST now food Dinner")
    expect send("london", "WITHDRAW 1").lines() == [
      "COPY 1 jakarta released 2027-03-08T12:00:00Z",
      "COPY 1 lagos released 2027-03-08T12:00:00Z",
      "COPY 1 london withdrawn",
      "OK 1",
    ]

    start(["HOUSEHOLDS={households(["jakarta", "lagos"])}"])
    set_clock("03-08 12:00")
    _ = send("again", hello("lagos"))
    expect send("again", "REPLY 1 now chat Coming") == withdrawn_refusal
    expect send("again", "POST now chat Coming").lines()[..3] == [
      "COPY 2 jakarta released 2027-03-08T12:00:00Z",
      "COPY 2 lagos released 2027-03-08T12:00:00Z",
      "OK 2",
    ]
  })
}

test "a reply that would go to nobody is refused, and uses no id" {
  with_family(london_alone, () => {
    _ = send("jakarta", "POST eid chat a")
    expect send("jakarta", "WITHDRAW 1") == all_withdrawn
    expect send("jakarta", "REPLY 1 now chat b") == withdrawn_refusal
    expect send("lagos", "REPLY 1 now chat b").starts_with("ERR parent")
    expect send("jakarta", "WHEN 2").starts_with("ERR sender")
    expect send("jakarta", "POST now chat c").lines()[3] == "OK 2"
  })
}

// ## Faults and races

test "whatever fails, a post and its reply are withdrawn together or not at all, and as was told" {
  with_family(london_away, () => {
    _ = send("jakarta", "POST sunset:last chat Dinner\nREPLY 1 now chat Here")
    reply = simulate(() => send("jakarta", "WITHDRAW 1"))

    power_loss()
    start([])
    set_clock("03-09 18:00")
    wait(5s)
    inboxes = ["london", "jakarta"].map(name => last_words(send("{name}-again", hello(name))))
    is_withdrawn = send("jakarta-again", "WHEN 1") == all_withdrawn
    expect is_withdrawn or not reply.contains("withdrawn")
    expect inboxes.all(inbox => inbox == if is_withdrawn { [] } else { ["Dinner", "Here"] })
  })
}

test "a withdrawal that's only partly saved isn't said to have changed nothing" {
  set_time_limit(120s)
  with_family(london_away, () => {
    _ = send("jakarta", "POST sunset:last chat Dinner")
    for _ in 0..340 { _ = write_bytes("jakarta", "REPLY 1 now chat More\n", 10ms) }

    set_disk_fault(:slow(700ms))
    _ = write_bytes("jakarta", "WITHDRAW 1\n", 100ms)
    set_disk_fault(:full)
    expect receive("jakarta").starts_with("ERR unsure")

    set_disk_fault(:ok)
    expect send("jakarta", "WITHDRAW 1") == all_withdrawn
  })
}

test "nobody hears of a withdrawal that's still being saved, even by sending it again" {
  with_family(london_away, () => {
    _ = send("jakarta", "POST sunset:last chat Wrong name")
    _ = send("tablet", hello("jakarta"))
    set_disk_fault(:slow(700ms))
    _ = write_bytes("jakarta", "WITHDRAW 1\n", 100ms)
    heard = write_bytes("tablet", "WHEN 1\nWITHDRAW 1\n", 100ms).bytes()
    expect not heard.contains("withdrawn")
    expect receive("tablet").ends_with(all_withdrawn)
  })
}

test "a withdrawal, a sunset, a reply and the end of a hold all at once leave the sender told right" {
  with_family(london_away, () => {
    _ = send("jakarta", "POST now food Dinner")
    for (device, name) in [("reader", "london"), ("tablet", "london"), ("lagos", "lagos")] {
      _ = send(device, hello(name))
    }

    set_clock("03-08 17:52")
    wait(time_until("03-08 17:53") - 2ms)

    requests = [
      ("jakarta", "WITHDRAW 1"),
      ("tablet", "HOLD off"),
      ("lagos", "REPLY 1 now chat Coming"),
    ]
    replies = send_at_once(requests, spread_ms: 4)

    is_withdrawn = replies[0].contains("COPY 1 london withdrawn")
    expect replies[2].contains("COPY 2 london") == not is_withdrawn
    expect last_words(receive("reader")) == if is_withdrawn { [] } else { ["Dinner", "Coming"] }
  })
}

test "a reader gets all or none of a long thread, whatever arrives while it's being withdrawn" {
  set_time_limit(120s)
  (name, line) =
    each(("london", "REPLY 1 now chat Ameen"), ("jakarta", "HOLD off"), ("other8", "HOLD off"))
  family = everyone + List.filled_by(9, n => "other{n}")
  with_households(households(family), _ => {
    sign_in(family)
    for own in family {
      if own != "london" { expect send(own, "HOLD on") == "OK" }
    }

    _ = send("lagos", "POST now food Dinner")
    for _ in 0..100 { _ = send("lagos", "REPLY 1 now chat More") }

    // The second request arrives while the first change is being saved.
    set_disk_fault(:slow(700ms))
    _ = write_bytes("lagos", "WITHDRAW 1\n", 1ms)
    _ = write_bytes(name, "{line}\n", 1ms)
    wait(5s)
    set_disk_fault(:ok)

    told = receive("lagos")
    expect told.lines().has("OK 1")
    is_answered = receive("london").lines().has("OK 102")
    for own in family {
      if own == "london" { continue }
      _ = send(own, "HOLD off")
      inbox = last_words(send("{own}-again", hello(own)))
      if told.contains("COPY 1 {own} withdrawn") {
        expect inbox == []
      } else {
        expect inbox.size == 101 + Int(is_answered)
      }
    }
  })
}
