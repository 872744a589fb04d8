// A machine whose clock is set back.
import server/scenarios { close, move_clock, power_loss, send_sigterm, set_disk_fault, start, wait }
import ../main {
  first_evening, hello, last_words, london_alone, receive, receive_at, send, set_clock, with_family,
}

with scenarios

test "a clock that's set back doesn't bring a sunset's greeting twice" {
  with_family(first_evening, () => {
    _ = send("jakarta", "POST sunset chat iftar")
    set_clock("02-08 17:04")
    expect last_words(receive("london")) == ["iftar"]

    set_clock("02-08 17:02")
    wait(2m)
    expect receive("london") == ""
  })
}

test "a step back of under a minute is waited out" {
  with_family(london_alone, () => {
    move_clock(50s)
    _ = send("jakarta", "POST now chat One")
    set_clock("03-08 12:00")
    _ = send("jakarta", "POST now chat Two")
    wait(1m)
    _ = send("jakarta", "POST now chat Three")
    expect receive("london").lines() == [
      "MSG 1 1 jakarta 2027-03-08T12:00:50Z - now chat One",
      "MSG 2 2 jakarta 2027-03-08T12:00:50Z - now chat Two",
      "MSG 3 3 jakarta 2027-03-08T12:01:00Z - now chat Three",
    ]
  })
}

test "food that a fast clock held comes once the clock is put right, and only once" {
  is_stopped = each(false, true)
  with_family(london_alone, () => {
    close("london")
    set_clock("03-09 06:00")
    expect send("jakarta", "POST now food Biryani")
      .contains("COPY 1 london due 2027-03-09T17:55:00Z")

    if is_stopped { send_sigterm() }
    set_clock("03-08 23:01")
    if is_stopped { start([]) }

    first = send("reader", hello("london"))
    later = receive("reader", 50s)
    expect "{first}\n{later}".trim_end().lines()
      == ["OK london 0", "MSG 1 1 jakarta 2027-03-09T06:00:00Z - now food Biryani"]

    set_clock("03-09 17:55")
    expect receive("reader") == ""
  })
}

test "food still comes at sunset after the clock was a year fast for five seconds" {
  with_family(london_alone, () => {
    due = "COPY 1 london due 2027-03-08T17:53:00Z"
    expect send("jakarta", "POST now food Biryani").contains(due)

    move_clock(24h * 366)
    wait(5s)
    set_clock("03-08 12:01")
    wait(1m)
    expect send("jakarta", "WHEN 1").contains(due)
    expect receive("london") == ""

    set_clock("03-08 17:52")
    expect last_words(receive_at("london", "03-08 17:53")) == ["Biryani"]
  })
}

test "a clock that's wrong for a moment is noticed too, even if the disk is full for a while" {
  with_family(london_alone, () => {
    move_clock(24h * 366)
    expect send("jakarta", "POST now food Biryani").contains("COPY 1 london waiting start")
    if each(false, true) { set_disk_fault(:full) }
    set_clock("03-08 12:01")
    wait(10s)

    set_disk_fault(:ok)
    wait(10s)
    expect send("jakarta", "WHEN 1").contains("COPY 1 london due 2027-03-08T17:53:00Z")
  })
}

test "whatever fails as a fast clock is put right, held food and its reply come once each" {
  with_family(london_alone, () => {
    set_clock("03-09 06:00")
    _ = send("jakarta", "POST now food Biryani\nREPLY 1 now chat yum")
    simulate(() => {
      set_clock("03-08 23:01")
      wait(3s)
    })

    power_loss()
    start([])
    wait(5s)
    expect last_words(send("again", hello("london"))) == ["Biryani", "yum"]
  })
}
