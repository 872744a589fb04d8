// Reading a client's lines, and sending each connection its household's inbox.
import tasks
import server/scenarios { checkpoint, close, send_sigterm, set_disk_fault, write_bytes }
import ../main { hello, last_words, receive, send, set_clock, sign_in, with_broker }

with scenarios

// ## Lines

test "a line that isn't a command, or is too long, closes the connection" {
  (line, answer) = each((copy "EAT", "ERR unknown"), ("x".repeat(8_193), "ERR long"))
  with_broker(() => {
    sign_in(["london"])
    reply = write_bytes("london", "{line}\n", 1s)
    expect reply.bytes().starts_with(answer) and reply.is_closed()
  })
}

test "binary junk closes the connection too, so the lines after it aren't run" {
  with_broker(() => {
    sign_in(["london"])
    junk: [u8] = [0xff, 0xfe]
    reply = write_bytes("london", concat([junk, "\nHOLD on\n"]), 1s)
    expect reply.bytes().utf8_lossy() == "ERR unknown that isn't a command\n" and reply.is_closed()
  })
}

test "a post that's released partway through a reader's line doesn't damage that line" {
  with_broker(() => {
    sign_in(["london", "jakarta"])
    _ = write_bytes("london", "POST now chat sal", 1s)
    _ = send("jakarta", "POST now chat first")
    expect last_words(send("london", "am")) == ["first", "salam"]
  })
}

test "a shutdown doesn't wait for an idle reader" {
  with_broker(() => {
    sign_in(["london"])
    since = checkpoint()
    send_sigterm()
    expect since.exit_codes() == [0]
    expect checkpoint().at - since.at < 1000
  })
}

// ## Inboxes

test "an ordinary post goes at once to every connection, and only once" {
  with_broker(() => {
    sign_in(["london", "jakarta"])
    _ = send("tablet", hello("jakarta"))
    set_clock("02-08 09:00")

    message = "MSG 1 1 london 2027-02-08T09:00:00Z - now chat Ramadan Mubarak"
    expect send("london", "POST now chat Ramadan Mubarak").ends_with("OK 1\n{message}")
    for name in ["jakarta", "tablet"] {
      expect receive(name) == message
      expect receive(name) == ""
    }
  })
}

test "a reader who reconnects goes on from the last message that they saw" {
  with_broker(() => {
    sign_in(["london", "jakarta"])
    _ = send("london", "POST now chat one")
    expect last_words(receive("jakarta")) == ["one"]
    close("jakarta")
    _ = send("london", "POST now chat two")

    expect last_words(send("jakarta", hello("jakarta", "1"))) == ["two"]
    expect send("tablet", hello("jakarta", "new")) == "OK jakarta 2"
    expect send("confused", hello("jakarta", "3")).starts_with("ERR seen")
  })
}

test "clients that sign in and post at the same time each get every post once, in one order" {
  with_broker(() => {
    seen = simulate(only: [], () => tasks.map_index(3, i => {
      first = send("client-{i}", "{hello("london")}\nPOST now chat {i}")
      last_words("{first}\n{receive("client-{i}")}")
    }))

    expect seen[0].sorted() == ["0", "1", "2"]
    expect seen.all(words => words == seen[0])
  })
}

// ## Saving a post

test "a post that can't be saved is sent to nobody" {
  with_broker(() => {
    sign_in(["london", "jakarta"])
    set_disk_fault(:full)
    expect send("london", "POST now chat lost").starts_with("ERR unsaved")
    expect receive("jakarta") == ""

    set_disk_fault(:ok)
    _ = send("london", "POST now chat kept")
    expect last_words(receive("jakarta")) == ["kept"]
  })
}

test "a reader who signs in while a post is being saved gets it once it's on disk" {
  with_broker(() => {
    _ = send("sender", hello("jakarta"))
    set_disk_fault(:slow(700ms))
    _ = write_bytes("sender", "POST now chat salam\n", 100ms)
    close("sender")

    expect send("london", hello("london")) == "OK london 0"
    expect last_words(receive("london")) == ["salam"]
  })
}

test "whatever fails, a post reaches everyone or nobody, and a confirmed one is kept" {
  with_broker(() => {
    _ = send("sender", hello("london"))
    reply = simulate(() => send("sender", "POST now chat salam"))

    // The sender may have been cut off while their post was still being saved.
    inboxes = ["london", "jakarta"].map(name => {
      first = send(name, hello(name))
      last_words("{first}\n{receive(name)}")
    })

    expect inboxes[0] == inboxes[1]
    expect inboxes[0] == ["salam"] or (inboxes[0] == [] and not reply.contains("OK 1"))
  })
}
