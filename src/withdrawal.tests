import ./harness { Broker, utc, with_last_days }
import ./delivery
import ./posts { Draft }
import ./queries

// Returns the line of each post that has been released to a reader.
fn Broker.messages(self, reader: Name) -> List<Text> {
  List.filled_by(@state.inbox_size(reader), index => {
    copy queries.message(@state, reader, index + 1).trim_end()
  })
}

const both_due: List<Text> = [
  "COPY 1 jakarta due 2027-03-09T11:10:00Z",
  "COPY 1 london due 2027-03-09T17:55:00Z",
  "OK 1",
]

const both_withdrawn: List<Text> = ["COPY 1 jakarta withdrawn", "COPY 1 london withdrawn", "OK 1"]

test "a withdrawn post reaches nobody, and leaves no gap in an inbox" {
  var broker = with_last_days()
  expect broker.ask("jakarta", "POST sunset:last chat Wrong name") == both_due
  for line in ["WITHDRAW 1", "WHEN 1", "WITHDRAW 1"] {
    expect broker.ask("jakarta", line) == both_withdrawn
  }

  broker.run_until(utc("03-10 00:00"))
  expect broker.ask("jakarta", "POST now chat Salaam").last() == "OK 2"
  for reader in broker.family {
    expect broker.messages(reader) == ["MSG 1 2 jakarta 2027-03-10T00:00:00Z - now chat Salaam"]
  }
}

test "withdrawn food doesn't come when the hold is turned off, or at sunset" {
  var broker = with_last_days()
  expect broker.ask("jakarta", "POST now food Biryani")[1]
    == "COPY 1 london due 2027-03-08T17:53:00Z"
  broker.run_until(utc("03-08 13:00"))
  expect broker.ask("jakarta", "WITHDRAW 1")
    == ["COPY 1 jakarta released 2027-03-08T12:00:00Z", "COPY 1 london withdrawn", "OK 1"]

  broker.ask("london", "HOLD off")
  broker.run_until(utc("03-08 17:53"))
  expect broker.inbox("london") == []
}

test "a waiting copy is withdrawn, and a released one stays" {
  var broker = with_last_days()
  expect broker.ask("jakarta", "POST sunset:30 chat Last one")[0]
    == "COPY 1 jakarta waiting next-ramadan"
  expect broker.ask("jakarta", "NEEDS") == ["NEED next-ramadan 1", "OK"]

  broker.run_until(utc("03-09 18:00"))
  expect broker.ask("jakarta", "WITHDRAW 1")
    == ["COPY 1 jakarta withdrawn", "COPY 1 london released 2027-03-09T17:55:00Z", "OK 1"]
  expect broker.ask("jakarta", "NEEDS") == ["OK"]
  expect broker.messages("london")
    == ["MSG 1 1 jakarta 2027-03-08T12:00:00Z - sunset:30 chat Last one"]
}

test "a reader isn't asked for what only a withdrawn copy needed" {
  var broker = with_last_days()
  for text in ["Eid Mubrak", "Eid Mubarak"] { broker.ask("jakarta", "POST eid chat {text}") }

  expect broker.ask("london", "NEEDS") == ["NEED eid 2", "OK"]
  broker.ask("jakarta", "WITHDRAW 1")
  expect broker.ask("london", "NEEDS") == ["NEED eid 1", "OK"]

  broker.ask("london", "EID 2027-03-09 07:30 +00:00")
  broker.expect_at("03-09 07:30", "london", ["Eid Mubarak"])
  expect broker.messages("london")
    == ["MSG 1 2 jakarta 2027-03-08T12:00:00Z - eid chat Eid Mubarak"]
}

test "the next copy still comes on time after the first is withdrawn" {
  var broker = with_last_days()
  expect broker.ask("jakarta", "POST sunset:29 chat First")[1]
    == "COPY 1 london due 2027-03-08T17:53:00Z"
  expect broker.ask("jakarta", "POST suhoor:30 chat Second")[1]
    == "COPY 2 london due 2027-03-09T04:08:00Z"

  broker.ask("jakarta", "WITHDRAW 1")
  broker.expect_at("03-09 04:08", "london", ["Second"])
  expect broker.messages("london")
    == ["MSG 1 2 jakarta 2027-03-08T12:00:00Z - suhoor:30 chat Second"]
}

test "only its sender can withdraw a post" {
  var broker = with_last_days()
  broker.ask("jakarta", "POST sunset:last chat Nearly there")
  expect broker.ask("london", "WITHDRAW 1") fails :sender
  expect broker.ask("jakarta", "WITHDRAW {each(0, 2)}") fails :sender
  for line in ["WITHDRAW", "WITHDRAW one", "WITHDRAW 1 london"] {
    expect broker.ask("jakarta", line) fails :usage
  }

  expect broker.ask("jakarta", "WHEN 1") == both_due
}

test "a copy whose alarm is late can still be withdrawn" {
  var broker = with_last_days()
  broker.ask("jakarta", "POST sunset:last chat Wrong name")
  broker.now = utc("03-09 17:56")
  expect broker.ask("jakarta", "WITHDRAW 1") == both_withdrawn
  broker.run_until(broker.now)
  expect broker.inbox("jakarta") == [] and broker.inbox("london") == []
}

test "a household that's out of the family for a while doesn't come back to a withdrawn post" {
  var broker = with_last_days()
  broker.ask("jakarta", "POST sunset:last chat Wrong name")
  broker.family = ["jakarta"]
  expect broker.ask("jakarta", "WITHDRAW 1") == ["COPY 1 jakarta withdrawn", "OK 1"]

  broker.family.push("london")
  expect broker.ask("jakarta", "WHEN 1") == both_withdrawn
}

// ## Replies

// Lagos and Jakarta have this post, and London's copy is held until 17:53.
fn with_invitation() -> Broker {
  var broker = with_last_days()
  broker.family.push("lagos")
  broker.ask("jakarta", "POST now food Dinner")
  broker
}

test "a sender's own replies go with a withdrawn copy, for that reader alone" {
  var broker = with_invitation()
  for line in ["REPLY 1 now chat At ours", "POST now food Dates", "REPLY 2 eid chat Thanks"] {
    broker.ask("jakarta", line)
  }

  expect broker.ask("jakarta", "WITHDRAW 1")[1] == "COPY 1 london withdrawn"
  expect broker.ask("jakarta", "WHEN 2")[1] == "COPY 2 london withdrawn"
  expect broker.ask("jakarta", "WHEN 4") == [
    "COPY 4 jakarta waiting eid",
    "COPY 4 london withdrawn",
    "COPY 4 lagos waiting start",
    "OK 4",
  ]
  expect broker.ask("london", "NEEDS") == ["OK"]
  broker.expect_at("03-08 17:53", "london", ["Dates"])
}

test "a batch takes as many whole threads as fit, and at least one" {
  (batch_size, taken) = each((1, 3), (5, 3), (6, 6), (8, 6), (9, 9))
  var broker = with_long_thread(2)
  progress = withdraw(edit broker.state, "lagos", PostId(1), broker.now, batch_size)
  expect (progress is :done(_)) == (taken == 9)
  expect broker.state.withdrawn.size() == taken
}

// What may come between two changes of a long withdrawal.
type Interruption = reply | hold_off | sunset

// Everyone but London holds a food post of Lagos's until sunset, and Lagos's replies behind it.
fn with_long_thread(reply_count: Int) -> Broker {
  family: List<Name> = ["jakarta", "lagos", "london", "toronto"]
  var broker = Broker { now: utc("03-08 12:00"), family }
  for name in ["jakarta", "lagos", "toronto"] {
    for line in ["START 2027-02-08 30", "DAY 2027-03-08 04:10 04:45 17:53 +00:00", "HOLD on"] {
      broker.ask(name, line)
    }
  }

  broker.ask("lagos", "POST now food Dinner")
  draft = Draft { parent: PostId(1), when: :now, topic: :chat, body: "More" }
  for _ in 0..reply_count {
    _ = delivery.publish(edit broker.state, "lagos", draft, family, broker.now)
  }

  broker
}

test "a reader gets all or none of a long thread, whatever comes between two changes" {
  set_time_limit(120s)
  reply_count = each(400, 2_000)
  var broker = with_long_thread(reply_count)
  expect broker.change("lagos", :withdraw(PostId(1))) is :run_again

  var size = reply_count + 1
  holders: List<Name> = ["jakarta", "lagos", "toronto"]
  match each(Interruption.all) {
    :reply => size += {
      broker.ask("london", "REPLY 1 now chat Ameen")
      1
    } catch :withdrawn {
      0
    }
    :hold_off => for name in holders { broker.ask(name, "HOLD off") }
    :sunset => broker.run_until(utc("03-08 17:53"))
  }

  told = broker.ask("lagos", "WITHDRAW 1")
  broker.run_until(utc("03-08 18:00"))
  for name in holders {
    is_withdrawn = told.has("COPY 1 {name} withdrawn")
    expect broker.state.inbox_size(name) == if is_withdrawn { 0 } else { size }
  }
}

test "a copy stays while another household's reply is held behind it, and so do those between" {
  var broker = with_invitation()
  broker.ask("jakarta", "REPLY 1 now chat At ours")
  told = broker.ask("lagos", "REPLY {each(1, 2)} now chat Coming")
  expect told[1] == "COPY 3 london due 2027-03-08T17:53:00Z"

  expect broker.ask("jakarta", "WITHDRAW 1")[1] == "COPY 1 london due 2027-03-08T17:53:00Z"
  expect broker.ask("lagos", "WHEN 3") == told
  broker.expect_at("03-08 17:53", "london", ["Dinner", "At ours", "Coming"])
}

test "once that reply is withdrawn, the copy can be too" {
  var broker = with_invitation()
  broker.ask("lagos", "REPLY 1 eid chat Thanks")
  expect broker.ask("jakarta", "WITHDRAW 1")[1] == "COPY 1 london due 2027-03-08T17:53:00Z"
  expect broker.ask("lagos", "WHEN 2")[1] == "COPY 2 london waiting eid"

  expect broker.ask("lagos", "WITHDRAW 2")[1] == "COPY 2 london withdrawn"
  expect broker.ask("jakarta", "WHEN 1")[1] == "COPY 1 london due 2027-03-08T17:53:00Z"
  expect broker.ask("jakarta", "WITHDRAW 1")[1] == "COPY 1 london withdrawn"
}

test "a reader gets no later reply to a withdrawn copy, and can't answer it" {
  var broker = with_invitation()
  broker.ask("jakarta", "WITHDRAW 1")
  expect broker.ask("london", "REPLY 1 now chat What") fails :parent
  expect broker.ask(each("jakarta", "lagos"), "REPLY 1 now chat Shame") == [
    "COPY 2 jakarta released 2027-03-08T12:00:00Z",
    "COPY 2 lagos released 2027-03-08T12:00:00Z",
    "OK 2",
  ]

  broker.ask("lagos", "REPLY 2 now chat Next week")
  expect broker.ask("london", "NEEDS") == ["OK"]
  broker.expect_at("03-08 17:53", "london", [])
}

test "a post can be answered while its writer's copy is held, even if they've left the family" {
  var broker = with_last_days()
  broker.ask("london", "POST now food Dinner")
  if each(false, true) { broker.family = ["jakarta"] }
  expect broker.ask("jakarta", "REPLY 1 now chat Coming").last() == "OK 2"
}

test "a sender can't answer a post that nobody will get" {
  var broker = with_last_days()
  broker.ask("jakarta", "POST sunset:last chat Wrong name")
  broker.ask("jakarta", "WITHDRAW 1")
  expect broker.ask("jakarta", "REPLY 1 now chat Sorry") fails :withdrawn
  expect broker.ask("jakarta", "WITHDRAW 2") fails :sender
}

test "nor one that only went to a household that has left the family" {
  var broker = with_last_days()
  broker.ask("london", "POST now food Dinner")
  broker.ask("london", "WITHDRAW 1")
  broker.family = ["london"]
  expect broker.ask("london", "REPLY 1 now chat Sorry") fails :withdrawn
}
