// These tests break each rule in `State.rules` on purpose, which the commands never do.
import ./harness { utc, with_timetables }

// Returns whether the rules allow this edit at this time. London has had post 1, and is waiting for
// post 2, which is due at 17:03, and for post 3, which answers it. Post 4 has been withdrawn.
fn is_allowed(now: Str, make_edit: fn(edit State)) -> Bool {
  var broker = with_timetables()
  for line in ["POST now chat a", "POST sunset chat b", "REPLY 2 now chat c"] {
    broker.ask("jakarta", line)
  }

  for line in ["POST sunset chat d", "WITHDRAW 4"] { broker.ask("jakarta", line) }

  var after = copy broker.state, tx = saved_state.fake_tx("", utc(now))
  make_edit(edit after)
  saved_state.run_rules(broker.state, after, edit tx)
  tx.broken_rule is none
}

fn State.force(edit self, ids: [Int]) {
  for id in ids {
    key: CopyKey = ("london", PostId(id))
    @held.remove(key)
    @released.put(key, Release { number: @inbox_size("london") + 1, at: Moment.epoch() })
  }
}

fn State.mark_withdrawn(edit self, id: Int) {
  @held.remove(("london", PostId(id)))
  @withdrawn.put(("london", PostId(id)), Withdrawal { at: Moment.epoch() })
}

expect is_allowed("02-08 17:03", state => state.force([2, 3]))
expect not is_allowed("02-08 17:02", state => state.force([2]))
expect not is_allowed("02-08 17:03", state => state.force([3]))
expect not is_allowed("02-08 17:03", state => state.force([3, 2]))
expect not is_allowed("02-08 17:03", state => state.force([1]))
expect not is_allowed("02-08 17:03", state => state.held.remove(("london", PostId(2))))
expect not is_allowed("02-08 17:03", state => state.posts.remove(PostId(1)))

expect is_allowed("02-08 17:03", state => state.mark_withdrawn(3))
expect not is_allowed("02-08 17:03", state => state.mark_withdrawn(1))
expect not is_allowed("02-08 17:03", state => state.force([4]))
expect not is_allowed("02-08 17:03", state => state.withdrawn.remove(("london", PostId(4))))

expect not is_allowed("02-08 17:03", state => state.held.put(("london", PostId(4)), Held {
  since: none,
}))
