// What the broker does when the machine's clock is set back, as when a fast one is put right.
//
// Two things that it has saved may then be wrong. An alarm may be too late for a copy that's now
// due sooner, and a copy may be waiting for something that it only met at a time that's still to
// come. They're put right in four steps:
//
// 1. Each change saves its time in `State.changed_at`, so `clock_may_have_gone_back` can tell.
// 2. If no request makes a change, `watch_clock` makes an empty one.
// 3. That change ends with `follow_clock`, which rings the alarm of everyone with a held copy.
// 4. Each alarm runs `delivery.settle`, which calls `forget_future_wait` on each of the reader's
//    copies, offers it again and sets the alarm afresh.
//
// Until step 4 reaches it, a copy may have a wait that's to be forgotten. The specs call that
// `has_future_wait`. `has_alarm` says that its alarm is ringing, and `is_settled` that none is left
// afterward. `waits_began_in_turn` lets no other wait be forgotten, and `keeps_to_schedule` and
// `no_change_moves_a_told_time` let a told time move for it.
//
// The store hides a step back of up to a minute, by holding `tx.now` still until it has passed.
part of state

// Data that an older broker saved has no time, so it's judged again once.
pub fn State.clock_may_have_gone_back(self, now: Moment) -> Bool {
  latest = @changed_at else return true
  now < latest
}

pub fn watch_clock() {
  while tasks.sleep(1s) is :woke {
    if not database.state().clock_may_have_gone_back(Clock.now()) { continue }

    // This needs no edit of its own, since the store ends it with `follow_clock`.
    database.change(rules.no_caller(), (_, _) => {}) catch failure {
      Log.line("can't follow the clock: {failure}")
    }
  }
}

// The store ends every change with this.
pub fn State.follow_clock(edit self, now: Moment) {
  claim identical(self, State { ..old self, alarms: @alarms, changed_at: now })
  claim if (old self).clock_may_have_gone_back(now) or (old self).has_alarms(now) {
    @has_alarms(now)
  }

  if @clock_may_have_gone_back(now) {
    keys = @held.all().keys()
    for done, (reader, _) in keys {
      invariant every key in keys[..done] { @alarms.row(key.0) is some(alarm) and alarm.at <= now }

      @ring_by(reader, now)
    }
  }

  @changed_at = now
}

// A wait can only have begun after now if the clock has been set back.
pub fn State.forget_future_wait(edit self, key: CopyKey, now: Moment) {
  if @held.get(key)?.since is some(since) and since > now { @held.put(key, Held { since: none }) }
}

// Whether a copy began to wait by a clock that has since been set back to before that.
pub spec fn State.has_future_wait(self, key: CopyKey, now: Moment) -> Bool {
  @held.row(key) is some(held) and held.since is some(since) and since > now
}
