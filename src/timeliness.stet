// Why a copy is released on time. Only proofs use this.
part of state

spec fn due_time(reader: Household?, post: Post, from: Moment) -> Moment? {
  if Schedule(reader else Household {}).due(post, from) is :at(due) { due } else { none }
}

// Whether a copy is held, and isn't waiting for its reader to supply something.
pub spec fn State.is_timed(self, key: CopyKey) -> Bool {
  @held.row(key) is some(held)
    and @posts.row(key.1) is some(post)
    and due_time(@households.row(key.0), post, held.since) is not none
}

// When a held copy is due, from `from` on, leaving aside any post that it answers.
pub spec fn State.own_time(self, key: CopyKey, from: Moment) -> Moment? {
  if not @is_timed(key) { return none }
  due_time(@households.row(key.0), try @posts.row(key.1), from)
}

// The post that a copy answers, if its reader has yet to get that.
pub spec fn State.blocker(self, key: CopyKey) -> PostId? {
  parent = try (try @posts.row(key.1)).draft.parent
  if @released.row((key.0, parent)) is none { parent } else { none }
}

// ## Alarms

// If time is all that a copy waits for, its reader's alarm rings by then, or else is ringing now.
// The 1 ms is the pause between two batches of a backlog.
pub spec fn State.has_alarm(self, key: CopyKey, now: Moment) -> Bool {
  if @is_timed(key) and @blocker(key) is none {
    @alarms.row(key.0) is some(alarm)
      and (alarm.at <= now + 1ms or (@own_time(key, now) is some(due) and alarm.at <= due))
  }
}

pub spec fn State.has_alarms(self, now: Moment) -> Bool {
  every key: CopyKey { @has_alarm(key, now) }
}

pub proof fn new_state_has_alarms(now: Moment) { claim State {}.has_alarms(now) }

// `State.rules` covers each change, and this covers the time between them.
pub proof fn alarms_stay_set(state: State, now: Moment, later: Moment) {
  require state.has_alarms(now) and now <= later
  claim state.has_alarms(later)

  prove every key: CopyKey { state.has_alarm(key, later) } by {
    prove state.has_alarm(key, now)
    own_time_stands(state, key, now, later)
  }
}

proof fn own_time_stands(state: State, key: CopyKey, from: Moment, later: Moment) {
  claim if state.own_time(key, from) is some(due) {
    due >= from and if from <= later <= due { state.own_time(key, later) == due }
  }

  if state.posts.row(key.1) is some(post) {
    schedule.due_time_stands(
      Schedule(state.households.row(key.0) else Household {}),
      post,
      from,
      later,
    )
  }
}
