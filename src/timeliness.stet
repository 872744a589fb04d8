// Why a copy is released on time. Only proofs use this.
part of state

spec fn due_time(reader: Household?, post: Post, from: Moment) -> Moment? {
  if Schedule(reader else Household {}).due(post, from) is :at(due) { due } else { none }
}

// Whether a copy is held, and isn't waiting for its reader to supply something.
pub spec fn State.is_timed(self, key: CopyKey) -> Bool {
  @held.row(key) is some(held)
    and @posts.row(key.1) is some(post)
    and if held.since is some(since) { due_time(@households.row(key.0), post, since) is not none }
}

// When a held copy is due, from `from` on, leaving aside any post that it answers.
pub spec fn State.own_time(self, key: CopyKey, from: Moment) -> Moment? {
  if not @is_timed(key) { return none }
  due_time(@households.row(key.0), try @posts.row(key.1), from)
}

// The post that a copy answers, if its reader has yet to get that.
pub spec fn State.blocker(self, key: CopyKey) -> PostId? {
  parent = try (try @posts.row(key.1)).draft.parent
  if @released.row((key.0, parent)) is none { parent } else { none }
}

// ## Alarms

// If time is all that a copy waits for, its reader's alarm rings by then, or else is ringing now,
// as it is for a wait that's to be forgotten. The 1 ms is the pause between two batches of a
// backlog.
pub spec fn State.has_alarm(self, key: CopyKey, now: Moment) -> Bool {
  if @has_future_wait(key, now) {
    return @alarms.row(key.0) is some(alarm) and alarm.at <= now + 1ms
  }

  if @is_timed(key) and @blocker(key) is none {
    @alarms.row(key.0) is some(alarm)
      and (alarm.at <= now + 1ms or (@own_time(key, now) is some(due) and alarm.at <= due))
  }
}

pub spec fn State.has_alarms(self, now: Moment) -> Bool {
  every key: CopyKey { @has_alarm(key, now) }
}

// Whether the alarms were right at the latest change. Nothing is supposed of an older broker's.
pub spec fn State.had_alarms(self) -> Bool {
  if @changed_at is some(latest) { @has_alarms(latest) }
}

// Whether a change leaves the alarms right, if they were right before it in either of two senses.
// `had_alarms` goes by the last change's clock, so it's true all the way from an empty broker, even
// if the clock has gone back since. `has_alarms` goes by this one's, and needs no such history.
spec fn State.keeps_alarms_of(self, earlier: State, now: Moment) -> Bool {
  if earlier.had_alarms() or earlier.has_alarms(now) { @has_alarms(now) }
}

pub proof fn new_state_has_alarms(now: Moment) {
  claim State {}.has_alarms(now) and State {}.had_alarms()
}

// `State.rules` covers each change, and this covers the time between them.
pub proof fn alarms_stay_set(state: State, now: Moment, later: Moment) {
  require state.has_alarms(now) and now <= later
  claim state.has_alarms(later)

  // An alarm that has yet to ring is for a time that still stands.
  prove every key: CopyKey { state.has_alarm(key, later) }
}

// So a change begins with the alarms right, or else `follow_clock` ends it by ringing them.
proof fn alarms_reach_the_next_change(state: State, now: Moment) {
  claim if state.had_alarms() { state.has_alarms(now) or state.clock_may_have_gone_back(now) }

  if state.changed_at is some(latest) and latest <= now and state.had_alarms() {
    alarms_stay_set(state, latest, now)
  }
}

// ## The times that senders are told

// When a reader will have a post, counting the held thread above it, or none if it's waiting.
// `forecast.status` claims that this is what it tells a sender. It's `now` for a released copy.
pub spec fn State.told_time(self, reader: Name, id: PostId, now: Moment) -> Moment? {
  decreases max(Int(id), 0)

  if @released.row((reader, id)) is not none { return now }
  parent = @blocker((reader, id)) else return @own_time((reader, id), now)
  if not (0 <= Int(parent) < Int(id)) { return none }
  @own_time((reader, id), try @told_time(reader, parent, now))
}

// Unless its reader's settings have changed, each copy of an earlier post is as it was, or was due
// now and has been released, or had no time and has begun to wait, or has been withdrawn, or had a
// wait to be forgotten.
pub spec fn State.keeps_to_schedule(self, earlier: State, now: Moment) -> Bool {
  every key: CopyKey {
    if identical(@households.row(key.0), earlier.households.row(key.0))
        and earlier.posts.row(key.1) is some(post) {
      is_as_it_was =
        @held.row(key) == earlier.held.row(key) and @released.row(key) == earlier.released.row(key)
      had_its_turn = earlier.released.row(key) is none and @blocker(key) is none
      went_on_time = @released.row(key) is not none and earlier.own_time(key, now) == now
      began_to_wait =
        @released.row(key) is none and earlier.own_time(key, now) is none and not @is_timed(key)
      was_withdrawn = earlier.held.has(key) and @withdrawn.has(key)

      @posts.row(key.1) == post
        and (is_as_it_was
          or was_withdrawn
          or earlier.has_future_wait(key, now)
          or (had_its_turn and (went_on_time or began_to_wait)))
    }
  }
}

// A change leaves the told time alone, unless it withdraws that very copy. So if it releases a
// copy, that time is now.
pub proof fn no_change_moves_a_told_time(
  before: State,
  after: State,
  reader: Name,
  id: PostId,
  now: Moment,
) {
  require before.is_valid() and after.is_valid() and after.keeps_to_schedule(before, now)
  require before.posts.row(id) is not none and not after.withdrawn.has((reader, id))
  require identical(after.households.row(reader), before.households.row(reader))
  require every link: PostId { not before.has_future_wait((reader, link), now) }
  claim after.told_time(reader, id, now) == before.told_time(reader, id, now)
  decreases max(Int(id), 0)

  if before.held.has((reader, id)) and before.blocker((reader, id)) is some(parent) {
    no_change_moves_a_told_time(before, after, reader, parent, now)
  }
}

// The reader's alarm rings by the told time, and until it rings, that time stays the same.
pub proof fn told_time_stands_until_the_alarm(
  state: State,
  reader: Name,
  id: PostId,
  now: Moment,
  later: Moment,
) {
  require state.has_alarms(now) and state.released.row((reader, id)) is none
  claim if state.told_time(reader, id, now) is some(told) {
    state.alarms.row(reader) is some(alarm)
      and if alarm.at > now + 1ms {
        alarm.at <= told
          and if now <= later <= alarm.at { state.told_time(reader, id, later) == told }
      }
  }

  decreases max(Int(id), 0)

  key = (reader, id)
  if state.blocker(key) is some(parent) {
    if 0 <= Int(parent) < Int(id) and state.told_time(reader, parent, now) is some(from) {
      told_time_stands_until_the_alarm(state, reader, parent, now, later)
    }
  }
}

// Whether none of a reader's held copies is ready to be released, or has a wait to be forgotten.
pub spec fn State.is_settled(self, reader: Name, now: Moment) -> Bool {
  every key: CopyKey {
    if key.0 == reader { not @is_ready(key, now) and not @has_future_wait(key, now) }
  }
}

pub spec fn State.is_ready(self, key: CopyKey, now: Moment) -> Bool {
  @blocker(key) is none and @own_time(key, now) == now
}

// Once their alarm has been dealt with, a reader has every post whose told time has come.
pub proof fn nothing_is_overdue(state: State, reader: Name, id: PostId, now: Moment) {
  require state.is_settled(reader, now) and state.released.row((reader, id)) is none
  claim if state.told_time(reader, id, now) is some(told) { told > now }
  decreases max(Int(id), 0)

  key = (reader, id)
  if state.blocker(key) is some(parent) {
    if 0 <= Int(parent) < Int(id) and state.told_time(reader, parent, now) is some(from) {
      nothing_is_overdue(state, reader, parent, now)
    }
  }
}
