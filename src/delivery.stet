// Gives each reader a copy of a post, and releases it when it's due.
import time
import ./batches { max_batch_size }
import ./household { Name }
import ./posts { Draft, Post, PostId }
import ./rejection { Rejection }
import ./schedule { Schedule }
import ./state { CopyKey, Held, Release, State, new_copy_moves_no_other }

// This keeps one runaway client from quickly filling the broker.
const max_posts_per_day = 5_000

// A post within the quota is accepted, unless it answers one that its sender can't have seen, or
// that none of the family has a copy of, or whose writer is another household and has none.
pub spec fn is_acceptable(
  state: State,
  sender: Name,
  draft: Draft,
  family: [Name],
  now: Moment,
) -> Bool {
  state.posts.rows_with(it => it.sent_on, (sender, time.date(now))).size() < 5_000
    and if draft.parent is some(parent) {
      state.posts.row(parent)?.sender is some(writer)
        and (writer == sender
          or (state.released.has((sender, parent)) and state.has_copy((writer, parent))))
        and any reader in family { state.has_copy((reader, parent)) }
    }
}

pub fn publish(edit state: State, sender: Name, draft: Draft, family: [Name], now: Moment) -> PostId
    fails Rejection {
  claim identical(state.households, (old state).households)
  claim identical(state.withdrawn, (old state).withdrawn)
  claim state.follows_from(old state, now)
  claim if (old state).is_valid() and (old state).has_alarms(now) { state.has_alarms(now) }

  // The post is saved as it was written, and each reader has a copy.
  claim if succeeds {
    Int(result) == (old state).posts.size() + 1
      and state.has_published(old state, Post { sender, sent: now, draft }, family)
  }

  claim succeeds == is_acceptable(old state, sender, draft, family, now)

  sent_today = state.posts.count_by(it => it.sent_on, (sender, time.date(now)))
  if sent_today >= max_posts_per_day { fail Rejection.quota }

  readers = readers_of(state, draft, family)
  if draft.parent is some(parent) { check_reply(state, sender, parent, readers) }

  id = PostId(state.posts.size() + 1)
  state.posts.insert(id, Post { sender, sent: now, draft })
  for done, reader in readers {
    invariant state.follows_from(old state, now)
    invariant every earlier in readers[..done] { state.has_copy((earlier, id)) }
    invariant if draft is Draft { parent: none, when: :now, topic: :chat, .. } {
      every earlier in readers[..done] { state.released.has((earlier, id)) }
    }

    prove if (old state).is_valid() { not state.withdrawn.has((reader, id)) }
    prove if (old state).is_valid() and draft.parent is some(parent) {
      state.has_copy((reader, parent))
    }

    spec midway = state
    add_copy(edit state, reader, id, now)

    // This gives the part of `follows_from` that says that no earlier post's time has moved.
    proof new_copy_moves_no_other(old state, midway, state, reader, id, now)
  }

  id
}

// A household that joined after a post was sent never gets it, so it gets no replies to it either.
// Nor does one whose copy was withdrawn.
fn readers_of(state: State, draft: Draft, family: [Name]) -> List<Name> {
  parent = draft.parent else return copy family
  family.filter(reader => state.has_copy((reader, parent)))
}

// Refuses a reply to a post that its sender can't have seen, and one that would miss the household
// that it answers, or reach nobody.
fn check_reply(state: State, sender: Name, parent: PostId, readers: [Name]) fails Rejection {
  writer = state.posts.get(parent)?.sender else fail Rejection.parent
  if writer != sender {
    if not state.released.has((sender, parent)) { fail Rejection.parent }
    if not state.has_copy((writer, parent)) { fail Rejection.withdrawn }
  }

  if readers.is_empty() { fail Rejection.withdrawn }
}

fn add_copy(edit state: State, reader: Name, id: PostId, now: Moment) {
  spec key = (reader, id)
  claim state.differs_only_in(old state, key)

  spec is_owed_a_copy = (old state).is_valid()
    and Int(id) == (old state).posts.size()
    and not (old state).withdrawn.has(key)
    and if (old state).parent_of(id) is some(parent) { (old state).has_copy((reader, parent)) }
  claim if is_owed_a_copy and (old state).has_alarms(now) { state.has_alarms(now) }

  // This is far quicker to prove here than in the loop of `publish`.
  claim if is_owed_a_copy and not (state.held.has(key) and state.released.has(key)) {
    state.is_valid()
  }

  state.held.insert((reader, id), Held { since: none })
  outcome = offer(edit state, reader, state.schedule(reader), id, now)
  if outcome is :due(at) { state.ring_by(reader, at) }
}

// Releases each of a reader's copies that's due, oldest first, and sets their alarm for the next.
// It has to run when that alarm rings, and whenever the reader changes a setting. A reply is
// newer than its parent, so one pass releases a whole thread.
pub fn settle(edit state: State, reader: Name, now: Moment, batch_size: Size = max_batch_size) {
  claim identical(state.households, (old state).households)
  claim identical(state.withdrawn, (old state).withdrawn)
  claim state.follows_from(old state, now)

  // It sets this reader's alarm afresh, and disturbs nobody else's.
  claim if (old state).is_valid() {
    every key: CopyKey {
      if key.0 == reader or (old state).has_alarm(key, now) { state.has_alarm(key, now) }
    }
  }

  // It releases all that's due, or else a whole batch.
  claim if (old state).is_valid() {
    state.is_settled(reader, now)
      or state.inbox_size(reader) - (old state).inbox_size(reader) >= batch_size
  }

  schedule = state.schedule(reader)
  size_before = state.inbox_size(reader)
  state.alarms.remove(reader)
  keys = state.held.all().under(reader).keys()
  prove every key in keys { key.0 == reader }
  prove every key: CopyKey {
    if key.0 == reader and state.held.has(key) { keys.has(key) }
  }

  prove every j in 0..keys.size {
    every i in 0..j { Int(keys[i].1) < Int(keys[j].1) }
  }

  for done, (_, id) in keys {
    invariant state.follows_from(old state, now)
    invariant every key: CopyKey {
      if key.0 != reader and (old state).has_alarm(key, now) { state.has_alarm(key, now) }
    }

    invariant if (old state).is_valid() {
      every i in 0..done {
        state.has_alarm(keys[i], now)
          and not state.is_ready(keys[i], now)
          and not state.has_future_wait(keys[i], now)
      }
    }

    if state.inbox_size(reader) - size_before >= batch_size {
      return state.ring_by(reader, now + 1ms)  // An alarm that has rung needs a new time.
    }

    state.forget_future_wait((reader, id), now)
    prove state.follows_from(old state, now)
    if offer(edit state, reader, schedule, id, now) is :due(at) { state.ring_by(reader, at) }
  }
}

// What came of offering a copy. Only one that's `due` later needs an alarm. One that's
// `behind_a_post` is offered again after that post, and one that's `waiting` when its reader
// changes a setting or the clock is set back.
type Outcome = released | due(Moment) | behind_a_post | waiting

// Releases a held copy if it's due.
fn offer(edit state: State, reader: Name, schedule: Schedule, id: PostId, now: Moment) -> Outcome {
  proved require schedule == state.schedule(reader)

  claim state.follows_from(old state, now)

  // It's released if it's due, and only then. If it's due later, that's the time that is returned.
  spec key = (reader, id)
  spec is_first = (old state).blocker(key) is none
  claim state.released.has(key)
    == ((old state).released.has(key) or (is_first and (old state).own_time(key, now) == now))
  claim if is_first and state.is_timed(key) {
    result is :due(due) and due > now and state.own_time(key, now) == due
  }

  claim state.differs_only_in(old state, key)

  // A reply is only released to a reader who already has the post that it answers.
  claim if state.released.has((reader, id)) and not (old state).released.has((reader, id)) {
    if state.post(id).draft.parent is some(parent) { (old state).released.has((reader, parent)) }
  }

  if state.awaited_parent(reader, id) is not none { return :behind_a_post }
  if state.unmet_need((reader, id), schedule) is not none { return :waiting }

  :at(due) = schedule.due(state.post(id), now) else {
    state.held.put((reader, id), Held { since: now })
    return :waiting
  }

  if due > now { return :due(due) }

  release(edit state, reader, id, now)
  :released
}

fn release(edit state: State, reader: Name, id: PostId, now: Moment) {
  claim if (old state).is_valid() and (old state).held.has((reader, id)) { state.is_valid() }

  state.held.remove((reader, id))
  state.released.insert((reader, id), Release { number: state.inbox_size(reader) + 1, at: now })

  prove state.released.count_in(:under(reader)) == (old state).released.count_in(:under(reader)) + 1
}
