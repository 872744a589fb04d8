// Says when a copy will be released, if its reader changes nothing.
import ./household { Name }
import ./month { Due, Need }
import ./posts { PostId }
import ./schedule { Schedule }
import ./state { CopyKey, State }

pub type Status = released(Moment) | due(Moment) | waiting(Need) | withdrawn

// Returns none if the reader never had a copy of this post.
pub fn status(state: State, reader: Name, id: PostId, now: Moment) -> Status? {
  claim (result is none) == not (state.has_copy((reader, id)) or state.withdrawn.has((reader, id)))

  // A sender is told that a copy is withdrawn just when it is.
  claim if state.is_valid() { (result == :withdrawn) == state.withdrawn.has((reader, id)) }

  // src/timeliness.stet proves that a copy is released at its `told_time`.
  claim if state.is_valid() and result is some(told) {
    match told {
      :released(at) => state.released.row((reader, id))?.at == at
      :due(at) => state.held.has((reader, id)) and state.told_time(reader, id, now) == at
      :waiting(_) => state.told_time(reader, id, now) is none
      :withdrawn => state.withdrawn.has((reader, id))
    }
  }

  // A sender is never told that a reader lacks something that they've supplied. A start date stops
  // counting once food that they hold has met its lapse.
  claim if result is some(:waiting(:start)) and state.schedule(reader).month is some(month) {
    state.schedule(reader).holds_food and any food: PostId {
      state.posts.row(food)?.draft.topic == :food
        and state.held.row((reader, food)) is some(held)
        and month.has_lapsed(max(now, held.since else now))
    }
  }

  claim if result is some(:waiting(:day(date))) {
    state.schedule(reader).month is some(month)
      and any day in month.days { day.date == date and day.times is none }
  }

  claim if result is some(:waiting(:eid)) { state.household(reader).eid is none }

  if state.released.get((reader, id)) is some(release) { return :released(release.at) }
  if state.withdrawn.has((reader, id)) { return :withdrawn }
  if not state.held.has((reader, id)) { return none }

  schedule = state.schedule(reader)
  var due = now
  thread = held_thread(state, reader, id)
  prove every index in 0..thread.size {
    if state.told_time(reader, thread[index], now) is none {
      state.told_time(reader, id, now) is none
    }
  }

  for index, link in reverse thread {
    invariant if schedule.month is some(month) and month.has_lapsed(due) { due == now }
    invariant if state.is_valid() {
      if index == thread.size {
        due == now
      } else {
        state.told_time(reader, thread[index], now) == due
      }
    }

    match due_in_turn(state, (reader, link), schedule, due) {
      :at(moment) => due = moment
      :waiting(need) => return :waiting(need)
    }
  }

  :due(due)
}

// When a held copy is due, if nothing ahead of it holds it up past `turn`.
fn due_in_turn(state: State, key: CopyKey, schedule: Schedule, turn: Moment) -> Due {
  if state.unmet_need(key, schedule) is some(need) { return :waiting(need) }
  schedule.due(state.post(key.1), turn)
}

// Returns a held post, then the held post that it answers, and so on.
fn held_thread(state: State, reader: Name, id: PostId) -> List<PostId> {
  claim result.first() == id
  claim every index, link in result { state.blocker((reader, link)) == result.get(index + 1) }

  var thread: List<PostId> = [id]
  while state.awaited_parent(reader, thread[thread.size - 1]) is some(parent) {
    thread.push(parent)
  }

  thread
}

// Returns what a reader's held copies are waiting for them to supply, and how many wait for each.
// It agrees with `status`, but goes through a thread only once. A reply is newer than its parent.
pub fn needs(state: State, reader: Name, now: Moment) -> Map<Need, Int> {
  schedule = state.schedule(reader)
  var dues = Map<PostId, Due>(), counts = Map<Need, Int>()
  for (_, id) in state.held.all().under(reader).keys() {
    ahead: Due = if state.awaited_parent(reader, id) is some(parent) {
      dues.get(parent) else panic("a reader has a copy of the post that their reply answers")
    } else {
      :at(now)
    }

    due = if ahead is :at(turn) { due_in_turn(state, (reader, id), schedule, turn) } else { ahead }
    if due is :waiting(need) { counts.increment(need) }
    dues[id] = due
  }

  counts
}
