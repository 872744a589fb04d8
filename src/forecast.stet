// Says when a copy will be released, if its reader changes nothing.
import ./household { Name }
import ./month { Need }
import ./posts { PostId }
import ./state { State }

pub type Status = released(Moment) | due(Moment) | waiting(Need)

// Returns none if the reader has no copy of this post.
pub fn status(state: State, reader: Name, id: PostId, now: Moment) -> Status? {
  claim (result is none) == not state.has_copy((reader, id))

  // src/timeliness.stet proves that a copy is released at its `told_time`.
  claim if state.is_valid() and result is some(told) {
    match told {
      :released(at) => state.released.row((reader, id))?.at == at
      :due(at) => state.held.has((reader, id)) and state.told_time(reader, id, now) == at
      :waiting(_) => state.told_time(reader, id, now) is none
    }
  }

  if state.released.get((reader, id)) is some(release) { return :released(release.at) }
  if not state.held.has((reader, id)) { return none }

  schedule = state.schedule(reader)
  var due = now
  thread = held_thread(state, reader, id)
  prove every index in 0..thread.size {
    if state.told_time(reader, thread[index], now) is none {
      state.told_time(reader, id, now) is none
    }
  }

  for index, link in reverse thread {
    invariant if state.is_valid() {
      if index == thread.size {
        due == now
      } else {
        state.told_time(reader, thread[index], now) == due
      }
    }

    if state.unmet_need((reader, link), schedule) is some(need) { return :waiting(need) }
    match schedule.due(state.post(link), due) {
      :at(moment) => due = moment
      :waiting(need) => return :waiting(need)
    }
  }

  :due(due)
}

// Returns a held post, then the held post that it answers, and so on.
fn held_thread(state: State, reader: Name, id: PostId) -> List<PostId> {
  claim result.first() == id
  claim every index, link in result { state.blocker((reader, link)) == result.get(index + 1) }

  var thread: List<PostId> = [id]
  while state.awaited_parent(reader, thread[thread.size - 1]) is some(parent) {
    thread.push(parent)
  }

  thread
}

// Returns what a reader's held copies are waiting for them to supply, and how many wait for each.
pub fn needs(state: State, reader: Name) -> Map<Need, Int> {
  schedule = state.schedule(reader)
  var counts = Map<Need, Int>()
  for key in state.held.all().under(reader).keys() {
    if state.unmet_need(key, schedule) is some(need) { counts.increment(need) }
  }

  counts
}
