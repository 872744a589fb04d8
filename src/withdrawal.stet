// Lets a sender take back the copies of a post that are still held.
import ./household { Name }
import ./posts { PostId }
import ./rejection { Rejection }
import ./state { State, Withdrawal }

// Alarms are left alone. One that rings with nothing due is set again for the next copy.
pub fn withdraw(edit state: State, sender: Name, id: PostId, now: Moment) fails Rejection {
  if state.posts.get(id)?.sender != sender { fail Rejection.sender }

  // A reader may have left the family for now, so the readers come from the copies themselves.
  for (reader, held_id) in state.held.all().keys() {
    if held_id == id { withdraw_copy(edit state, sender, reader, id, now) }
  }
}

// No reply can be released without the post that it answers, so those behind a copy go with it.
// If one of them isn't this sender's to withdraw, they all stay.
fn withdraw_copy(edit state: State, sender: Name, reader: Name, id: PostId, now: Moment) {
  thread = with_held_replies(state, reader, id)
  if thread.any(link => state.post(link).sender != sender) { return }

  for link in thread {
    state.held.remove((reader, link))
    state.withdrawn.insert((reader, link), Withdrawal { at: now })
  }
}

// Returns a post, and each reply that's held behind it at any depth. A reply is newer than its
// parent, so one pass finds them all.
fn with_held_replies(state: State, reader: Name, id: PostId) -> Set<PostId> {
  var thread = Set.of([id])
  for (_, later) in state.held.all().under(reader).after((reader, id)).keys() {
    if state.post(later).draft.parent is some(parent) and thread.has(parent) { thread.add(later) }
  }

  thread
}
