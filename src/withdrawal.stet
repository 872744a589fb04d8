// Lets a sender take back the copies of a post that are still held.
import ./delivery { max_batch_size }
import ./household { Name }
import ./posts { PostId }
import ./rejection { Rejection }
import ./state { CopyKey, State, Withdrawal }

// Returns false if it stopped after a full batch, and has to be run again. Alarms are left alone,
// since one that rings with nothing due is set again for the next copy.
pub fn withdraw(
  edit state: State,
  sender: Name,
  id: PostId,
  now: Moment,
  batch_size: Int = max_batch_size,
) -> Bool fails Rejection {
  if state.posts.get(id)?.sender != sender { fail Rejection.sender }

  // A reader may have left the family for now, so the readers come from the copies themselves.
  var count = 0
  for (reader, held_id) in state.held.all().keys() {
    if held_id != id { continue }

    // No reply can be released without the post that it answers, so those behind a copy go with it.
    // If one of them isn't this sender's to withdraw, they all stay.
    thread = with_held_replies(state, reader, id)
    if thread.any(link => state.post(link).sender != sender) { continue }

    // The newest goes first, so that no batch leaves a reply behind a copy that's gone.
    for link in reverse thread {
      if count >= batch_size { return false }
      withdraw_copy(edit state, (reader, link), now)
      count += 1
    }
  }

  true
}

// Returns a post, and then each reply that's held behind it at any depth, oldest first. A reply is
// newer than its parent, so one pass finds them all.
fn with_held_replies(state: State, reader: Name, id: PostId) -> List<PostId> {
  var thread = Set.of([id])
  for (_, later) in state.held.all().under(reader).after((reader, id)).keys() {
    if state.post(later).draft.parent is some(parent) and thread.has(parent) { thread.add(later) }
  }

  thread.keys()
}

fn withdraw_copy(edit state: State, key: CopyKey, now: Moment) {
  state.held.remove(key)
  state.withdrawn.insert(key, Withdrawal { at: now })
}
