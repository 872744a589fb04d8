// Lets a sender take back the copies of a post that are still held.
import ./batches { Progress, max_batch_size }
import ./household { Name }
import ./posts { PostId }
import ./rejection { Rejection }
import ./state { CopyKey, State, Withdrawal }

// Whether a copy is held, and is of this post or of a reply that's held behind it.
pub spec fn is_in_thread(state: State, reader: Name, link: PostId, id: PostId) -> Bool {
  claim if result { state.held.has((reader, id)) }
  decreases max(Int(link), 0)

  if not state.held.has((reader, link)) { return false }
  if link == id { return true }
  parent = state.parent_of(link) else return false
  0 <= Int(parent) < Int(link) and is_in_thread(state, reader, parent, id)
}

// Whether another household's reply is held behind a reader's copy.
pub spec fn is_answered(state: State, sender: Name, reader: Name, id: PostId) -> Bool {
  any link: PostId {
    is_in_thread(state, reader, link, id) and state.posts.row(link)?.sender != sender
  }
}

// Whether each reply that was held behind a copy has been withdrawn just if that copy has.
pub spec fn keeps_threads_whole(before: State, after: State, id: PostId) -> Bool {
  every key: CopyKey {
    if is_in_thread(before, key.0, key.1, id) {
      after.withdrawn.has(key) == after.withdrawn.has((key.0, id))
    }
  }
}

// Whether each reply that's held behind one of these copies is among them too.
spec fn has_held_replies(state: State, keys: [CopyKey]) -> Bool {
  every key in keys {
    every reply: PostId {
      if state.held.has((key.0, reply)) and state.parent_of(reply) == key.1 {
        keys.has((key.0, reply))
      }
    }
  }
}

// Then they have a copy's whole thread if they have that copy.
proof fn has_whole_thread(state: State, keys: [CopyKey], reader: Name, link: PostId, id: PostId) {
  claim if has_held_replies(state, keys)
      and keys.has((reader, id))
      and is_in_thread(state, reader, link, id) {
    keys.has((reader, link))
  }

  decreases max(Int(link), 0)

  if state.parent_of(link) is some(parent) and 0 <= Int(parent) < Int(link) {
    has_whole_thread(state, keys, reader, parent, id)
  }
}

// Withdraws one batch of readers' threads. Alarms are left alone, since one that rings with nothing
// due is set again for the next copy.
pub fn withdraw(
  edit state: State,
  sender: Name,
  id: PostId,
  now: Moment,
  batch_size: Size = max_batch_size,
) -> Progress<()> fails Rejection {
  claim identical(state.households, (old state).households)
  claim state.follows_from(old state, now)
  claim if (old state).is_valid() and (old state).has_alarms(now) { state.has_alarms(now) }
  claim succeeds == ((old state).posts.row(id)?.sender == sender)

  claim if (old state).is_valid() { keeps_threads_whole(old state, state, id) }

  // It only takes the sender's own copies, of this post and of the replies behind it.
  claim every key: CopyKey {
    if (old state).is_valid() and state.withdrawn.has(key) and not (old state).withdrawn.has(key) {
      state.posts.row(key.1)?.sender == sender and is_in_thread(old state, key.0, key.1, id)
    }
  }

  // Once it's done, a copy is only still held if another household's reply is behind it.
  claim if succeeds and result is :done(_) and (old state).is_valid() {
    every reader: Name {
      if state.held.has((reader, id)) { is_answered(old state, sender, reader, id) }
    }
  }

  if state.posts.get(id)?.sender != sender { fail Rejection.sender }

  batch = next_batch(state, sender, id, batch_size)
  prove every key: CopyKey {
    if state.is_valid() and is_in_thread(state, key.0, key.1, id) and batch.keys.has((key.0, id)) {
      batch.keys.has(key)
    }
  } by {
    has_whole_thread(state, batch.keys, key.0, key.1, id)
  }

  withdraw_copies(edit state, batch.keys, now)
  batch.progress
}

data Batch { keys: List<CopyKey>, progress: Progress<()> }

// A reply, a setting or a sunset may come between two batches, so no reader's thread is split. One
// that's longer than `batch_size` has a batch to itself.
fn next_batch(state: State, sender: Name, id: PostId, batch_size: Size) -> Batch {
  claim if state.is_valid() { has_held_replies(state, result.keys) }
  claim if state.is_valid() {
    every key in result.keys {
      state.posts.row(key.1)?.sender == sender
        and is_in_thread(state, key.0, key.1, id)
        and result.keys.has((key.0, id))
    }
  }

  claim result.progress is :done(_) or not result.keys.is_empty()
  claim if state.is_valid() and result.progress is :done(_) {
    every reader: Name {
      if state.held.has((reader, id)) {
        result.keys.has((reader, id)) or is_answered(state, sender, reader, id)
      }
    }
  }

  // A reader may have left the family for now, so the readers come from the copies themselves.
  var going = List<CopyKey>()
  keys = state.held.all().keys()
  for done, (reader, held_id) in keys {
    invariant if state.is_valid() {
      every key in keys[..done] {
        if key.1 == id { going.has(key) or is_answered(state, sender, key.0, id) }
      }
    }

    if held_id != id { continue }

    // No reply can be released without the post that it answers, so those behind a copy go with it.
    // If one of them isn't this sender's to withdraw, they all stay.
    thread = with_held_replies(state, reader, id)
    if not thread.all(key => state.post(key.1).sender == sender) { continue }
    if not going.is_empty() and going.size + thread.size > batch_size {
      return Batch { keys: going, progress: :run_again }
    }

    going += thread
  }

  Batch { keys: going, progress: :done(()) }
}

// Returns a copy, and then each reply that's held behind it at any depth. A reply is newer than its
// parent, so one pass finds them all.
fn with_held_replies(state: State, reader: Name, id: PostId) -> List<CopyKey> {
  claim result.first() == (reader, id)
  claim if state.is_valid() { has_held_replies(state, result) }
  claim if state.is_valid() and state.held.has((reader, id)) {
    every key in result { key.0 == reader and is_in_thread(state, reader, key.1, id) }
  }

  var thread: List<CopyKey> = [(reader, id)], ids = Set.of([id])
  keys = state.held.all().under(reader).after((reader, id)).keys()
  prove every key in keys {
    key.0 == reader and Int(key.1) > Int(id) and state.held.has(key)
  }

  prove every key: CopyKey {
    if key.0 == reader and Int(key.1) > Int(id) and state.held.has(key) { keys.has(key) }
  }

  prove every j in 0..keys.size {
    every i in 0..j { Int(keys[i].1) < Int(keys[j].1) }
  }

  for done, key in keys {
    invariant every link: PostId { ids.has(link) == thread.has((reader, link)) }
    invariant every found in thread { found.0 == reader and Int(found.1) >= Int(id) }
    invariant if state.is_valid() {
      every i in 0..done {
        if state.parent_of(keys[i].1) is some(parent) and ids.has(parent) { ids.has(keys[i].1) }
      }
    }

    invariant if state.is_valid() and state.held.has((reader, id)) {
      every link: PostId {
        if ids.has(link) { is_in_thread(state, reader, link, id) }
      }
    }

    if state.post(key.1).draft.parent is some(parent) and ids.has(parent) {
      thread.push(key)
      ids.add(key.1)
    }
  }

  thread
}

fn withdraw_copies(edit state: State, keys: [CopyKey], now: Moment) {
  claim identical(state, State { ..old state, held: state.held, withdrawn: state.withdrawn })
  claim every key: CopyKey {
    if keys.has(key) {
      not state.held.has(key) and state.withdrawn.has(key) and not (old state).withdrawn.has(key)
    } else {
      state.held.row(key) == (old state).held.row(key)
        and state.withdrawn.row(key) == (old state).withdrawn.row(key)
    }
  }

  for key in keys {
    state.held.remove(key)
    state.withdrawn.insert(key, Withdrawal { at: now })
  }
}
