// The stored data, and the rules that every change to it has to follow.
part clock, timeliness, validity

import tasks
import time
import server/rules
import server/saved_state
import server/store
import ./household { Household, Name }
import ./month { Need }
import ./posts { Draft, Post, PostId }
import ./schedule { Schedule, eid_greeting_is_never_early }

// A copy is one reader's share of a post.
pub type CopyKey = (Name, PostId)

// `number` is the copy's place in its reader's inbox, counting from 1.
pub data Release { number: Int, at: Moment }
pub data ReleaseIndexes { inbox: store.Index<(Name, Int)> }

pub ReleaseIndexes is store.Indexes<CopyKey, Release> {
  fn add_keys(edit self, key: CopyKey, release: Release) {
    @inbox.add_unique((key.0, release.number))
  }
}

// A held copy doesn't store when it's due, which would go stale when a timetable changed. `since`
// is when the timetable last had no answer for it in its turn, if ever. It stays held for as long
// as there's none for that time, so the mere passing of a missing day releases nothing.
pub data Held { since: Moment? }

// A copy that its sender took back while it was held.
pub data Withdrawal { at: Moment }

// When to look at a reader's held copies again. None of them is due any earlier.
pub data Alarm { at: Moment }
pub data AlarmIndexes { rings: store.Due }

pub AlarmIndexes is store.Indexes<Name, Alarm> {
  fn add_keys(edit self, _reader: Name, alarm: Alarm) { @rings.add(alarm.at) }
}

pub data PostIndexes { sent_on: store.Index<(Name, time.Date)> }

pub PostIndexes is store.Indexes<PostId, Post> {
  fn add_keys(edit self, _id: PostId, post: Post) {
    @sent_on.add((post.sender, time.date(post.sent)))
  }
}

pub type State {
  // A household has no row until it first changes something.
  pub households: store.Table<Name, Household> = store.Table(),
  pub posts: store.Table<PostId, Post, store.InMemory, PostIndexes> = store.Table(),
  pub held: store.Table<CopyKey, Held> = store.Table(),
  pub released: store.Table<CopyKey, Release, store.InMemory, ReleaseIndexes> = store.Table(),
  pub withdrawn: store.Table<CopyKey, Withdrawal> = store.Table(),
  pub alarms: store.Table<Name, Alarm, store.InMemory, AlarmIndexes> = store.Table(),

  // What the clock said at the latest change, unless an older broker made it. See clock.stet.
  pub changed_at: Moment? = none,
}

pub State is store.Tables

pub const database = saved_state.Database<State>.new()

pub State is saved_state.Stored {
  fn add_to_change(_before: State, edit after: State, edit tx: saved_state.Tx) {
    after.follow_clock(tx.now)
  }

  // A `proved require` has to be here, and not in a helper, to be proved of each change.
  fn rules(before: State, after: State, edit tx: saved_state.Tx) {
    history_is_kept = guard_history(before, after, edit tx)
    copies_are_right = guard_copies(before, after, edit tx)

    // Only a test that breaks a rule on purpose skips the proofs.
    if not tx.skips_proof {
      proved require history_is_kept

      // The rest is proved of any data that the broker could have saved.
      proved require if before.is_valid() { after.is_valid() }
      proved require if before.is_valid() { copies_are_right }
      proved require if before.is_valid() { after.released_nothing_unwanted(before, tx.now) }
      proved require if before.is_valid() { after.waits_began_in_turn(before, tx.now) }
      proved require if before.is_valid() { after.keeps_to_schedule(before, tx.now) }

      proof alarms_reach_the_next_change(before, tx.now)
      proved require after.changed_at == tx.now
      proved require if before.is_valid() { after.keeps_alarms_of(before, tx.now) }
    }
  }
}

// ## Rules that are checked as the broker runs

// Each of these two stops a change that breaks one of its rules, and returns whether all were kept.
fn guard_history(before: State, after: State, edit tx: saved_state.Tx) -> Bool {
  posts_are_fixed = after.posts.all_old_rows(before.posts, _ => false)
  tx.guard_rule("a post is never changed or removed", posts_are_fixed)

  releases_are_final = after.released.all_old_rows(before.released, _ => false)
  tx.guard_rule("a copy is never released again or taken back", releases_are_final)

  withdrawals_are_final = after.withdrawn.all_old_rows(before.withdrawn, _ => false)
  tx.guard_rule("a withdrawal is never undone", withdrawals_are_final)

  posts_are_fixed and releases_are_final and withdrawals_are_final
}

fn guard_copies(before: State, after: State, edit tx: saved_state.Tx) -> Bool {
  none_is_lost = after.held.all_changes(before.held, (key, _, _) => after.has_one_fate(key))
    and after.released.all_changes(before.released, (key, _, _) => after.has_one_fate(key))
    and after.withdrawn.all_changes(before.withdrawn, (key, _, _) => after.has_one_fate(key))
  tx.guard_rule("a copy is just one of held, released and withdrawn", none_is_lost)

  all_are_due =
    after.released.all_changes(before.released, (key, _, _) => after.is_due(key, tx.now))
  tx.guard_rule("a copy is only released when its reader's timetable allows", all_are_due)

  replies_follow =
    after.released.all_changes(before.released, (key, _, _) => after.follows_its_parent(key))
  tx.guard_rule("a reply comes after the post that it answers", replies_follow)

  none_is_lost and all_are_due and replies_follow
}

// ## Reading and editing the data

pub fn State.ring_by(edit self, reader: Name, at: Moment) {
  if @alarms.get(reader) is some(alarm) and alarm.at <= at { return }
  @alarms.put(reader, Alarm { at })
}

pub fn State.household(self, name: Name) -> Household { @households.get(name) else Household {} }

pub fn State.post(self, id: PostId) -> Post { @posts.get(id) else panic("posts are never removed") }

pub fn State.schedule(self, reader: Name) -> Schedule {
  // A reader's schedule comes from what they've said themselves, or is empty.
  claim if @households.row(reader) is some(own) {
    result.month == own.month() and result.holds_food == own.holds_food
  } else {
    result.month is none and not result.holds_food
  }

  Schedule(@household(reader))
}

// Returns what a held copy is already waiting for its reader to supply.
pub fn State.unmet_need(self, key: CopyKey, schedule: Schedule) -> Need? {
  held = @held.get(key) else panic("the copy is held")
  if schedule.due(@post(key.1), try held.since) is :waiting(need) { need } else { none }
}

// A withdrawn copy doesn't count.
pub fn State.has_copy(self, key: CopyKey) -> Bool { @held.has(key) or @released.has(key) }

fn State.has_one_fate(self, key: CopyKey) -> Bool {
  Int(@held.has(key)) + Int(@released.has(key)) + Int(@withdrawn.has(key)) == 1
}

// Whether this is the next post, and each of the family has a copy, unless it answers a post that
// they have no copy of. An ordinary post has gone out at once.
pub spec fn State.has_published(self, earlier: State, post: Post, family: [Name]) -> Bool {
  id = PostId(earlier.posts.size() + 1)
  @posts.row(id) == post and every reader in family {
    match post.draft {
      Draft { parent: none, when: :now, topic: :chat, .. } => @released.has((reader, id))
      Draft { parent: some(parent), .. } => if earlier.has_copy((reader, parent)) {
        @has_copy((reader, id))
      }
      else => @has_copy((reader, id))
    }
  }
}

// Returns the post that this one answers, if the reader has yet to get that.
pub fn State.awaited_parent(self, reader: Name, id: PostId) -> PostId? {
  parent = try @post(id).draft.parent
  if @released.has((reader, parent)) { none } else { parent }
}

fn State.follows_its_parent(self, key: CopyKey) -> Bool {
  (reader, id) = key
  reply = @released.get(key) else return true
  parent = @post(id).draft.parent else return true
  @released.get((reader, parent)) is some(answered) and answered.number < reply.number
}

fn State.is_due(self, key: CopyKey, now: Moment) -> Bool {
  claim if result and @posts.row(key.1)?.draft.when == :eid {
    @households.row(key.0) is some(own) and own.has_reached_eid(now)
  }

  (reader, id) = key
  proof eid_greeting_is_never_early(@household(reader), @post(id), now)
  @schedule(reader).due(@post(id), now) == :at(now)
}

pub fn State.inbox_size(self, reader: Name) -> Int { @released.count_under(reader) }

// Returns the post at this place in a reader's inbox.
pub fn State.inbox_entry(self, reader: Name, number: Int) -> PostId {
  (key, _) = @released.find(it => it.inbox, (reader, number)) else panic("an inbox has no gaps")
  key.1
}
