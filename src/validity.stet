// What's true of all the data that the broker could have saved. Only proofs use this.
part of state

// Posts are numbered from 1, and a reply is newer than its parent.
spec fn State.has_posts_in_order(self) -> Bool {
  every id: PostId {
    if @posts.row(id) is some(post) {
      1 <= Int(id) <= @posts.count_in(:all)
        and if post.draft.parent is some(parent) {
          Int(parent) < Int(id) and @posts.row(parent) is not none
        }
    }
  }
}

// Each copy is of a real post, and is held, or has a place in its reader's inbox, or is withdrawn.
pub spec fn State.is_valid(self) -> Bool {
  held_are_real = every key: CopyKey {
    if @held.row(key) is not none { @posts.row(key.1) is not none and @released.row(key) is none }
  }

  released_are_numbered = every key: CopyKey {
    if @released.row(key) is some(release) {
      @posts.row(key.1) is not none and 1 <= release.number <= @released.count_in(:under(key.0))
    }
  }

  withdrawn_are_gone = every key: CopyKey {
    if @withdrawn.row(key) is not none { @posts.row(key.1) is not none and not @has_copy(key) }
  }

  @has_posts_in_order()
    and held_are_real
    and released_are_numbered
    and withdrawn_are_gone
    and @strands_no_reply()
}

// No reply is held behind a post that its reader will never get.
spec fn State.strands_no_reply(self) -> Bool {
  every key: CopyKey {
    if @held.has(key) and @parent_of(key.1) is some(parent) { @has_copy((key.0, parent)) }
  }
}

pub spec fn State.parent_of(self, id: PostId) -> PostId? { (try @posts.row(id)).draft.parent }

pub proof fn new_state_is_valid() { claim State {}.is_valid() }

spec fn State.keeps_posts_of(self, earlier: State) -> Bool {
  every id: PostId {
    if earlier.posts.row(id) is some(post) { @posts.row(id) == post }
  }
}

spec fn State.keeps_releases_of(self, earlier: State) -> Bool {
  every key: CopyKey {
    if earlier.released.row(key) is some(release) { @released.row(key) == release }
  }
}

spec fn State.keeps_withdrawals_of(self, earlier: State) -> Bool {
  every key: CopyKey {
    if earlier.withdrawn.row(key) is some(withdrawal) { @withdrawn.row(key) == withdrawal }
  }
}

// A copy only begins to wait on its reader's timetable when nothing else is ahead of it, and then
// from that time. So no day before a reply's turn can hold it up. A wait is only forgotten if it
// began after now.
pub spec fn State.waits_began_in_turn(self, earlier: State, now: Moment) -> Bool {
  every key: CopyKey {
    if @held.row(key) is some(held) and earlier.held.row(key) != held {
      if held.since is some(since) {
        since == now and @blocker(key) is none
      } else {
        earlier.held.row(key) is none or earlier.has_future_wait(key, now)
      }
    }
  }
}

// Whatever the timetable's code says is due, nobody gets a copy that was withdrawn, held food on a
// start date that has lapsed, or an Eid greeting before their Eid.
spec fn State.released_nothing_unwanted(self, earlier: State, now: Moment) -> Bool {
  withdrawn_stay_out = every key: CopyKey {
    if earlier.withdrawn.has(key) or @withdrawn.has(key) {
      @withdrawn.has(key) and not @released.has(key)
    }
  }

  withdrawn_stay_out
    and @held_food_had_a_start(earlier, now)
    and @eid_greetings_waited(earlier, now)
}

// Whether each reader who holds food, and has just been sent some, has a start date that's good.
spec fn State.held_food_had_a_start(self, earlier: State, now: Moment) -> Bool {
  every key: CopyKey {
    if @released.has(key)
        and not earlier.released.has(key)
        and @posts.row(key.1)?.draft.topic == :food
        and @households.row(key.0) is some(reader)
        and reader.holds_food {
      reader.ramadan is some(ramadan) and not ramadan.is_lapsed(now)
    }
  }
}

// Whether each reader who has just been sent an Eid greeting has reached their own Eid.
spec fn State.eid_greetings_waited(self, earlier: State, now: Moment) -> Bool {
  every key: CopyKey {
    if @released.has(key)
        and not earlier.released.has(key)
        and @posts.row(key.1)?.draft.when == :eid {
      @households.row(key.0) is some(reader) and reader.has_reached_eid(now)
    }
  }
}

// Each step of a change keeps this true, so that the whole change meets `State.rules`.
pub spec fn State.follows_from(self, earlier: State, now: Moment) -> Bool {
  none_is_lost = every key: CopyKey {
    if earlier.has_copy(key) { @has_copy(key) or @withdrawn.has(key) }
  }

  releases_were_fair = every key: CopyKey {
    if @released.row(key) is some(release) and not earlier.released.has(key) {
      release.at == now and @posts.has(key.1) and @is_due(key, now) and @follows_its_parent(key)
    }
  }

  @keeps_posts_of(earlier)
    and @keeps_releases_of(earlier)
    and @keeps_withdrawals_of(earlier)
    and if earlier.is_valid() {
      @is_valid()
        and none_is_lost
        and releases_were_fair
        and @waits_began_in_turn(earlier, now)
        and @keeps_to_schedule(earlier, now)
    }
}

// Nothing that's done to a copy of a new post affects the copies of earlier ones.
pub proof fn new_copy_moves_no_other(
  first: State,
  midway: State,
  last: State,
  reader: Name,
  id: PostId,
  now: Moment,
) {
  claim if first.is_valid()
      and midway.keeps_to_schedule(first, now)
      and first.posts.row(id) is none
      and last.differs_only_in(midway, (reader, id)) {
    last.keeps_to_schedule(first, now)
  }
}

// Whether nothing has changed but this copy and the alarms.
pub spec fn State.differs_only_in(self, earlier: State, key: CopyKey) -> Bool {
  identical(@households, earlier.households)
    and identical(@posts, earlier.posts)
    and identical(@withdrawn, earlier.withdrawn)
    and every other: CopyKey {
      if other != key {
        @held.row(other) == earlier.held.row(other)
          and @released.row(other) == earlier.released.row(other)
      }
    }
}
