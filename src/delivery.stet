// Gives each reader a copy of a post.
import time
import ./household { Name }
import ./posts { Draft, Post, PostId }
import ./rejection { Rejection }
import ./state { Release, State }

// This keeps one runaway client from quickly filling the broker.
const max_posts_per_day = 5_000

pub fn publish(edit state: State, sender: Name, draft: Draft, family: [Name], now: Moment) -> PostId
    fails Rejection {
  sent_today = state.posts.count_by(it => it.sent_on, (sender, time.date(now)))
  if sent_today >= max_posts_per_day { fail Rejection.quota }

  id = PostId(state.posts.size() + 1)
  state.posts.insert(id, Post { sender, sent: now, draft })
  for reader in family { release(edit state, reader, id, now) }

  id
}

fn release(edit state: State, reader: Name, id: PostId, now: Moment) {
  state.released.insert((reader, id), Release { number: state.inbox_size(reader) + 1, at: now })
}
