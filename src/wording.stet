// The lines that the broker sends about posts.
import time
import ./posts { Post, PostId }

pub fn message(number: Int, id: PostId, post: Post) -> Text {
  "MSG {number} {id} {post.sender} {utc(post.sent)} {post.draft.body}\n"
}

fn utc(moment: Moment) -> Text { time.Timestamp.of(moment).format_fixed(0) }
