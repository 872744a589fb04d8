// The lines that the broker sends about posts.
import time
import ./posts { Post, PostId, When }

pub fn message(number: Int, id: PostId, post: Post) -> Text {
  draft = post.draft
  parent = draft.parent.map(answered => "re:{answered}") else "-"
  address = "{parent} {when_word(draft.when)} {draft.topic.name}"
  "MSG {number} {id} {post.sender} {utc(post.sent)} {address} {draft.body}\n"
}

fn when_word(when: When) -> Text {
  match when {
    :now => "now"
    :next(mark) => mark.name
    :on_day(number, mark) => "{mark.name}:{number}"
  }
}

fn utc(moment: Moment) -> Text { time.Timestamp.of(moment).format_fixed(0) }
