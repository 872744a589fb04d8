// The lines that the broker sends about posts.
import time
import ./forecast { Status }
import ./month { Need }
import ./posts { Post, PostId, When }

pub fn message(number: Int, id: PostId, post: Post) -> Text {
  draft = post.draft
  parent = draft.parent.map(answered => "re:{answered}") else "-"
  address = "{parent} {when_word(draft.when)} {draft.topic.name}"
  "MSG {number} {id} {post.sender} {utc(post.sent)} {address} {draft.body}\n"
}

fn when_word(when: When) -> Text {
  match when {
    :now => "now"
    :next(mark) => mark.name
    :on_day(number, mark) => "{mark.name}:{number}"
    :on_last_day(mark) => "{mark.name}:last"
    :eid => "eid"
  }
}

pub fn status_words(status: Status) -> Text {
  match status {
    :released(at) => "released {utc(at)}"
    :due(at) => "due {utc(at)}"
    :waiting(need) => "waiting {need_word(need)}"
    :withdrawn => "withdrawn"
  }
}

pub fn need_word(need: Need) -> Text {
  match need {
    :start => "start"
    :day(date) => "day:{date}"
    :eid => "eid"
    :next_ramadan => "next-ramadan"
  }
}

fn utc(moment: Moment) -> Text { time.Timestamp.of(moment).format_fixed(0) }
