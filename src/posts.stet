// A post, as its sender wrote it.
import ./household { Name }
import ./month { DayNumber, Mark }

// Posts are numbered from 1, in the order that they were sent.
pub type PostId = distinct Int

pub type Body = Text where not it.is_blank() and is_one_line(it)

// With a control character, part of a post could pass for a line of the broker's. Marks of
// direction are allowed, since Arabic and Urdu need them.
fn is_one_line(text: Str) -> Bool {
  text.char_list().all(c => Int(c) is not 0..=0x1f | 0x7f..=0x9f | 0x2028 | 0x2029)
}

// When each reader should get a post.
pub type When = now | next(Mark) | on_day(DayNumber, Mark) | on_last_day(Mark) | eid

// The sender says whether a post is about food. The broker doesn't read it.
pub type Topic = chat | food

// `parent` is the post that a reply answers.
pub data Draft { parent: PostId?, when: When, topic: Topic, body: Body }

pub data Post { sender: Name, sent: Moment, draft: Draft }
