// Decides when one reader's copy of a post is due. It sees no other household's timetable.
import ./household { Household }
import ./month { Due, Month }
import ./posts { Post }

pub data Schedule { month: Month? }

pub fn Schedule.new(reader: Household) -> Schedule { Schedule { month: reader.month() } }

// Returns the first time, from `from` on, at which the reader may have this post.
pub fn Schedule.due(self, post: Post, from: Moment) -> Due {
  match @addressed_moment(post, from) {
    :at(moment) => :at(max(moment, from))
    :waiting(need) => :waiting(need)
  }
}

fn Schedule.addressed_moment(self, post: Post, from: Moment) -> Due {
  match post.draft.when {
    :now => :at(from)
    :next(mark) => (@month else return :waiting(:start)).next(mark, post.sent)
    :on_day(number, mark) => (@month else return :waiting(:start)).on_day(number, mark, post.sent)
  }
}
