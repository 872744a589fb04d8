// Decides when one reader's copy of a post is due. It sees no other household's timetable.
import ./household { Household }
import ./month { Due, Month }
import ./posts { Post }

pub data Schedule { month: Month?, holds_food: Bool }

pub fn Schedule.new(reader: Household) -> Schedule {
  Schedule { month: reader.month(), holds_food: reader.holds_food }
}

// Returns the first time, from `from` on, at which the reader may have this post.
pub fn Schedule.due(self, post: Post, from: Moment) -> Due {
  earliest = match @addressed_moment(post, from) {
    :at(moment) => max(moment, from)
    :waiting(need) => return :waiting(need)
  }

  if not (@holds_food and post.draft.topic is :food) { return :at(earliest) }
  (@month else return :waiting(:start)).after_fast(earliest)
}

fn Schedule.addressed_moment(self, post: Post, from: Moment) -> Due {
  match post.draft.when {
    :now => :at(from)
    :next(mark) => (@month else return :waiting(:start)).next(mark, post.sent)
    :on_day(number, mark) => (@month else return :waiting(:start)).on_day(number, mark, post.sent)
  }
}
