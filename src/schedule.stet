// Decides when one reader's copy of a post is due. It sees no other household's timetable.
import ./household { Household }
import ./month { Due, Month }
import ./posts { Post }

pub data Schedule { month: Month?, holds_food: Bool }

pub fn Schedule.new(reader: Household) -> Schedule {
  claim never panics
  claim terminates

  Schedule { month: reader.month(), holds_food: reader.holds_food }
}

// Returns the first time, from `from` on, at which the reader may have this post.
pub fn Schedule.due(self, post: Post, from: Moment) -> Due {
  claim never panics
  claim terminates

  // A greeting is never due before its moment, and has no time unless the timetable gives that.
  claim if result is :at(due) and post.draft.when is :on_day(number, mark) {
    @month is some(month)
      and month.days.get(number - 1)?.times is some(times)
      and times.at(mark) <= due
  }

  claim if result is :at(due) and post.draft.when is :next(mark) {
    @month is some(month) and any index, day in month.days {
      month.is_next(index, mark, post.sent)
        and day.times is some(times)
        and post.sent <= times.at(mark) <= due
    }
  }

  claim if result is :at(due) and post.draft.when is :eid {
    @month is some(month)
      and month.eid is some(given)
      and month.days[month.days.size - 1].times is some(times)
      and max(given, times.sunset) <= due
  }

  // Unless it's held food, one for a day that the reader has supplied is due right at its moment.
  claim if post.draft.when is :on_day(number, mark)
      and @month is some(month)
      and month.days.get(number - 1)?.times is some(times)
      and not month.is_over(post.sent)
      and (post.draft.topic is :chat or not @holds_food) {
    result == :at(max(times.at(mark), from))
  }

  claim if post.draft.when is :next(mark)
      and @month is some(month)
      and (post.draft.topic is :chat or not @holds_food) {
    every index, day in month.days {
      if month.is_next(index, mark, post.sent) and day.times is some(times) {
        result == :at(max(times.at(mark), from))
      }
    }
  }

  claim if post.draft.when is :eid and (post.draft.topic is :chat or not @holds_food) {
    match @month?.on_eid(post.sent) {
      some(:at(moment)) => result == :at(max(moment, from))
      some(:waiting(need)) => result == :waiting(need)
      none => result == :waiting(:start)
    }
  }

  // Held food is never due in a fast, while a missing day may be under way, or after the lapse.
  claim if result is :at(due) and @holds_food and post.draft.topic is :food {
    @month is some(month) and month.may_eat(due) and not month.has_lapsed(due)
  }

  // Whatever is put off is put off to a time in the reader's own timetable.
  claim if result is :at(due) and due != from {
    due > from
      and @month is some(month)
      and (month.lists(:sunset, due)
        or month.lists(:suhoor, due)
        or (post.draft.when is :eid and month.eid == due))
  }

  // An ordinary post is put off for no longer than the fast, and only if it's held food.
  claim if post.draft.when is :now and result is :at(due) and @month is some(month) {
    every moment: Moment {
      if from <= moment < due { month.is_fasting(moment) }
    }
  }

  claim if post.draft.when is :now and (post.draft.topic is :chat or not @holds_food) {
    result == :at(from)
  }

  claim if post.draft.when is :now and @month is some(month) and month.may_eat(from) {
    if @holds_food and post.draft.topic is :food and month.has_lapsed(from) {
      result == :waiting(:start)
    } else {
      result == :at(from)
    }
  }

  // A reader is only asked for what they really haven't supplied. For held food alone, a start date
  // that has lapsed doesn't count.
  claim if result is :waiting(:start) and @month is some(month) {
    @holds_food and post.draft.topic is :food and month.has_lapsed(from)
  }

  claim if result is :waiting(:day(date)) {
    @month is some(month) and any day in month.days { day.date == date and day.times is none }
  }

  claim if result is :waiting(:eid) {
    post.draft.when is :eid and @month is some(month) and month.eid is none
  }

  earliest = match @addressed_moment(post, from) {
    :at(moment) => max(moment, from)
    :waiting(need) => return :waiting(need)
  }

  if not (@holds_food and post.draft.topic is :food) { return :at(earliest) }

  month = @month else return :waiting(:start)
  due = month.after_fast(earliest)
  if due is :at(moment) and month.has_lapsed(moment) { :waiting(:start) } else { due }
}

fn Schedule.addressed_moment(self, post: Post, from: Moment) -> Due {
  match post.draft.when {
    :now => :at(from)
    :next(mark) => (@month else return :waiting(:start)).next(mark, post.sent)
    :on_day(number, mark) => (@month else return :waiting(:start)).on_day(number, mark, post.sent)
    :on_last_day(mark) => (@month else return :waiting(:start)).on_last_day(mark, post.sent)
    :eid => (@month else return :waiting(:start)).on_eid(post.sent)
  }
}

// A greeting for the last day is one for day 29 or 30, whichever the reader's month has.
pub proof fn last_day_is_a_numbered_day(
  schedule: Schedule,
  last: Post,
  numbered: Post,
  from: Moment,
) {
  require last.sent == numbered.sent and last.draft.topic == numbered.draft.topic

  claim if last.draft.when is :on_last_day(mark)
      and numbered.draft.when is :on_day(number, named)
      and named == mark
      and (if schedule.month is some(month) { number == month.days.size }) {
    schedule.due(last, from) == schedule.due(numbered, from)
  }
}

// By what a household has said itself, no Eid greeting is due until its Eid has come.
pub proof fn eid_greeting_is_never_early(reader: Household, post: Post, from: Moment) {
  claim if post.draft.when is :eid and Schedule(reader).due(post, from) is :at(due) {
    reader.has_reached_eid(due)
  }
}

// Asking again gives the same time, right up until that time.
pub proof fn due_time_stands(schedule: Schedule, post: Post, from: Moment, later: Moment) {
  claim if schedule.due(post, from) is :at(due) and from <= later <= due {
    schedule.due(post, later) == :at(due)
  }
}

// The hold puts food off, be it a greeting or not, only to the end of the fast that it's due in.
// After the lapse, food that would have had a time waits, and other food waits for what it did.
pub proof fn hold_adds_only_the_fast(month: Month, post: Post, from: Moment) {
  require post.draft.topic is :food

  spec held = (Schedule { month, holds_food: true }).due(post, from)
  claim match (Schedule { month, holds_food: false }).due(post, from) {
    :at(unheld) if month.has_lapsed(from) and month.after_fast(unheld) is :at(_) =>
      held == :waiting(:start)
    :at(unheld) => held == month.after_fast(unheld)
    :waiting(need) => held == :waiting(need)
  }
}
