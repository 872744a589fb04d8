// One household's Ramadan as moments in time, and what can be told from it.
import time
import ./timetable { Row }

pub type DayNumber = Int where 1 <= it <= 30

// The moments of a day that a greeting can be addressed to.
pub type Mark = suhoor | sunset

// What a household has to supply before a copy can be given a time.
pub type Need = start | day(time.Date) | eid | next_ramadan

pub type Due = at(Moment) | waiting(Need)

// `midnight` is when the date begins on the household's clocks.
pub data Times { midnight: Moment, suhoor: Moment, dawn: Moment, sunset: Moment }

pub fn Times.new(date: time.Date, row: Row) -> Times {
  // Each moment is when the household's clocks show the row's time on that date.
  claim shows(result.midnight, row.offset, date, 0)
  claim shows(result.suhoor, row.offset, date, row.suhoor)
  claim shows(result.dawn, row.offset, date, row.dawn)
  claim shows(result.sunset, row.offset, date, row.sunset)

  // A greeting for the predawn meal comes while there's still time to eat.
  claim result.at(:suhoor) < result.dawn

  midnight = date.start_of_day() - 1m * row.offset
  Times {
    midnight,
    suhoor: midnight + 1m * row.suhoor,
    dawn: midnight + 1m * row.dawn,
    sunset: midnight + 1m * row.sunset,
  }
}

pub spec fn shows(moment: Moment, offset: Int, date: time.Date, minutes: Int) -> Bool {
  moment.micros() + offset * 60_000_000 == date.start_of_day().micros() + minutes * 60_000_000
}

pub fn Times.at(self, mark: Mark) -> Moment {
  // The other claims call this too, so they wouldn't notice a slip in it.
  claim if mark is :suhoor { result == @suhoor }
  claim if mark is :sunset { result == @sunset }

  match mark {
    :suhoor => @suhoor
    :sunset => @sunset
  }
}

// `times` is none if the timetable lacks this date.
pub data Day { date: time.Date, times: Times? }

// Until now, this date hasn't begun in any time zone.
fn Day.begun_somewhere(self) -> Moment { @date.start_of_day() - 1m * timetable.eastmost_offset }

// Every `ClockTime` in a row is before this.
const noon_of_next_date = 36h

// By now, this date's sun has set in every time zone, whatever row is supplied for it.
fn Day.over_everywhere(self) -> Moment {
  @date.start_of_day() + (noon_of_next_date - 1m * timetable.westmost_offset)
}

// The next Ramadan begins about 354 days after a start date, and only the household can date it.
const days_until_lapse = 350

fn lapse_of(start: time.Date) -> Moment { start.start_of_day() + 24h * days_until_lapse }

// The days of Ramadan, in order, and the time that the household gave for its Eid, if any.
pub type Month { pub readonly days: List<Day>, pub readonly eid: Moment? }
  where 29 <= days.size <= 30
  // So nothing that's put off to one of its moments runs into the lapse.
  claim ends_before_lapse(@days, @eid)

spec fn ends_before_lapse(days: [Day], eid: Moment?) -> Bool {
  first = days.first() else return true
  days_are_before = every day in days {
    if day.times is some(times) { max(times.suhoor, times.sunset) < lapse_of(first.date) }
  }

  days_are_before and if eid is some(given) { given < lapse_of(first.date) }
}

pub fn Month.new(take days: List<Day>, eid: Moment?) -> Month {
  require 29 <= days.size <= 30
  proved require ends_before_lapse(days, eid)

  Month { days, eid }
}

fn Month.last_day(self) -> Day { @days[@days.size - 1] }

pub fn Month.has_lapsed(self, now: Moment) -> Bool { now >= lapse_of(@days[0].date) }

// Whether the timetable gives this as the sunset, or the predawn meal, of one of its days.
pub spec fn Month.lists(self, mark: Mark, moment: Moment) -> Bool {
  any day in @days { day.times is some(times) and times.at(mark) == moment }
}

pub spec fn Month.is_fasting(self, moment: Moment) -> Bool {
  any day in @days {
    day.times is some(times) and times.dawn <= moment < times.sunset
  }
}

// Whether it's noon of the next date at -12:00, or later.
spec fn is_over_everywhere(date: time.Date, moment: Moment) -> Bool {
  moment >= date.start_of_day() + 36h + 12h
}

pub spec fn Month.is_over(self, moment: Moment) -> Bool {
  is_over_everywhere(@days[@days.size - 1].date, moment)
}

// Whether it's certain that a day's mark came before this moment. NOTES.md has the rule.
pub spec fn Month.is_behind(self, day: Day, mark: Mark, moment: Moment) -> Bool {
  if day.times is some(times) { return times.at(mark) < moment }

  is_over_everywhere(day.date, moment) or any later in @days {
    later.date > day.date and later.times is some(times) and match mark {
      :suhoor => times.midnight <= moment
      :sunset => times.suhoor <= moment
    }
  }
}

// For a missing day, this is only true if it's certain: the date is over everywhere, or the
// household has reached a later day that it did supply.
pub fn Month.has_passed(self, day: Day, mark: Mark, now: Moment) -> Bool {
  claim result == @is_behind(day, mark, now)

  if day.times is some(times) { return times.at(mark) < now }

  now >= day.over_everywhere() or @days.any(later => {
    times = later.times else return false

    // A sunset can be after midnight, so it takes the next predawn meal to rule one out.
    reached = if mark is :sunset { times.suhoor } else { times.midnight }
    later.date > day.date and now >= reached
  })
}

// Whether a missing day may have begun. It hasn't while a supplied date before it is still running.
fn Month.may_have_begun(self, day: Day, now: Moment) -> Bool {
  now >= day.begun_somewhere() and not @days.any(earlier => {
    earlier.times is some(times) and earlier.date < day.date and now < times.midnight + 24h
  })
}

// ## Greetings

// Whether this is the first day whose mark may be still to come, be it supplied or missing.
pub spec fn Month.is_next(self, index: Int, mark: Mark, sent: Moment) -> Bool {
  0 <= index < @days.size
    and not @is_behind(@days[index], mark, sent)
    and every earlier in 0..index { @is_behind(@days[earlier], mark, sent) }
}

// When a greeting for the next sunset or predawn meal is due.
pub fn Month.next(self, mark: Mark, sent: Moment) -> Due {
  claim if result is :at(moment) { @lists(mark, moment) and moment >= sent }

  // A missing day isn't skipped: the greeting waits for it.
  claim match result {
    :at(moment) => any index, day in @days {
      @is_next(index, mark, sent) and day.times is some(times) and times.at(mark) == moment
    }
    :waiting(:day(date)) => any index, day in @days {
      @is_next(index, mark, sent) and day.times is none and day.date == date
    }
    :waiting(:next_ramadan) => every day in @days { @is_behind(day, mark, sent) }
    :waiting(:start | :eid) => false
  }

  day = @days.first_where(day => not @has_passed(day, mark, sent))
    else return :waiting(:next_ramadan)
  day.due(mark)
}

// When a greeting for one day of Ramadan is due. That may be before it was sent. But one that's
// sent after the month is over is meant for the next, which the household hasn't dated yet.
pub fn Month.on_day(self, number: DayNumber, mark: Mark, sent: Moment) -> Due {
  // No other day stands in for the one that was named.
  claim if result is :at(moment) {
    @days.get(number - 1)?.times is some(times) and times.at(mark) == moment and not @is_over(sent)
  }

  // It only waits for that day's row, or for a Ramadan that has such a day and isn't over.
  claim if result is :waiting(need) {
    if @days.get(number - 1) is some(day) and not @is_over(sent) {
      day.times is none and need == :day(day.date)
    } else {
      need is :next_ramadan
    }
  }

  if sent >= @last_day().over_everywhere() { return :waiting(:next_ramadan) }
  day = @days.get(number - 1) else return :waiting(:next_ramadan)
  day.due(mark)
}

pub fn Month.on_last_day(self, mark: Mark, sent: Moment) -> Due { @on_day(@days.size, mark, sent) }

// Whether it's 00:00 UTC on the 60th day after the start date, or later.
pub spec fn Month.is_too_late_for_eid(self, moment: Moment) -> Bool {
  moment.micros() >= @days[0].date.start_of_day().micros() + 60 * 86_400_000_000
}

// For this many days from a start date, an Eid greeting is for that year's Eid. That covers Ramadan
// and about a month after it. README.md gives the limit.
const days_for_eid_greetings = 60

// When an Eid greeting is due. That may be before it was sent.
pub fn Month.on_eid(self, sent: Moment) -> Due {
  // The first of README.md's rules that applies decides.
  spec last = @days[@days.size - 1]
  claim match (@is_too_late_for_eid(sent), @eid, last.times) {
    (true, _, _) => result == :waiting(:next_ramadan)
    (false, none, _) => result == :waiting(:eid)
    (false, some(_), none) => result == :waiting(:day(last.date))
    (false, some(given), some(times)) => result == :at(max(given, times.sunset))
  }

  cutoff = @days[0].date.start_of_day() + 24h * days_for_eid_greetings
  if sent >= cutoff { return :waiting(:next_ramadan) }
  given = @eid else return :waiting(:eid)
  match @last_day().due(:sunset) {
    :at(sunset) => :at(max(given, sunset))
    :waiting(need) => :waiting(need)
  }
}

fn Day.due(self, mark: Mark) -> Due {
  times = @times else return :waiting(:day(@date))
  :at(times.at(mark))
}

// ## Fasts

// Whether this day is missing, and nothing rules out that it's under way. NOTES.md has the rule.
pub spec fn Month.is_in_doubt(self, day: Day, moment: Moment) -> Bool {
  day.times is none
    and not @is_behind(day, :sunset, moment)
    and moment >= day.date.start_of_day() - 14h
    and every earlier in @days {
      if earlier.date < day.date and earlier.times is some(times) { moment >= times.midnight + 24h }
    }
}

// Whether the household is known not to be fasting.
pub spec fn Month.may_eat(self, moment: Moment) -> Bool {
  not @is_fasting(moment) and every day in @days { not @is_in_doubt(day, moment) }
}

// Returns the first time, from `from` on, at which the household isn't fasting. If only a missing
// day could tell, it waits for that.
pub fn Month.after_fast(self, from: Moment) -> Due {
  claim if result is :at(end) { end >= from and @may_eat(end) }
  claim if result is :at(end) { end == from or @lists(:sunset, end) }

  // It holds nothing for longer than the fast, and only waits for a missing day that may be
  // under way when that ends.
  claim if @may_eat(from) { result == :at(from) }
  claim if result is :at(end) {
    every moment: Moment {
      if from <= moment < end { @is_fasting(moment) }
    }
  }

  claim if result is :waiting(need) {
    any day in @days {
      @is_in_doubt(day, @end_of_fast(from)) and need == :day(day.date)
    }
  }

  end = @end_of_fast(from)
  for day in @days {
    if day.times is none and @may_have_begun(day, end) and not @has_passed(day, :sunset, end) {
      return :waiting(:day(day.date))
    }
  }

  :at(end)
}

// Returns the first moment from `from` on that's in none of the supplied fasts. Two of them can
// overlap, as while a household corrects its offset a row at a time.
fn Month.end_of_fast(self, from: Moment) -> Moment {
  claim result >= from and not @is_fasting(result)
  claim every moment: Moment {
    if from <= moment < result { @is_fasting(moment) }
  }

  var end = from
  while @sunset_of_fast_at(end) is some(sunset) {
    decreases @days.count(day => day.times is some(times) and times.sunset > end)

    end = sunset
  }

  end
}

fn Month.sunset_of_fast_at(self, now: Moment) -> Moment? {
  for day in @days {
    if day.times is some(times) and times.dawn <= now < times.sunset { return times.sunset }
  }

  none
}

// ## Whatever a missing day turns out to be

// Whether this row could be supplied for a missing date without running into the days around it.
spec fn Month.has_room_for(self, date: time.Date, missing: Times) -> Bool {
  every day in @days {
    if day.times is some(times) {
      (day.date >= date or times.midnight + 24h <= missing.dawn)
        and (day.date <= date
          or (missing.suhoor < times.midnight and missing.sunset < times.suhoor))
    }
  }
}

// Held food doesn't go out in a fast that the household has yet to tell the broker of.
pub proof fn food_misses_an_unknown_fast(month: Month, day: Day, row: Row, from: Moment) {
  require month.days.has(day) and day.times is none
  require month.has_room_for(day.date, Times(day.date, row))

  spec times = Times(day.date, row)
  claim if month.after_fast(from) is :at(due) { not (times.dawn <= due < times.sunset) }
}

// `Month.next` only passes over a missing day if the greeting really was sent too late for it.
pub proof fn greeting_skips_no_unknown_day(
  month: Month,
  day: Day,
  row: Row,
  mark: Mark,
  sent: Moment,
) {
  require day.times is none
  require month.has_room_for(day.date, Times(day.date, row))

  claim if month.is_behind(day, mark, sent) { Times(day.date, row).at(mark) < sent }
}
