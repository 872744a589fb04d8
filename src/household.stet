// What a household has told the broker about itself.
import time
import ./month { Day, Month, Times, shows }
import ./rejection { Rejection }
import ./timetable { ClockTime, Row, UtcOffset }

const max_rows = 1_000

pub type Name = Text where 1 <= it.size <= 64 and is_one_word(it)

fn is_one_word(text: Str) -> Bool {
  text.char_list().all(c => not c.is_space() and not c.is_unsafe_to_print())
}

pub type MonthLength = Int where 29 <= it <= 30

// `first` is the date of the first fast, on the household's own calendar.
pub data Ramadan { first: time.Date, length: MonthLength } where first.year < 9999

pub fn Ramadan.dates(self) -> List<time.Date> {
  claim result.size == @length
  claim every index, date in result { time.epoch_day(date) == time.epoch_day(@first) + index }

  List.filled_by(
    @length,
    days => @first.plus_days(days) else panic("the calendar has a year to go"),
  )
}

// Whether it's 00:00 UTC on the 350th day after the start date, or later.
pub spec fn Ramadan.is_lapsed(self, moment: Moment) -> Bool {
  moment.micros() >= @first.start_of_day().micros() + 350 * 86_400_000_000
}

// The date of a household's Eid, and the local time at which it wants its greetings.
pub data Eid { date: time.Date, at: ClockTime, offset: UtcOffset }

// The claims count days by this, and the code by `Ramadan.days_until`.
spec fn Eid.days_after(self, earlier: time.Date) -> Int {
  time.epoch_day(@date) - time.epoch_day(earlier)
}

fn Eid.moment(self) -> Moment { @date.start_of_day() - 1m * @offset + 1m * @at }

// Writes it as a client would.
pub fn Eid.words(self) -> Text {
  "{@date} {timetable.clock_time_text(@at)} {timetable.offset_text(@offset)}"
}

fn Ramadan.days_until(self, eid: Eid) -> Int { eid.date.day_number() - @first.day_number() }

// Whether the last fast is on the day before this Eid.
fn Ramadan.ends_on_eve_of(self, eid: Eid) -> Bool { @days_until(eid) == @length }

// Rows are kept by date and not by day of Ramadan. When the moon is sighted a day later than
// expected, the start date moves, but each date's sunset stays where it was.
pub data Household {
  ramadan: Ramadan? = none,
  rows: Map<time.Date, Row> = Map(),
  holds_food: Bool = false,
  eid: Eid? = none,
} where if @eid is some(given) { @ramadan is some(said) and said.ends_on_eve_of(given) }

// Returns none until the household has given its start date.
pub fn Household.month(self) -> Month? {
  claim (result is none) == (@ramadan is none)

  // It has as many days as the household said, one for each date from its start.
  claim if result is some(found) and @ramadan is some(said) {
    found.days.size == said.length and every index, day in found.days {
      time.epoch_day(day.date) == time.epoch_day(said.first) + index
    }
  }

  // Each day has the times of its own date's row, or none.
  claim if result is some(found) {
    every day in found.days {
      if @rows.get(day.date) is some(row) {
        day.times == Times(day.date, row)
      } else {
        day.times is none
      }
    }
  }

  // Its Eid is when the household's clocks show the time that it gave, if it gave one.
  claim if result is some(found) {
    if @eid is some(given) {
      found.eid is some(moment) and shows(moment, given.offset, given.date, given.at)
    } else {
      found.eid is none
    }
  }

  // It lapses when the start date does.
  claim if result is some(found) and @ramadan is some(said) {
    every moment: Moment { found.has_lapsed(moment) == said.is_lapsed(moment) }
  }

  ramadan = try @ramadan
  Month(ramadan.dates().map(date => @day(date)), @eid?.moment())
}

fn Household.day(self, date: time.Date) -> Day {
  Day { date, times: @rows.get(date).map(row => Times(date, row)) }
}

// Whether the household has given its Eid, the time that it gave has come, and the sun has set on
// its last fast, which is the day before.
pub spec fn Household.has_reached_eid(self, now: Moment) -> Bool {
  @eid is some(eid)
    and @ramadan is some(ramadan)
    and eid.days_after(ramadan.first) == ramadan.length
    and has_shown(now, eid.offset, eid.date, eid.at)
    and any eve: time.Date {
      eid.days_after(eve) == 1
        and @rows.get(eve) is some(row)
        and has_shown(now, row.offset, eve, row.sunset)
    }
}

spec fn has_shown(now: Moment, offset: Int, date: time.Date, minutes: Int) -> Bool {
  now.micros() + offset * 60_000_000 >= date.start_of_day().micros() + minutes * 60_000_000
}

pub type Setting =
  | start(Ramadan)
  | day(time.Date, Row)
  | drop(time.Date)
  | hold_food(Bool)
  | eid(Eid)
  | no_eid

// A setting changes what it names, and nothing else, except that an Eid sets the month's length,
// and a new start date forgets an Eid that's no longer the day after the last fast.
pub spec fn Household.differs_by(self, earlier: Household, setting: Setting) -> Bool {
  ramadan_is_right = match setting {
    :start(ramadan) => @ramadan == ramadan
    :eid(eid) => @ramadan is some(ramadan)
      and earlier.ramadan?.first == ramadan.first
      and eid.days_after(ramadan.first) == ramadan.length
    else => @ramadan == earlier.ramadan
  }

  eid_is_right = match (setting, earlier.eid) {
    (:eid(eid), _) => @eid == eid
    (:no_eid, _) => @eid is none
    (:start(ramadan), some(eid)) if eid.days_after(ramadan.first) != ramadan.length => @eid is none
    else => @eid == earlier.eid
  }

  ramadan_is_right
    and eid_is_right
    and @holds_food == (if setting is :hold_food(is_on) { is_on } else { earlier.holds_food })
    and every date: time.Date {
      @rows.get(date) == match setting {
        :day(named, row) if named == date => some(row)
        :drop(named) if named == date => none
        else => earlier.rows.get(date)
      }
    }
}

pub fn Household.apply(edit self, setting: Setting) fails Rejection {
  // Only a new row for a full timetable is refused, or an Eid that can't end the month, or the same
  // start date with a length that disagrees with the Eid.
  claim fails == match setting {
    :start(ramadan) => (old @ramadan)?.first == ramadan.first
      and (old @eid) is some(eid)
      and eid.days_after(ramadan.first) != ramadan.length
    :day(date, _) => not (old @rows).has(date) and old @rows.size >= 1_000
    :eid(eid) => not ((old @ramadan) is some(said)
      and (eid.days_after(said.first) == 29 or eid.days_after(said.first) == 30))
    else => false
  }

  claim if succeeds { @differs_by(old self, setting) } else { identical(self, old self) }

  // So no setting runs into the rule that an Eid is the day after the last fast.
  claim never panics

  match setting {
    :start(ramadan) => {
      if @eid is some(eid) and not ramadan.ends_on_eve_of(eid) {
        if @ramadan?.first == ramadan.first { fail Rejection.eid_given }
        @eid = none
      }

      @ramadan = ramadan
    }
    :day(date, row) => {
      if @rows.size >= max_rows and not @rows.has(date) { fail Rejection.rows }
      @rows[date] = row
    }
    :drop(date) => _ = @rows.swap_remove(date)
    :hold_food(is_on) => @holds_food = is_on
    :eid(eid) => {
      ramadan = @ramadan else fail Rejection.eid
      length = MonthLength.of(ramadan.days_until(eid)) else fail Rejection.eid
      self = Household { ..self, ramadan: Ramadan { ..ramadan, length }, eid }
    }
    :no_eid => @eid = none
  }
}
