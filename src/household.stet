// What a household has told the broker about itself.
import time
import ./month { Day, Month, Times }
import ./rejection { Rejection }
import ./timetable { Row }

const max_rows = 1_000

pub type Name = Text where 1 <= it.size <= 64 and is_one_word(it)

fn is_one_word(text: Str) -> Bool {
  text.char_list().all(c => not c.is_space() and not c.is_unsafe_to_print())
}

pub type MonthLength = Int where 29 <= it <= 30

// `first` is the date of the first fast, on the household's own calendar.
pub data Ramadan { first: time.Date, length: MonthLength } where first.year < 9999

pub fn Ramadan.dates(self) -> List<time.Date> {
  claim result.size == @length
  claim every index, date in result { time.epoch_day(date) == time.epoch_day(@first) + index }

  List.filled_by(
    @length,
    days => @first.plus_days(days) else panic("the calendar has a year to go"),
  )
}

// Whether it's 00:00 UTC on the 350th day after the start date, or later.
pub spec fn Ramadan.is_lapsed(self, moment: Moment) -> Bool {
  moment.micros() >= @first.start_of_day().micros() + 350 * 86_400_000_000
}

// Rows are kept by date and not by day of Ramadan. When the moon is sighted a day later than
// expected, the start date moves, but each date's sunset stays where it was.
pub data Household {
  ramadan: Ramadan? = none,
  rows: Map<time.Date, Row> = Map(),
  holds_food: Bool = false,
}

// Returns none until the household has given its start date.
pub fn Household.month(self) -> Month? {
  claim (result is none) == (@ramadan is none)

  // It has as many days as the household said, one for each date from its start.
  claim if result is some(found) and @ramadan is some(said) {
    found.days.size == said.length and every index, day in found.days {
      time.epoch_day(day.date) == time.epoch_day(said.first) + index
    }
  }

  // Each day has the times of its own date's row, or none.
  claim if result is some(found) {
    every day in found.days {
      if @rows.get(day.date) is some(row) {
        day.times == Times(day.date, row)
      } else {
        day.times is none
      }
    }
  }

  // It lapses when the start date does.
  claim if result is some(found) and @ramadan is some(said) {
    every moment: Moment { found.has_lapsed(moment) == said.is_lapsed(moment) }
  }

  ramadan = try @ramadan
  Month(ramadan.dates().map(date => @day(date)))
}

fn Household.day(self, date: time.Date) -> Day {
  Day { date, times: @rows.get(date).map(row => Times(date, row)) }
}

pub type Setting = start(Ramadan) | day(time.Date, Row) | drop(time.Date) | hold_food(Bool)

// A setting changes what it names, and nothing else.
pub spec fn Household.differs_by(self, earlier: Household, setting: Setting) -> Bool {
  @ramadan == (if setting is :start(ramadan) { some(ramadan) } else { earlier.ramadan })
    and @holds_food == (if setting is :hold_food(is_on) { is_on } else { earlier.holds_food })
    and every date: time.Date {
      @rows.get(date) == match setting {
        :day(named, row) if named == date => some(row)
        :drop(named) if named == date => none
        else => earlier.rows.get(date)
      }
    }
}

pub fn Household.apply(edit self, setting: Setting) fails Rejection {
  // Only a new row for a full timetable is refused.
  claim fails
    == (setting is :day(date, _) and not (old @rows).has(date) and old @rows.size >= 1_000)

  claim if succeeds { @differs_by(old self, setting) }

  match setting {
    :start(ramadan) => @ramadan = ramadan
    :day(date, row) => {
      if @rows.size >= max_rows and not @rows.has(date) { fail Rejection.rows }
      @rows[date] = row
    }
    :drop(date) => _ = @rows.swap_remove(date)
    :hold_food(is_on) => @holds_food = is_on
  }
}
