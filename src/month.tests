import ./harness { utc }
import ./household { Household, Ramadan }

fn february(day: time.Day) -> time.Date { time.Date { year: 2027, month: 2, day } }

// Jakarta's month from February 8, with rows for these days of Ramadan. In UTC, its predawn meal is
// at 21:00 on the date before, dawn is at 21:40, and sunset is at 11:15.
fn jakarta(supplied: [Int]) -> Month {
  ramadan = Ramadan { first: february(8), length: 29 }
  var household = Household { ramadan }
  for number in supplied {
    row = Row { suhoor: 4 * 60, dawn: 4 * 60 + 40, sunset: 18 * 60 + 15, offset: 7 * 60 }
    household.rows[ramadan.dates()[number - 1]] = row
  }

  household.month() else panic("it has a start date")
}

test "the next sunset is the first of Ramadan that hasn't passed" {
  month = jakarta([1, 2, 29])
  expect month.next(:sunset, utc("01-08 12:00")) == :at(utc("02-08 11:15"))
  expect month.next(:sunset, utc("02-08 11:15")) == :at(utc("02-08 11:15"))
  expect month.next(:sunset, utc("02-08 11:15") + 1ms) == :at(utc("02-09 11:15"))
  expect month.next(:suhoor, utc("02-08 09:00")) == :at(utc("02-08 21:00"))
  expect month.next(:sunset, utc("03-08 11:16")) == :waiting(:next_ramadan)
}

test "a missing day is neither skipped nor filled in from its neighbors" {
  month = jakarta([1, 3])
  expect month.next(:sunset, utc("02-08 12:00")) == :waiting(:day(february(9)))
  expect month.next(:sunset, utc("02-09 20:59")) == :waiting(:day(february(9)))
  expect month.on_day(2, :suhoor, utc("02-01 00:00")) == :waiting(:day(february(9)))
}

test "a household that joins late needn't supply the days that are behind it" {
  expect jakarta([5]).next(:sunset, utc("02-11 21:00")) == :at(utc("02-12 11:15"))
  expect jakarta([5]).next(:suhoor, utc("02-11 17:00")) == :at(utc("02-11 21:00"))
  expect jakarta([]).next(:sunset, utc("02-12 00:00")) == :waiting(:day(february(11)))
}

test "a numbered day is counted from the household's own start" {
  month = jakarta([1, 27])
  expect month.on_day(27, :sunset, utc("02-08 09:00")) == :at(utc("03-06 11:15"))
  expect month.on_day(1, :sunset, utc("02-20 09:00")) == :at(utc("02-08 11:15"))
  expect month.on_day(30, :sunset, utc("02-08 09:00")) == :waiting(:next_ramadan)
  expect month.on_day(1, :sunset, utc("12-31 09:00")) == :waiting(:next_ramadan)
}

test "a numbered greeting is this year's until the last date is over everywhere" {
  month = jakarta([29])
  expect month.on_day(29, :sunset, utc("03-09 23:59")) == :at(utc("03-08 11:15"))
  expect month.on_day(29, :sunset, utc("03-10 00:00")) == :waiting(:next_ramadan)
}

test "with no rows, food waits from when the first date begins anywhere until the last is over" {
  month = jakarta([])
  for outside in [utc("02-07 09:59"), utc("03-10 00:00")] {
    expect month.after_fast(outside) == :at(outside)
  }

  expect month.after_fast(utc("02-07 10:00")) == :waiting(:day(february(8)))
  expect month.after_fast(utc("03-09 23:59"))
    == :waiting(:day(time.Date { year: 2027, month: 3, day: 8 }))
}
