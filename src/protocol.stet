// Parses a client's lines.
import time
import ./household { MonthLength, Ramadan, Setting }
import ./rejection { Rejection }
import ./timetable { ClockTime, Row }

pub type Request = command(Command) | query(Query)
pub type Command = set(Setting)
pub type Query = | timetable

// Returns the token in a connection's first line.
pub fn parse_hello(line: [u8]) -> Text fails Rejection {
  text = line.utf8() else fail Rejection.denied
  ["HELLO", token] = text.words().list() else fail Rejection.denied
  token
}

pub fn parse(line: [u8]) -> Request fails Rejection {
  text = line.utf8() else fail Rejection.unknown
  match text.words().list() {
    ["START", first, length] => :command(:set(:start(parse_ramadan(first, length))))
    ["DAY", date, suhoor, dawn, sunset, offset] =>
      :command(:set(:day(parse_date(date), parse_row(suhoor, dawn, sunset, offset))))
    ["DROP", date] => :command(:set(:drop(parse_date(date))))
    ["TIMETABLE"] => :query(:timetable)
    ["START" | "DAY" | "DROP" | "TIMETABLE", ..] => fail Rejection.usage
    else => fail Rejection.unknown
  }
}

fn parse_date(word: Str) -> time.Date {
  date = time.Date.parse(word) else fail Rejection.date
  if date.year == 9999 { fail Rejection.date }  // A month could run off the end of the calendar.
  date
}

fn parse_ramadan(first: Str, length: Str) -> Ramadan {
  days = length.parse_digits(10) else fail Rejection.length
  Ramadan { first: parse_date(first), length: MonthLength.of(days) else fail Rejection.length }
}

fn parse_time(word: Str) -> ClockTime { timetable.parse_clock_time(word) else fail Rejection.time }

fn parse_row(suhoor_word: Str, dawn_word: Str, sunset_word: Str, offset_word: Str) -> Row {
  suhoor = parse_time(suhoor_word)
  dawn = parse_time(dawn_word)
  sunset = parse_time(sunset_word)
  offset = timetable.parse_offset(offset_word) else fail Rejection.offset
  if not (suhoor < dawn < sunset and 0 <= dawn < timetable.minutes_per_day) { fail Rejection.order }
  Row { suhoor, dawn, sunset, offset }
}
