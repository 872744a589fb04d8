// Parses a client's lines.
import time
import ./household { MonthLength, Ramadan }
import ./rejection { Rejection }

pub type Command = start(Ramadan)

// Returns the token in a connection's first line.
pub fn parse_hello(line: [u8]) -> Text fails Rejection {
  text = line.utf8() else fail Rejection.denied
  ["HELLO", token] = text.words().list() else fail Rejection.denied
  token
}

pub fn parse(line: [u8]) -> Command fails Rejection {
  text = line.utf8() else fail Rejection.unknown
  match text.words().list() {
    ["START", first, length] => :start(parse_ramadan(first, length))
    ["START", ..] => fail Rejection.usage
    else => fail Rejection.unknown
  }
}

fn parse_date(word: Str) -> time.Date { time.Date.parse(word) else fail Rejection.date }

fn parse_ramadan(first: Str, length: Str) -> Ramadan {
  days = length.parse_digits(10) else fail Rejection.length
  Ramadan { first: parse_date(first), length: MonthLength.of(days) else fail Rejection.length }
}
