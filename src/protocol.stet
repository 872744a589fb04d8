// Parses a client's lines.
import time
import ./household { Eid, MonthLength, Ramadan, Setting }
import ./month { DayNumber, Mark }
import ./posts { Body, Draft, PostId, Topic, When }
import ./rejection { Rejection }
import ./timetable { ClockTime, Row, UtcOffset }

pub type Request = command(Command) | query(Query)
pub type Command = set(Setting) | post(Draft) | withdraw(PostId)
pub type Query = timetable | needs | when(PostId)

// A connection's first line. `seen` is how much of its inbox the client already has, or none if it
// only wants what's released from now on.
pub data Hello { token: Text, seen: Size? }

pub fn parse_hello(line: [u8]) -> Hello fails Rejection {
  text = line.utf8() else fail Rejection.denied
  match text.words().list() {
    ["HELLO", token, "new"] => Hello { token, seen: none }
    ["HELLO", token, seen] => Hello {
      token,
      seen: some(parse_count(seen) else fail Rejection.seen),
    }
    ["HELLO", _] => fail Rejection.seen
    else => fail Rejection.denied
  }
}

pub fn parse(line: [u8]) -> Request fails Rejection {
  // A line that isn't a command is refused as such, even if it isn't UTF-8 either.
  request = parse_text(line.utf8_lossy())
  if line.utf8() is none { fail Rejection.text }
  request
}

fn parse_text(text: Str) -> Request fails Rejection {
  match text.words().list() {
    ["START", first, length] => :command(:set(:start(parse_ramadan(first, length))))
    ["DAY", date, suhoor, dawn, sunset, offset] =>
      :command(:set(:day(parse_date(date), parse_row(suhoor, dawn, sunset, offset))))
    ["DROP", date] => :command(:set(:drop(parse_date(date))))
    ["HOLD", "on"] => :command(:set(:hold_food(true)))
    ["HOLD", "off"] => :command(:set(:hold_food(false)))
    ["EID", "none"] => :command(:set(:no_eid))
    ["EID", date, at, offset] => :command(:set(:eid(parse_eid(date, at, offset))))
    ["POST", when, topic, ..] =>
      :command(:post(parse_draft(none, when, topic, after_words(text, 3))))
    ["REPLY", id, when, topic, ..] =>
      :command(:post(parse_draft(parse_id(id), when, topic, after_words(text, 4))))
    ["WITHDRAW", id] => :command(:withdraw(parse_id(id)))
    ["TIMETABLE"] => :query(:timetable)
    ["NEEDS"] => :query(:needs)
    ["WHEN", id] => :query(:when(parse_id(id)))
    ["START" | "DAY" | "DROP" | "HOLD" | "EID", ..] => fail Rejection.usage
    ["POST" | "REPLY" | "WITHDRAW" | "TIMETABLE" | "NEEDS" | "WHEN", ..] => fail Rejection.usage
    else => fail Rejection.unknown
  }
}

fn parse_count(word: Str) -> Size? { Size.of(try word.parse_digits(10)) }

// ## Timetables

fn parse_date(word: Str) -> time.Date {
  date = time.Date.parse(word) else fail Rejection.date
  if date.year == 9999 { fail Rejection.date }  // A month could run off the end of the calendar.
  date
}

fn parse_ramadan(first: Str, length: Str) -> Ramadan {
  days = length.parse_digits(10) else fail Rejection.length
  Ramadan { first: parse_date(first), length: MonthLength.of(days) else fail Rejection.length }
}

fn parse_time(word: Str) -> ClockTime { timetable.parse_clock_time(word) else fail Rejection.time }

fn parse_offset(word: Str) -> UtcOffset { timetable.parse_offset(word) else fail Rejection.offset }

fn parse_row(suhoor_word: Str, dawn_word: Str, sunset_word: Str, offset_word: Str) -> Row {
  suhoor = parse_time(suhoor_word)
  dawn = parse_time(dawn_word)
  sunset = parse_time(sunset_word)
  offset = parse_offset(offset_word)
  if not (suhoor < dawn < sunset and 0 <= dawn < timetable.minutes_per_day) { fail Rejection.order }
  Row { suhoor, dawn, sunset, offset }
}

fn parse_eid(date: Str, at: Str, offset: Str) -> Eid {
  Eid { date: parse_date(date), at: parse_time(at), offset: parse_offset(offset) }
}

// ## Posts

fn parse_id(word: Str) -> PostId { PostId(parse_count(word) else fail Rejection.usage) }

fn parse_draft(parent: PostId?, when: Str, topic: Str, body: Str) -> Draft {
  Draft {
    parent,
    when: parse_when(when),
    topic: Topic.from_name(topic) else fail Rejection.topic,
    body: Body.of(body) else fail Rejection.text,
  }
}

fn parse_when(word: Str) -> When {
  if word == "now" { return :now }
  if word == "eid" { return :eid }

  (name, day) = word.cut(':')
  mark = Mark.from_name(name) else fail Rejection.when
  if day == "last" { return :on_last_day(mark) }

  digits = day else return :next(mark)
  number = digits.parse_digits(10) else fail Rejection.when
  :on_day(DayNumber.of(number) else fail Rejection.when, mark)
}

// Returns the rest of a line after its first few words, with the spaces inside it kept.
fn after_words(line: Str, count: Size) -> Str {
  var rest = line.trim()
  for word in line.words().list().first_items(count) { rest = rest.trim_prefix(word).trim_start() }

  rest
}
