// One row of a timetable, as it's printed on the mosque's sheet: local clock times.
import time

pub const minutes_per_day = 24 * 60

// Minutes from the midnight that begins the row's date. Far from the equator, the predawn meal can
// be before that midnight and sunset after the next one, so this reaches to the noon on each side.
pub type ClockTime = Int where -12 * 60 <= it < 36 * 60

// Minutes east of UTC. The range is that of the world's time zones.
pub const westmost_offset = -12 * 60
pub const eastmost_offset = 14 * 60
pub type UtcOffset = Int where westmost_offset <= it <= eastmost_offset

// Suhoor is the predawn meal. Each row has its own offset, since clocks change and people travel.
pub data Row { suhoor: ClockTime, dawn: ClockTime, sunset: ClockTime, offset: UtcOffset }
  where suhoor < dawn < sunset and 0 <= dawn < minutes_per_day

// Reads HH:MM, with "-1" after it for the day before, or "+1" for the day after.
pub fn parse_clock_time(word: Str) -> ClockTime? {
  (clock, days) = if word.strip_suffix("-1") is some(rest) {
    (rest, -1)
  } else if word.strip_suffix("+1") is some(rest) {
    (rest, 1)
  } else {
    (word, 0)
  }

  minutes = try parse_minutes(clock)
  ClockTime.of(days * minutes_per_day + minutes)
}

// Reads +HH:MM or -HH:MM.
pub fn parse_offset(word: Str) -> UtcOffset? {
  if word.strip_prefix("-") is some(west) { return UtcOffset.of(-(try parse_minutes(west))) }
  UtcOffset.of(try parse_minutes(try word.strip_prefix("+")))
}

fn parse_minutes(word: Str) -> Int? {
  if word.size != "HH:MM".size { return none }
  clock = try time.TimeOfDay.parse(word)
  clock.hour * 60 + clock.minute
}

// Writes the row as a client would.
pub fn Row.words(self) -> Text {
  times = [@suhoor, @dawn, @sunset].map(at => clock_time_text(at)).join(" ")
  "{times} {offset_text(@offset)}"
}

pub fn offset_text(offset: UtcOffset) -> Text {
  "{if offset < 0 { "-" } else { "+" }}{minutes_text(offset.abs())}"
}

pub fn clock_time_text(at: ClockTime) -> Text {
  suffix = if at < 0 { "-1" } else if at >= minutes_per_day { "+1" } else { "" }
  minutes_text(at.floor_mod(minutes_per_day)) + suffix
}

fn minutes_text(minutes: Int) -> Text {
  "{(minutes / 60).zero_pad(2)}:{(minutes % 60).zero_pad(2)}"
}
