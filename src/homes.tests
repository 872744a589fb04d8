// Households for the random weeks, and plain records of what each has said. Times are whole minutes
// and dates are whole days, both since 1970. None of this uses the broker's own arithmetic.
import time
import ./household { Name }

pub const hour = 60
pub const whole_day = 24 * hour

// The times are local. Reykjavik's sunset is after midnight, and Tromsø's suhoor is before it.
pub table City | offset: Int    | suhoor: Int   | dawn: Int     | sunset: Int {
  jakarta      | 7 * hour       | 4 * hour      | 5 * hour      | 18 * hour
  st_johns     | -3 * hour - 30 | 4 * hour + 55 | 5 * hour + 40 | 17 * hour + 12
  reykjavik    | 0              | 50            | hour + 30     | 24 * hour + 4
  kathmandu    | 5 * hour + 45  | 4 * hour + 10 | 5 * hour + 21 | 17 * hour + 49
  tromso       | 2 * hour       | -10           | hour + 10     | 22 * hour + 30
  pago_pago    | -11 * hour     | 4 * hour + 20 | 4 * hour + 58 | 18 * hour + 57
  kiritimati   | 14 * hour      | 5 * hour      | 5 * hour + 30 | 18 * hour + 45
}

// A household may correct a row's sunset, or write the same times on a clock that's gone back.
pub type Edition = printed | earlier_sunset | later_sunset | clocks_back

pub type Event = midnight | suhoor | dawn | sunset

// The local time at which a household wants its Eid greetings. The first two are on the day before,
// and may be before its last sunset.
pub table Gathering | local_time: Int | word: Str {
  afternoon_before  | -7 * hour       | "17:00-1"
  evening_before    | -5 * hour       | "19:00-1"
  morning           | 7 * hour + 30   | "07:30"
  late_night        | 24 * hour + 15  | "00:15+1"
}

pub data Feast { day: Int, gathering: Gathering }

pub data Home {
  city: City,
  first: Int? = none,
  length: Int = 30,
  rows: Map<Int, Edition> = Map(),
  holds: Bool = false,
  eid: Feast? = none,
}

pub fn Home.name(self) -> Name { Name.of(@city.name) else panic("it's one word") }

pub fn Home.ramadan(self) -> List<Int> {
  first = @first else return []
  List.filled_by(@length, index => first + index)
}

// When something happens on a day. The sun also sets on the days that a household hasn't supplied.
pub fn Home.minute(self, day: Int, event: Event) -> Int {
  day * whole_day + @local_time(day, event) - @offset(day)
}

pub fn Home.eid_minute(self, eid: Feast) -> Int {
  eid.day * whole_day + eid.gathering.local_time - @city.offset
}

fn Home.offset(self, day: Int) -> Int {
  @city.offset - if @rows.get(day) == :clocks_back { hour } else { 0 }
}

fn Home.local_time(self, day: Int, event: Event) -> Int {
  usual = match (event, @rows.get(day) else :printed) {
    (:midnight, _) => return 0
    (:suhoor, _) => @city.suhoor
    (:dawn, _) => @city.dawn
    (:sunset, :earlier_sunset) => @city.sunset - 2 * hour
    (:sunset, :later_sunset) => @city.sunset + 35
    (:sunset, _) => @city.sunset
  }

  // No day has the same times as its neighbors, so one that stood in for another would show.
  usual + day % 5 + @offset(day) - @city.offset
}

// Writes a row as a client would.
pub fn Home.row_words(self, day: Int) -> Text {
  times = [Event.suhoor, :dawn, :sunset].map(event => {
    at = @local_time(day, event)
    if at < 0 { return "{clock_word(at + whole_day)}-1" }
    if at >= whole_day { "{clock_word(at - whole_day)}+1" } else { clock_word(at) }
  })

  "{times.join(" ")} {offset_word(@offset(day))}"
}

pub fn Home.eid_line(self, eid: Feast) -> Text {
  "EID {date_word(eid.day)} {eid.gathering.word} {offset_word(@city.offset)}"
}

// What TIMETABLE should say.
pub fn Home.listing(self) -> List<Text> {
  var lines = List<Text>()
  for index, day in @ramadan() {
    row = if @rows.has(day) { @row_words(day) } else { "missing" }
    lines.push("DAY {index + 1} {date_word(day)} {row}")
  }

  if @eid is some(eid) { lines.push(@eid_line(eid)) }
  lines + ["OK hold {if @holds { "on" } else { "off" }}"]
}

fn offset_word(offset: Int) -> Text {
  "{if offset < 0 { "-" } else { "+" }}{clock_word(offset.abs())}"
}

fn clock_word(minutes: Int) -> Text {
  "{(minutes / hour).zero_pad(2)}:{(minutes % hour).zero_pad(2)}"
}

pub fn date_word(day: Int) -> Text { "{time.Date.from_day_number(day)}" }

pub fn utc_word(minute: Int) -> Text {
  "{date_word(minute / whole_day)}T{clock_word(minute % whole_day)}:00Z"
}

pub fn moment(minute: Int) -> Moment { Moment.from_seconds(minute * 60) }
