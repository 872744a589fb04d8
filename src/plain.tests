// A slow, plain version of what the broker does for one reader, written from README.md and
// NOTES.md. It has no alarms, and learns when a copy is due by letting time run.
import ./homes { Event, Home, date_word, hour, whole_day }

pub table Meal | event: Event {
  suhoor       | :suhoor
  sunset       | :sunset
}

pub type Occasion = now | next(Meal) | on_day(number: Int, Meal) | on_last_day(Meal) | eid

pub fn Occasion.word(self) -> Text {
  match self {
    :now => "now"
    :next(meal) => meal.name
    :on_day(number, meal) => "{meal.name}:{number}"
    :on_last_day(meal) => "{meal.name}:last"
    :eid => "eid"
  }
}

pub data Sent { sender: Int, at: Int, occasion: Occasion, is_food: Bool, parent: Int? }

pub type Answer = at(Int) | waiting(Text)

// A reply is left out for a reader who was never going to get the post that it answers.
pub type Loss = withdrawn | left_out

pub type Outcome = kept(Answer) | lost(Loss)

data Copied { post: Sent, since: Int? = none, released: Int? = none, loss: Loss? = none }

fn Copied.is_held(self) -> Bool { @released is none and @loss is none }

// Post 1's copy is the first in `copies`. `inbox` has the ids of those that were released.
pub type Mailbox { copies: List<Copied> = [], pub readonly inbox: List<Int> = [] }

pub fn Mailbox.new() -> Mailbox { Mailbox {} }

pub fn Mailbox.has_copy(self, id: Int) -> Bool { @copies[id - 1].loss is none }

pub fn Mailbox.add(edit self, post: Sent) {
  is_left_out = post.parent is some(parent) and not @has_copy(parent)
  @copies.push(Copied { post, loss: if is_left_out { :left_out } else { none } })
}

pub fn Mailbox.withdraw(edit self, id: Int) {
  target = copy @copies[id - 1]
  if not target.is_held() { return }

  var going = List<Int>()
  for index, held in @copies {
    if not (held.is_held() and @leads_back_to(index + 1, id)) { continue }
    if held.post.sender != target.post.sender { return }
    going.push(index)
  }

  for index in going { @copies[index].loss = :withdrawn }
}

fn Mailbox.leads_back_to(self, from: Int, id: Int) -> Bool {
  from == id or (@copies[from - 1].post.parent is some(parent) and @leads_back_to(parent, id))
}

// The clock has been set back to this minute.
pub fn Mailbox.forget_waits_after(edit self, now: Int) {
  for edit held in @copies {
    if held.since is some(since) and since > now { held.since = none }
  }
}

// Releases each copy that falls due between these two minutes.
pub fn Mailbox.run(edit self, home: Home, from: Int, until: Int) {
  var now = from
  while now <= until {
    var next = until + 1
    for index in 0..@copies.size {
      held = @copies[index]
      if not held.is_held() { continue }
      if held.since is some(since) and due(home, held.post, since) is :waiting(_) { continue }
      if held.post.parent is some(parent) and not @inbox.has(parent) { continue }

      match due(home, held.post, now) {
        :waiting(_) => @copies[index].since = now
        :at(later) if later > now => next = min(next, later)
        :at(_) => {
          @copies[index].released = now
          @inbox.push(index + 1)
        }
      }
    }

    now = next
  }
}

// What will have become of each copy in a year, if the reader changes nothing.
pub fn Mailbox.outcomes(take self, home: Home, now: Int) -> List<Outcome> {
  @run(home, now, now + 365 * whole_day)

  var answers = List<Outcome>()
  for each_copy in @copies {
    answers.push(
      if each_copy.loss is some(loss) {
        :lost(loss)
      } else if each_copy.released is some(at) {
        :kept(:at(at))
      } else if each_copy.post.parent is some(parent) and not @inbox.has(parent) {
        answers[parent - 1]
      } else {
        :kept(due(home, each_copy.post, each_copy.since else panic("it has had its turn")))
      }
    )
  }

  answers
}

fn due(home: Home, post: Sent, from: Int) -> Answer {
  is_held_food = post.is_food and home.holds
  if post.occasion is :now and not is_held_food { return :at(from) }

  days = home.ramadan()
  last = days.last() else return :waiting("start")
  var at = from
  if post.occasion is :next(meal) | :on_day(_, meal) | :on_last_day(meal) {
    meant = match post.occasion {
      :on_day(number, _) => if post.at < end_of(last) { days.get(number - 1) } else { none }
      :on_last_day(_) => if post.at < end_of(last) { some(last) } else { none }
      else => days.first_where(day => not has_gone_by(home, day, meal, post.at))
    }

    day = meant else return :waiting("next-ramadan")
    if not home.rows.has(day) { return :waiting("day:{date_word(day)}") }
    at = max(at, home.minute(day, meal.event))
  }

  if post.occasion is :eid {
    if post.at >= (days[0] + 60) * whole_day { return :waiting("next-ramadan") }
    eid = home.eid else return :waiting("eid")
    if not home.rows.has(last) { return :waiting("day:{date_word(last)}") }
    at = max(at, max(home.eid_minute(eid), home.minute(last, :sunset)))
  }

  if not is_held_food { return :at(at) }

  supplied = days.filter(day => home.rows.has(day))
  for day in supplied {
    if at >= home.minute(day, :dawn) { at = max(at, home.minute(day, :sunset)) }
  }

  for day in days {
    if home.rows.has(day) or has_gone_by(home, day, :sunset, at) { continue }
    is_ahead = at < day * whole_day - 14 * hour
      or supplied.any(earlier => earlier < day and at < home.minute(earlier, :midnight) + whole_day)
    if not is_ahead { return :waiting("day:{date_word(day)}") }
  }

  if at >= (days[0] + 350) * whole_day { :waiting("start") } else { :at(at) }
}

pub fn has_gone_by(home: Home, day: Int, meal: Meal, now: Int) -> Bool {
  if home.rows.has(day) { return home.minute(day, meal.event) < now }

  sign: Event = if meal is :sunset { :suhoor } else { :midnight }
  now >= end_of(day)
    or home.ramadan()
      .any(later => later > day and home.rows.has(later) and home.minute(later, sign) <= now)
}

// Noon of the next date at -12:00.
fn end_of(day: Int) -> Int { (day + 1) * whole_day + 12 * hour + 12 * hour }
