// Plays random weeks of family life, and checks the rules in NOTES.md against plain records of what
// each household said. Those records use none of the broker's own arithmetic.
import time
import ./harness { Broker, utc }
import ./household { Name }
import ./posts { PostId }

// Local times are in hours: the meal is at 4, dawn at 5, and sunset as the row says.
table Home | offset: Int | offset_word: Str {
  jakarta  | 7           | "+07:00"
  toronto  | -5          | "-05:00"
}

type February = Int where 8 <= it <= 12
type SunsetHour = Int where 16 <= it <= 19
type Small = Int where 0 <= it <= 3
type Hours = Int where 1 <= it <= 14
type Meal = suhoor | sunset
type Address = now | next(Meal) | on_day(Small, Meal)

type Step =
  | start(Home, is_late: Bool)
  | supply(Home, February, SunsetHour)
  | drop(Home, February)
  | hold(Home, Bool)
  | post(Address, is_food: Bool)
  | reply(back: Small, Address, is_food: Bool)
  | pass(Hours)
  | outage(Hours)

data Said { first: Int = 8, sunsets: Map<Int, Int> = Map(), holds: Bool = false }
data Sent { at: Moment, address: Address, is_food: Bool, parent: Int? }

data World {
  broker: Broker = Broker { family: ["jakarta", "toronto"] },
  said: List<Said> = [Said {}, Said {}],
  sent: List<Sent> = [],
  arrived: List<(Home, Int)> = [],
  told: Map<(Home, Int), Text> = Map(),  // what the sender last heard of each held copy
}

fn Home.login(self) -> Name { Name.of(@name) else panic("it's one word") }

fn Home.moment(self, day: Int, hour: Int) -> Moment {
  utc("02-01 00:00") + 24h * (day - 1) + 1h * (hour - @offset)
}

fn World.meal(self, home: Home, day: Int, meal: Meal) -> Moment? {
  sunset = try @said[Int(home)].sunsets.get(day)
  home.moment(day, if meal is :suhoor { 4 } else { sunset })
}

// A change of settings takes back what senders were told about that household.
fn World.set(edit self, home: Home, line: Str) {
  @broker.ask(home.login(), line)
  @told.retain((key, _) => key.0 != home)
}

fn World.send(edit self, parent: Int?, address: Address, is_food: Bool) {
  verb = parent.map(id => "REPLY {id}") else "POST"
  when = match address {
    :now => copy "now"
    :next(meal) => copy meal.name
    :on_day(index, meal) => "{meal.name}:{index + 1}"
  }

  @sent.push(Sent { at: @broker.now, address, is_food, parent })
  @broker.ask("jakarta", "{verb} {when} {if is_food { "food" } else { "chat" }} {@sent.size}")
}

fn World.play(edit self, step: Step) {
  match step {
    :start(home, is_late) => {
      @said[Int(home)].first = if is_late { 9 } else { 8 }
      @set(home, "START 2027-02-0{@said[Int(home)].first} 30")
    }
    :supply(home, day, sunset) => {
      @said[Int(home)].sunsets[day] = sunset
      @set(home, "DAY 2027-02-{day.zero_pad(2)} 04:00 05:00 {sunset}:00 {home.offset_word}")
    }
    :drop(home, day) => {
      _ = @said[Int(home)].sunsets.swap_remove(day)
      @set(home, "DROP 2027-02-{day.zero_pad(2)}")
    }
    :hold(home, is_on) => {
      @said[Int(home)].holds = is_on
      @set(home, if is_on { "HOLD on" } else { "HOLD off" })
    }
    :post(address, is_food) => @send(none, address, is_food)
    :reply(back, address, is_food) => if back < @sent.size {
      @send(@sent.size - back, address, is_food)
    }
    :pass(hours) => @broker.run_until(@broker.now + 1h * hours)
    :outage(hours) => {
      @told.retain((_, words) => words.starts_with("waiting"))
      @broker.now += 1h * hours
      @broker.run_until(@broker.now)
    }
  }

  @check()
}

fn World.check(edit self) {
  for home in Home.all {
    known = @arrived.count(key => key.0 == home)
    for text in @broker.inbox(home.login())[known..] {
      id = text.to_int() else panic("a post's text is its id")
      @check_arrival(home, id)
      @arrived.push((home, id))
    }
  }

  for id in 1..=@sent.size {
    lines = @broker.ask("jakarta", "WHEN {id}")
    for home in Home.all {
      words = lines[Int(home)].trim_prefix("COPY {id} {home.name} ")
      expect words.starts_with("released") == @arrived.has((home, id))

      // Nothing is overdue, and a time that was given still stands.
      if words.strip_prefix("due ") is some(at) {
        expect time.parse(at) is some(due) and due > @broker.now
      }

      if @told.get((home, id)) is some(before) {
        expect if before.starts_with("waiting") {
          words.starts_with("waiting")
        } else {
          words.words().last() == before.words().last()
        }
      }

      @told[(home, id)] = words
    }
  }
}

fn World.check_arrival(self, home: Home, id: Int) {
  post = @sent[id - 1]
  said = @said[Int(home)]
  at = @broker.state.released.get((home.login(), PostId(id)))?.at else panic("it's in the inbox")

  expect not @arrived.has((home, id))
  if post.parent is some(parent) { expect @arrived.has((home, parent)) }

  match post.address {
    :now => {}
    :on_day(index, meal) => expect @meal(home, said.first + index, meal) is some(due) and due <= at
    :next(meal) => {
      // The day of sending has to be known, and the one after it if that day's moment had passed.
      var day = said.first
      while home.moment(day, 24) <= post.at { day += 1 }

      if @meal(home, day, meal) is some(todays) and todays < post.at { day += 1 }
      expect @meal(home, day, meal) is some(due) and due <= at
    }
  }

  // They really do fast on the days that they haven't supplied.
  if post.is_food and said.holds {
    for day in said.first..said.first + 30 {
      expect not (home.moment(day, 5) <= at < home.moment(day, said.sunsets.get(day) else 19))
    }
  }
}

// A generated list is usually too short for two posts to be held at once.
test "the rules hold, whatever the family does" (steps: [Step; 40]) {
  var world = World {}
  for home in Home.all {
    world.play(:start(home, false))
    world.play(:hold(home, true))
    for day in [8, 9, 11] { world.play(:supply(home, day, 18)) }
  }

  for step in steps { world.play(step) }

  for _ in 0..4 { world.play(:pass(14)) }
}
