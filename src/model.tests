// Plays random weeks of family life, and checks the rules in NOTES.md against plain records of what
// each household said. It also compares the broker with a plain version of it.
import time
import ./harness { Broker }
import ./homes {
  City, Edition, Event, Feast, Gathering, Home, date_word, hour, moment, utc_word, whole_day,
}
import ./plain { Mailbox, Meal, Occasion, Sent, has_gone_by }
import ./posts { PostId }

const family_size = 3
const lunar_year = 354

// The later Ramadans end around a leap day and a new year.
table Year | first_fast: Str {
  ordinary | "2027-02-08"
  leap     | "2060-02-02"
  turning  | "2032-12-03"
}

// `skipped` is how many days of Ramadan come before the week.
table Week | skipped: Int {
  first    | -1
  last     | 26
}

type Seat = Int where 0 <= it < family_size
type Weekday = Int where 0 <= it <= 4
type Small = Int where 0 <= it <= 3
type Hours = Int where 1 <= it <= 14
type Nudge = Int where -1 <= it <= 1

// How long after the first fast an Eid is. That's too soon or too late for some households.
type Moon = Int where 29 <= it <= 31

type Address = now | next(Meal) | on_day(Small, Meal) | on_last_day(Meal) | eid

type Step =
  | start(Seat, is_late: Bool, is_short: Bool)
  | supply(Seat, Weekday, Edition)
  | drop(Seat, Weekday)
  | hold(Seat, Bool)
  | give_eid(Seat, Moon, Gathering)
  | forget_eid(Seat)
  | post(Seat, Address, is_food: Bool)
  | reply(Seat, back: Small, Address, is_food: Bool)
  | withdraw(back: Small, is_by_sender: Bool)
  | pass(Hours)
  | reach(Seat, Event, minutes: Nudge)
  | outage(Hours)
  | set_back(Hours)

// What a COPY line says. `day` is the date that it waits for, if that's what it lacks.
type Told = released(Moment) | due(Moment) | waiting(day: Int?) | withdrawn

// Returns none if the reply has no line for this reader.
fn read_told(reply: [Text], id: Int, reader: Str) -> Told? {
  prefix = "COPY {id} {reader} "
  line = try reply.first_where(found => found.starts_with(prefix))
  match line.trim_prefix(prefix).words().list() {
    ["released", at] => :released(time.parse(at) else panic("it's a time"))
    ["due", at] => :due(time.parse(at) else panic("it's a time"))
    ["waiting", need] => :waiting(need.strip_prefix("day:").map(date => read_day(date)))
    ["withdrawn"] => :withdrawn
    else => panic("a copy has one of those four states")
  }
}

fn Told.time(self) -> Moment? {
  if self is :released(at) | :due(at) { at } else { none }
}

fn read_day(date: Str) -> Int {
  (time.Date.parse(date) else panic("it's a date")).day_number()
}

data World {
  broker: Broker,
  first_fast: Int,
  week: Week,
  homes: List<Home>,
  mailboxes: List<Mailbox> = List.filled(family_size, Mailbox()),
  sent: List<Sent> = [],
  arrived: List<(Int, Int)> = [],
  told: Map<(Int, Int), Told> = Map(),  // what the sender last heard of each held copy
  set_back_to: Int? = none,             // the earliest that the clock has been set back to
}

fn World.new(year: Year, week: Week, first_city: City) -> World {
  first_fast = read_day(year.first_fast)
  homes = List.filled_by(family_size, seat => Home {
    city: City.all[(Int(first_city) + seat) % City.all.size],
  })

  now = moment((first_fast + week.skipped) * whole_day + 9 * hour)
  World { broker: Broker { now, family: homes.map(home => home.name()) }, first_fast, week, homes }
}

fn World.now(self) -> Int { @broker.now.seconds() / 60 }

fn World.day(self, weekday: Weekday) -> Int { @first_fast + @week.skipped + weekday }

// A change of settings takes back what senders were told about that household's held copies.
fn World.set(edit self, seat: Seat, line: Str) {
  expect @broker.ask(@homes[seat].name(), line) == ["OK"]
  @told.retain((key, told) => key.0 != seat or told is :withdrawn)
  @run_plain_until(@now())
  for home in @homes {
    expect @broker.ask(home.name(), "TIMETABLE") == home.listing()
  }
}

fn World.start(edit self, seat: Seat, first: Int, is_short: Bool) {
  length = if is_short { 29 } else { 30 }
  line = "START {date_word(first)} {length}"
  if @homes[seat].eid is some(eid) and eid.day != first + length {
    if @homes[seat].first == first {
      expect @broker.ask(@homes[seat].name(), line) fails :eid_given
      return
    }

    @homes[seat].eid = none
  }

  @homes[seat].first = first
  @homes[seat].length = length
  @set(seat, line)
}

fn World.give_eid(edit self, seat: Seat, eid: Feast) {
  line = @homes[seat].eid_line(eid)
  if @homes[seat].first is some(first) and 29 <= eid.day - first <= 30 {
    @homes[seat].length = eid.day - first
    @homes[seat].eid = eid
    @set(seat, line)
  } else {
    expect @broker.ask(@homes[seat].name(), line) fails :eid
  }
}

fn World.send(edit self, sender: Seat, parent: Int?, address: Address, is_food: Bool) {
  occasion: Occasion = match address {
    :now => :now
    :next(meal) => :next(meal)
    :on_day(index, meal) => :on_day(max(@week.skipped, 0) + index + 1, meal)
    :on_last_day(meal) => :on_last_day(meal)
    :eid => :eid
  }

  post = Sent { sender, at: @now(), occasion, is_food, parent }
  verb = parent.map(id => "REPLY {id}") else "POST"
  line = "{verb} {occasion.word()} {if is_food { "food" } else { "chat" }} {@sent.size + 1}"
  if parent is some(id) and @sent[id - 1].sender != sender and not @arrived.has((sender, id)) {
    expect @broker.ask(@homes[sender].name(), line) fails :parent
    return
  }

  if parent is some(id) and @would_miss_its_reader(sender, id) {
    expect @broker.ask(@homes[sender].name(), line) fails :withdrawn
    return
  }

  reply = @broker.ask(@homes[sender].name(), line)
  @sent.push(post)
  expect reply == @broker.ask(@homes[sender].name(), "WHEN {@sent.size}")
  for edit mailbox in @mailboxes { mailbox.add(post) }
  @run_plain_until(@now())
}

fn World.would_miss_its_reader(self, sender: Seat, answered: Int) -> Bool {
  writer = @sent[answered - 1].sender
  (writer != sender and not @mailboxes[writer].has_copy(answered))
    or @mailboxes.all(mailbox => not mailbox.has_copy(answered))
}

// It takes back what this sender was told of their own posts from this one on, and nothing else.
fn World.withdraw(edit self, id: Int, is_by_sender: Bool) {
  sender = @sent[id - 1].sender
  if not is_by_sender {
    expect @broker.ask(@homes[(sender + 1) % family_size].name(), "WITHDRAW {id}") fails :sender
    return
  }

  name = @homes[sender].name()
  reply = @broker.ask(name, "WITHDRAW {id}")
  expect reply == @broker.ask(name, "WHEN {id}")
  for edit mailbox in @mailboxes { mailbox.withdraw(id) }

  for own in id..=@sent.size {
    if @sent[own - 1].sender != sender { continue }
    lines = @broker.ask(name, "WHEN {own}")
    for seat, home in @homes {
      if read_told(lines, own, home.name()) == :withdrawn { @told[(seat, own)] = :withdrawn }
    }
  }
}

fn World.play(edit self, step: Step) {
  match step {
    :start(seat, is_late, is_short) => @start(seat, @first_fast + Int(is_late), is_short)
    :supply(seat, weekday, edition) => {
      day = @day(weekday)
      @homes[seat].rows[day] = edition
      @set(seat, "DAY {date_word(day)} {@homes[seat].row_words(day)}")
    }
    :drop(seat, weekday) => {
      day = @day(weekday)
      _ = @homes[seat].rows.swap_remove(day)
      @set(seat, "DROP {date_word(day)}")
    }
    :hold(seat, is_on) => {
      @homes[seat].holds = is_on
      @set(seat, if is_on { "HOLD on" } else { "HOLD off" })
    }
    :give_eid(seat, days, gathering) =>
      @give_eid(seat, Feast { day: @first_fast + days, gathering })
    :forget_eid(seat) => {
      @homes[seat].eid = none
      @set(seat, "EID none")
    }
    :post(seat, address, is_food) => @send(seat, none, address, is_food)
    :reply(seat, back, address, is_food) => if back < @sent.size {
      @send(seat, @sent.size - back, address, is_food)
    }
    :withdraw(back, is_by_sender) => if back < @sent.size {
      @withdraw(@sent.size - back, is_by_sender)
    }
    :pass(hours) => @run_until(@now() + hours * hour)
    :reach(seat, event, minutes) => {
      var day = @now() / whole_day - 1
      while @homes[seat].minute(day, event) + minutes <= @now() { day += 1 }

      @run_until(@homes[seat].minute(day, event) + minutes)
    }
    :outage(hours) => @jump(hours * hour)
    :set_back(hours) => @jump(-hours * hour)
  }

  @check()
}

// The clock skips these minutes, or goes back if they're negative. Nobody sends anything.
fn World.jump(edit self, minutes: Int) {
  @broker.now += 1m * minutes
  now = @now()
  if minutes < 0 {
    @set_back_to = min(@set_back_to else now, now)
    for edit mailbox in @mailboxes { mailbox.forget_waits_after(now) }
  }

  @told.retain((_, told) => told is :withdrawn or (minutes > 0 and told is :waiting(_)))
  @run_until(now)
}

fn World.run_until(edit self, minute: Int) {
  @run_plain_until(minute)
  @broker.run_until(moment(minute))
}

fn World.run_plain_until(edit self, minute: Int) {
  now = @now()
  for seat in 0..family_size { @mailboxes[seat].run(@homes[seat], now, minute) }
}

// ## Checking

// This follows every step.
fn World.check(edit self) {
  @check_new_arrivals()
  @check_what_senders_are_told()
  @compare_with_plain()
}

fn World.compare_with_plain(edit self) {
  var replies = List.filled(@sent.size, List<Text>())
  for seat in 0..family_size {
    home = @homes[seat]
    mailbox = @mailboxes[seat]
    expect @broker.inbox(home.name()) == mailbox.inbox.map(id => "{id}")

    var needs = Map<Text, Int>()
    for index, outcome in mailbox.outcomes(home, @now()) {
      words = match outcome {
        :kept(:at(minute)) if mailbox.inbox.has(index + 1) => "released {utc_word(minute)}"
        :kept(:at(minute)) => "due {utc_word(minute)}"
        :kept(:waiting(need)) => "waiting {need}"
        :lost(:withdrawn) => "withdrawn"
        :lost(:left_out) => continue
      }

      replies[index].push("COPY {index + 1} {home.name()} {words}")
      if outcome is :kept(:waiting(need)) { needs.increment(need) }
    }

    // A reader is asked for just what their senders are told that they're waiting for.
    expect @broker.ask(home.name(), "NEEDS")
      == needs.map((need, count) => "NEED {need} {count}") + ["OK"]
  }

  for index, lines in replies {
    sender = @homes[@sent[index].sender].name()
    expect @broker.ask(sender, "WHEN {index + 1}") == lines + ["OK {index + 1}"]
  }
}

fn World.check_new_arrivals(edit self) {
  for seat in 0..family_size {
    known = @arrived.count(key => key.0 == seat)
    for text in @broker.inbox(@homes[seat].name())[known..] {
      id = text.to_int() else panic("a post's text is its id")
      @check_arrival(seat, id)
      @arrived.push((seat, id))
    }
  }
}

fn World.check_what_senders_are_told(edit self) {
  for id in 1..=@sent.size {
    reply = @broker.ask(@homes[@sent[id - 1].sender].name(), "WHEN {id}")
    for seat in 0..family_size {
      told = read_told(reply, id, @homes[seat].name()) else {
        expect @is_below_a_withdrawal(seat, id) and not @told.has((seat, id))
        continue
      }

      @check_is_true(seat, id, told)
      @check_still_stands(seat, id, told)
      @check_wait(seat, id, told)
      @told[(seat, id)] = told
    }
  }
}

fn World.check_is_true(self, seat: Seat, id: Int, told: Told) {
  expect (told is :released(_)) == @arrived.has((seat, id))

  // A copy is withdrawn for good, and only by its own sender's request.
  expect (told is :withdrawn) == (@told.get((seat, id)) == :withdrawn)

  // Nothing is overdue.
  if told is :due(at) { expect at > @broker.now }
}

// A time that was given doesn't move, and a wait doesn't end by itself.
fn World.check_still_stands(self, seat: Seat, id: Int, told: Told) {
  before = @told.get((seat, id)) else return
  match before {
    :released(at) | :due(at) => expect told.time() == at
    :waiting(_) => expect told is :waiting(_)
    :withdrawn => expect told is :withdrawn
  }
}

fn World.is_below_a_withdrawal(self, seat: Seat, id: Int) -> Bool {
  parent = @sent[id - 1].parent else return false
  @told.get((seat, parent)) == :withdrawn or @is_below_a_withdrawal(seat, parent)
}

// Unless a reply is addressed to a day, it doesn't wait for one that's over before its turn comes.
fn World.check_wait(self, seat: Seat, id: Int, told: Told) {
  :waiting(some(day)) = told else return
  Sent { occasion: :now, parent: some(parent), .. } = @sent[id - 1] else return
  parent_told = @told.get((seat, parent)) else panic("it was checked first")
  turn = parent_told.time() else return  // The parent is waiting too.
  var minute = turn.seconds() / 60

  // If the clock has been set back since the post came, the reply may have had an earlier turn.
  if @arrived.has((seat, parent)) { minute = min(minute, @set_back_to else minute) }
  expect not has_gone_by(@homes[seat], day, :sunset, minute)
}

fn World.check_arrival(self, seat: Seat, id: Int) {
  post = @sent[id - 1]
  home = @homes[seat]
  release = @broker.state.released.get((home.name(), PostId(id))) else panic("it's in the inbox")
  at = release.at.seconds() / 60

  expect not @arrived.has((seat, id))
  if post.parent is some(parent) { expect @arrived.has((seat, parent)) }

  // The day that a greeting is really for has to have been supplied.
  if post.occasion is :next(meal) | :on_day(_, meal) | :on_last_day(meal) {
    days = home.ramadan()
    meant = match post.occasion {
      :on_day(number, _) => days.get(number - 1)
      :on_last_day(_) => days.last()
      else => days.first_where(day => home.minute(day, meal.event) >= post.at)
    }

    expect meant is some(day) and home.rows.has(day) and home.minute(day, meal.event) <= at
  }

  // Nobody is wished a happy Eid with a fast still to keep, or sooner than they asked.
  if post.occasion is :eid {
    expect home.eid is some(eid) and home.eid_minute(eid) <= at
    expect home.ramadan().all(day => home.minute(day, :sunset) <= at)
  }

  // They really do fast on the days that they haven't supplied, and again twelve moons later.
  if post.is_food and home.holds {
    expect home.first is not none
    for day in home.ramadan().flat_map(day => [day, day + lunar_year]) {
      expect not (home.minute(day, :dawn) <= at < home.minute(day, :sunset))
    }
  }
}

// ## The weeks

// How a household begins the week. It has supplied every day but `gap`.
data Outset { is_short: Bool, gap: Weekday? }

const whole_week = Outset { is_short: false, gap: none }

// A household gives its start date, turns its hold on and supplies its days. If it gives an Eid
// too, that's what makes its month short.
fn World.set_up(
  edit self,
  seat: Seat,
  outset: Outset,
  gives_start: Bool = true,
  eid_at: Gathering? = none,
) {
  if gives_start {
    @play(:start(seat, false, outset.is_short and eid_at is none))
  }

  @play(:hold(seat, true))
  if eid_at is some(gathering) {
    @play(:give_eid(seat, if outset.is_short { 29 } else { 30 }, gathering))
  }

  for weekday in 0..=4 {
    if outset.gap != weekday { @play(:supply(seat, weekday, :printed)) }
  }
}

// A generated list is usually too short for two posts to be held at once.
test "the rules hold, whatever the family does" (
  year: Year,
  week: Week,
  city: City,
  outsets: [Outset; family_size],
  has_latecomer: Bool,
  steps: [Step; 40],
) {
  set_time_limit(120s)
  var world = World(year, week, city)
  for seat, outset in outsets {
    world.set_up(seat, outset, gives_start: seat > 0 or not has_latecomer)
  }

  for step in steps { world.play(step) }

  for _ in 0..8 { world.play(:pass(14)) }
}

// A reply by any household, or a withdrawal by a post's sender.
type Turn = answer(Seat, back: Small, Address) | take_back(Small)

// Drawn weeks seldom withdraw a post that has replies behind it. Here the first household has the
// first post at once, and it's due for the second and waiting for the third.
test "the rules hold when posts are withdrawn from a thread" (
  city: City,
  sender: Seat,
  turns: [Turn; 10],
  steps: [Step; 6],
) {
  set_time_limit(120s)
  var world = World(:ordinary, :first, city)
  world.set_up(1, whole_week)
  world.play(:hold(2, true))

  world.play(:pass(12))
  world.play(:reach(1, :dawn, 1))
  world.play(:post(sender, :now, true))
  for turn in turns {
    world.play(match turn {
      :answer(seat, back, address) => :reply(seat, back % world.sent.size, address, false)
      :take_back(back) => :withdraw(back, true)
    })
  }

  for step in steps { world.play(step) }

  for seat in 0..family_size { world.play(:hold(seat, false)) }
}

// Each household has Eid greetings waiting. The second spell begins just before new ones become
// next year's.
test "the rules hold at Eid, and a month after it" (
  year: Year,
  city: City,
  outsets: [Outset; family_size],
  gatherings: [Gathering; family_size],
  spells: [[Step; 12]; 2],
) {
  set_time_limit(120s)
  var world = World(year, :last, city)
  for is_food in [false, true] { world.play(:post(0, :eid, is_food)) }

  for seat, outset in outsets { world.set_up(seat, outset, eid_at: gatherings[seat]) }

  for (day, steps) in [(28, spells[0]), (59, spells[1])] {
    world.run_until((world.first_fast + day) * whole_day)
    world.play(:pass(12))
    for step in steps { world.play(step) }
  }

  for _ in 0..3 {
    world.play(:pass(12))
    world.play(:post(0, :eid, false))
  }
}

// How many days ago a start date was. It lapses in a few days, or did some time ago.
type Age = Int where 346 <= it <= 360

// Some households give an old start date, and then life goes on, in which they may put it right.
data Spell { ages: [Age?; family_size], steps: [Step; 12] }

test "the rules hold in a second year, whoever forgets their start date" (
  year: Year,
  city: City,
  spells: [Spell; 2],
) {
  set_time_limit(120s)
  var world = World(year, :first, city)
  for seat in 0..family_size { world.set_up(seat, whole_week) }

  for spell in spells {
    for seat, age in spell.ages {
      world.start(seat, world.now() / whole_day - (age else continue), false)
      world.check()
    }

    for step in spell.steps { world.play(step) }
  }

  for _ in 0..8 { world.play(:pass(14)) }
}

// How far a clock may be ahead.
table Lead     | minutes: Int {
  minutes_fast | 5
  hours_fast   | 7 * hour
  days_fast    | 2 * whole_day
  month_fast   | 31 * whole_day
  year_fast    | 366 * whole_day
}

// Food is posted before the clock goes wrong and while it's wrong, and life goes on throughout.
test "the rules hold when a fast clock is put right" (
  week: Week,
  city: City,
  outsets: [Outset; family_size],
  hours: Hours,
  lead: Lead,
  spells: [[Step; 5]; 3],
) {
  set_time_limit(120s)
  var world = World(:ordinary, week, city)
  for seat, outset in outsets { world.set_up(seat, outset) }

  world.play(:pass(hours))
  for (steps, minutes) in [(spells[0], lead.minutes), (spells[1], -lead.minutes)] {
    for step in steps { world.play(step) }

    world.play(:post(0, :now, true))
    world.jump(minutes)
    world.check()
  }

  for step in spells[2] { world.play(step) }

  for _ in 0..4 { world.play(:pass(14)) }
}
