// Tomorrow as it's lived: time passes, and a diary keeps what happened and how it left the house.
import ./actions { Action, refusal }
import ./hours { Time }
import ./house { House }
import ./laws
import ./manor { Room, Spot, Stain }

pub const minutes_per_action = 5

// How an event came about. A long walk has an event for each room, and those after the first are
// onward. The cat's mischief and the start of the day are unbidden.
pub type Origin = chosen(Action) | onward | unbidden

// `house` is as the event left it.
pub data Event { time: Time, story: Text, house: House, origin: Origin = :unbidden }

fn Event.dirtied_shoes(self) -> Bool { @house.soles is some(soles) and soles.since == @time }

// The earliest time at which a camera sees this. An action that's only just beginning doesn't show,
// but the cat strikes in an instant.
fn Event.shows_from(self) -> Int {
  if @origin is :unbidden { @time } else { @time + 1 }
}

pub type Day { pub readonly diary: List<Event> } where diary.size > 0
  claim every event in @diary { is_settled(event.house) }
  claim @diary[0].house.soles is none
  claim every at in 1..@diary.size { follows(@diary[at - 1].house, @diary[at]) }
  claim @diary[0].origin is :unbidden and @diary[0].time == hours.morning
  claim every event in @diary { event.shows_from() <= event.house.now }
  claim every later in 0..@diary.size {
    every at in 0..later { @diary[at].shows_from() <= @diary[later].shows_from() }
  }

// Time has moved on since the shoes were dirtied, so the next event can't be taken for that one.
spec fn is_settled(house: House) -> Bool {
  laws.is_sound(house) and (house.soles?.since else 0) < house.now
}

spec fn follows(before: House, event: Event) -> Bool {
  laws.mends_nothing(before, event.house) and laws.treads_truly(before, event.time, event.house)
}

pub fn Day.new() -> Day {
  Day { diary: [Event { time: hours.morning, story: "You let yourself in.", house: House {} }] }
}

pub fn Day.house(self) -> read House { @diary[@diary.size - 1].house }

pub fn Day.is_over(self) -> Bool { @house().now == hours.evening }

pub fn Day.actions(self) -> List<Action> {
  @diary.filter_map(event => if event.origin is :chosen(action) { some(action) } else { none })
}

// Returns the time at which a walk to this room would end, even if that's after six.
pub fn arrival_in(house: House, room: Room) -> Int {
  house.now + house.here.route_to(room).size * minutes_per_action
}

spec fn adds(before: Day, action: Action, after: Day) -> Bool {
  known = before.diary.size
  before.diary.is_prefix_of(after.diary)
    and after.diary.size > known
    and after.diary[known].origin == :chosen(action)
    and after.diary[known].time == before.house().now
    and every later in known + 1..after.diary.size { after.diary[later].origin is not :chosen(_) }
}

spec fn after_steps(house: House, rooms: [Room]) -> House {
  last = rooms.last() else return house
  before = after_steps(house, rooms[..rooms.size - 1])
  if not is_settled(before) { return before }
  events = events_from(before, :go(last)) catch _ { return before }
  events.last()?.house else before
}

pub fn Day.act(edit self, action: Action) {
  // A refused action takes no time and changes nothing.
  claim if fails { identical(self, old self) }

  // One that's allowed is added to the diary, at the time that was shown, and rewrites none of it.
  claim if succeeds { adds(old self, action, self) }

  // Near or far, a walk leaves the house, and so the time, as its rooms do one by one.
  claim if succeeds and action is :go(goal) {
    identical(@house(), after_steps((old self).house(), (old self).house().here.route_to(goal)))
  }

  // A long one takes five minutes a room, and is refused just if it would end after six.
  claim if action is :go(goal) and (old self).house().here.route_to(goal).size > 1 {
    end = (old self).house().now + 5 * (old self).house().here.route_to(goal).size
    if end > 18 * 60 { fails } else { succeeds and @house().now == end }
  }

  // Once a time has been reached, nothing changes what a camera saw then.
  claim every time: Time {
    if time <= (old self).house().now {
      time <= @house().now and identical(@house_at(time), (old self).house_at(time))
    }
  }

  if action is :go(goal) and @house().here.route_to(goal).size > 1 {
    @walk(goal)
  } else {
    @diary.append(events_from(@house(), action))
  }
}

// Each room goes in the diary just as if it had been typed by itself, apart from its origin.
fn Day.walk(edit self, goal: Room) {
  if arrival_in(@house(), goal) > hours.evening {
    fail refusal("There isn't time to get there before six.")
  }

  route = @house().here.route_to(goal)
  for at, room in route {
    invariant if at == 0 { identical(self, old self) } else { adds(old self, :go(goal), self) }
    invariant @house().now == (old self).house().now + at * minutes_per_action
    invariant identical(@house(), after_steps((old self).house(), route[..at]))

    var events = events_from(@house(), :go(room)) catch _ {
      panic("a route goes door by door, and there's time for all of it")
    }

    events[0].origin = if at == 0 { :chosen(:go(goal)) } else { :onward }
    @diary.append(events)
  }
}

fn events_from(take house: House, action: Action) -> List<Event> {
  proved require is_settled(house)

  claim if succeeds {
    1 <= result.size <= 2
      and result[0].origin == :chosen(action)
      and result[0].time == (old house).now
      and follows(old house, result[0])
      and is_settled(result[0].house)
  }

  claim if succeeds and result.size == 2 {
    result[1].origin is :unbidden
      and follows(result[0].house, result[1])
      and is_settled(result[1].house)
  }

  claim if succeeds {
    result[0].time < result[0].house.now
      and if result.size == 2 { result[0].time < result[1].time <= result[1].house.now }
  }

  start = house.now
  if start == hours.evening { fail refusal("The day is over.") }
  story = actions.perform(edit house, action)
  end: Time = if action is :wait_until(time) {
    time
  } else {
    min(start + minutes_per_action, hours.evening)
  }

  var events: List<Event> = [
    Event { time: start, story, house: House { ..house, now: end }, origin: :chosen(action) },
  ]
  if start < hours.noon <= end {
    house.now = hours.noon
    if actions.let_cat_prowl(edit house) is some(mischief) {
      events.push(Event { time: hours.noon, story: mischief, house: House { ..house, now: end } })
    }
  }

  events
}

// Lets the rest of the day go by, which gives the cat his turn if he hasn't had it.
pub fn Day.finish(edit self) {
  if @is_over() { return }
  @act(:wait_until(hours.evening)) catch _ { panic("waiting is allowed until the day is over") }
}

// Takes back the last action and all that followed it. Returns false if there's none.
pub fn Day.undo(edit self) -> Bool {
  claim result == (old @diary).any(event => event.origin is :chosen(_))
  claim if result {
    @diary.is_prefix_of(old @diary)
      and @diary.size < (old @diary).size
      and (old @diary)[@diary.size].origin is :chosen(_)
      and every later in @diary.size + 1..(old @diary).size {
        (old @diary)[later].origin is not :chosen(_)
      }
  } else {
    identical(self, old self)
  }

  last = @diary.find_last_where(event => event.origin is :chosen(_)) else return false
  @diary.truncate(last)
  true
}

// One undo after any action, however long a walk it is, leaves the day as it was before.
pub fn one_undo_is_enough(before: Day, action: Action) -> Bool {
  claim result

  var day = copy before
  day.act(action) catch _ { return true }
  day.undo() and day == before
}

// Returns the position in the diary of the last event that a camera sees at this time.
fn Day.last_seen(self, time: Time) -> Int {
  claim 0 <= result < @diary.size

  // It sees every action begun before then and no other, and what else has happened up to then.
  // Each room of a long walk counts by itself.
  claim every at, event in @diary {
    (at <= result) == if event.origin is :unbidden { event.time <= time } else { event.time < time }
  }

  (@diary.find_where(event => event.shows_from() > time) else @diary.size) - 1
}

// Returns the house as a camera sees it at this time. Its `now` may be later, in a long action.
pub fn Day.house_at(self, time: Time) -> read House { @diary[@last_seen(time)].house }

// Returns as much of the day as a camera has seen by this time.
pub fn Day.until(self, time: Time) -> Day {
  claim result.diary.is_prefix_of(@diary) and identical(result.house(), @house_at(time))

  Day { diary: copy @diary[..@last_seen(time) + 1] }
}

// Returns the position in the diary of the event that left a spot as it is now, or none if the spot
// has been like that all day. This looks at the house, so no action can forget to own up.
pub fn Day.cause_of(self, spot: Spot) -> Int? {
  claim if result is some(at) {
    1 <= at < @diary.size
      and @diary[at - 1].house.trace(spot) != @house().trace(spot)
      and every later in at..@diary.size { @diary[later].house.trace(spot) == @house().trace(spot) }
  }

  claim if result is none {
    every event in @diary { event.house.trace(spot) == @house().trace(spot) }
  }

  trace = @house().trace(spot)
  last_unlike = try @diary.find_last_where(event => event.house.trace(spot) != trace)
  last_unlike + 1
}

// Returns the position of the event that most recently dirtied the shoes, up to and including `at`.
pub fn Day.soiling_before(self, at: Int) -> Int? {
  require 0 <= at < @diary.size

  claim if result is some(soiling) {
    0 <= soiling <= at
      and @diary[soiling].dirtied_shoes()
      and every later in soiling + 1..at + 1 { not @diary[later].dirtied_shoes() }
  } else {
    every earlier in 0..at + 1 { not @diary[earlier].dirtied_shoes() }
  }

  @diary[..at + 1].find_last_where(event => event.dirtied_shoes())
}

// Footprints can always be traced to an event that put their stain on the shoes, and that very
// dirt stayed on the shoes until the footprints were made.
pub proof fn footprints_are_traced(day: Day, spot: Spot, stain: Stain, at: Int) {
  require day.house().trace(spot) == :footprints(stain) and day.cause_of(spot) == at

  claim day.soiling_before(at) is some(soiling)
    and day.diary[soiling].house.soles is some(dirt)
    and dirt.stain == stain
    and dirt.since == day.diary[soiling].time
    and every between in soiling..at { laws.have_same_dirt(day.diary[between].house.soles, dirt) }

  if not day.diary[at].dirtied_shoes() {
    dirt_goes_back(day, day.soiling_before(at) else 0, at - 1)
  }
}

proof fn dirt_goes_back(day: Day, first: Int, last: Int) {
  require 0 <= first <= last < day.diary.size and day.diary[last].house.soles is not none
  require every later in first + 1..last + 1 { not day.diary[later].dirtied_shoes() }
  decreases last

  claim every between in first..last + 1 {
    laws.have_same_dirt(day.diary[between].house.soles, day.diary[last].house.soles)
  }

  if first < last { dirt_goes_back(day, first, last - 1) }
}
