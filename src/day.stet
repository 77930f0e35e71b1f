// Tomorrow as it's lived: time passes, and a diary keeps what happened and how it left the house.
import ./actions { Action, Refusal }
import ./hours { Time }
import ./house { House }
import ./laws
import ./manor { Spot }

pub const minutes_per_action = 5

// `house` is as the event left it. An event that the detective didn't choose has no action.
pub data Event { time: Time, story: Text, house: House, action: Action? = none }

fn Event.dirtied_shoes(self) -> Bool { @house.soles is some(soles) and soles.since == @time }

pub type Day { pub readonly diary: List<Event> } where diary.size > 0
  claim every event in @diary { laws.is_sound(event.house) }
  claim every at in 1..@diary.size { follows(@diary[at - 1].house, @diary[at]) }

spec fn follows(before: House, event: Event) -> Bool { laws.mends_nothing(before, event.house) }

pub fn Day.new() -> Day {
  Day { diary: [Event { time: hours.morning, story: "You let yourself in.", house: House {} }] }
}

pub fn Day.house(self) -> read House { @diary[@diary.size - 1].house }

pub fn Day.is_over(self) -> Bool { @house().now == hours.evening }

pub fn Day.actions(self) -> List<Action> { @diary.filter_map(event => event.action) }

pub fn Day.act(edit self, action: Action) {
  // A refused action takes no time and changes nothing.
  claim if fails { identical(self, old self) }

  // One that's allowed is added to the diary, at the time that was shown, and rewrites none of it.
  claim if succeeds {
    (old @diary).is_prefix_of(@diary)
      and @diary.size > (old @diary).size
      and @diary[(old @diary).size].action == action
      and @diary[(old @diary).size].time == (old self).house().now
      and every later in (old @diary).size + 1..@diary.size { @diary[later].action is none }
  }

  @diary.append(events_from(@house(), action))
}

fn events_from(take house: House, action: Action) -> List<Event> {
  start = house.now
  if start == hours.evening { fail Refusal { reason: "The day is over." } }
  story = actions.perform(edit house, action)
  end: Time = if action is :wait_until(time) {
    time
  } else {
    min(start + minutes_per_action, hours.evening)
  }

  var events: List<Event> = [
    Event { time: start, story, house: House { ..house, now: end }, action },
  ]
  if start < hours.noon <= end {
    house.now = hours.noon
    if actions.let_cat_prowl(edit house) is some(mischief) {
      events.push(Event { time: hours.noon, story: mischief, house: House { ..house, now: end } })
    }
  }

  events
}

// Lets the rest of the day go by, which gives the cat his turn if he hasn't had it.
pub fn Day.finish(edit self) {
  if @is_over() { return }
  @act(:wait_until(hours.evening)) catch _ { panic("waiting is allowed until the day is over") }
}

// Takes back the last action and all that followed it. Returns false if there's none.
pub fn Day.undo(edit self) -> Bool {
  claim result == (old @diary).any(event => event.action is not none)
  claim if result {
    @diary.is_prefix_of(old @diary)
      and @diary.size < (old @diary).size
      and (old @diary)[@diary.size].action is not none
      and every later in @diary.size + 1..(old @diary).size { (old @diary)[later].action is none }
  } else {
    identical(self, old self)
  }

  last = @diary.find_last_where(event => event.action is not none) else return false
  @diary.truncate(last)
  true
}

// Plays a whole day, and fails if any of the actions is refused.
pub fn replay(script: [Action]) -> Day {
  var day = Day.new()
  for action in script { day.act(action) }
  day.finish()
  day
}

// Returns the position in the diary of the event that left a spot as it is now, or none if the spot
// has been like that all day. This looks at the house, so no action can forget to own up.
pub fn Day.cause_of(self, spot: Spot) -> Int? {
  claim if result is some(at) {
    1 <= at < @diary.size
      and @diary[at - 1].house.trace(spot) != @house().trace(spot)
      and every later in at..@diary.size { @diary[later].house.trace(spot) == @house().trace(spot) }
  }

  claim if result is none {
    every event in @diary { event.house.trace(spot) == @house().trace(spot) }
  }

  trace = @house().trace(spot)
  last_unlike = try @diary.find_last_where(event => event.house.trace(spot) != trace)
  last_unlike + 1
}

// Returns the position of the event that most recently dirtied the shoes, up to and including `at`.
pub fn Day.soiling_before(self, at: Int) -> Int? {
  @diary[..at + 1].find_last_where(event => event.dirtied_shoes())
}
