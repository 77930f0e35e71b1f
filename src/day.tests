import random
import ./actions { Refusal }
import ./helpers { day_after, replay }
import ./house { Trace }
import ./manor { Room }
import ./rulebook { Model }

test "an action happens at the time shown, and takes five minutes" {
  day = day_after([:wait_until(10 * 60 + 37), :stop_clock])
  expect day.house().trace(:clock) == :stopped(10 * 60 + 37)
  expect day.house().now == 10 * 60 + 42
}

test "time only goes forward, and stops at six" {
  expect day_after([:dance, :wait_until(hours.morning)]) fails Refusal { .. }
  expect day_after([:wait_until(hours.evening - 1), :dance]).is_over()
  expect day_after([:wait_until(hours.evening), :dance]) fails Refusal { .. }
}

test "the cat has his lunch even if the day is finished early" {
  expect replay([]).house().trace(:cake) == :nibbled
}

test "the cat does no harm while he's carried or put away" {
  action: Action = each(:pick_up(:cat), :put(:cat, :teapot))
  expect replay([:go(:kitchen), action]).house().trace(:cake) == :plain
}

test "the cat stops the clock at noon, however long the wait" {
  day = replay([:go(:kitchen), :pick_up(:cat), :go(:hall), :drop(:cat)])
  expect day.house().trace(:clock) == :stopped(0)
}

// Carries the cat to a room, and lets him go.
fn with_cat_in(room: Room) -> List<Action> {
  walk = Room.kitchen.route_to(room).map(next => Action.go(next))
  fetch: List<Action> = [:go(:kitchen), :pick_up(:cat)]
  fetch + walk + [:drop(:cat)]
}

test "the cat damages one thing, at noon, in whichever room he's loose" {
  (room, prey, damage): (Room, Spot, Trace) = each(
    (:hall, :clock, :stopped(0)),
    (:study, :window, :ruined),
    (:parlour, :vase, :ruined),
    (:kitchen, :cake, :nibbled),
    (:bathroom, :mirror, :ruined),
    (:garden, :begonias, :ruined),
  )

  var day = day_after(with_cat_in(room) + [:wait_until(11 * 60 + 59)])
  expect not Spot.all.any(spot => day.house().is_disturbed(spot))
  day.act(:wait_until(12 * 60))
  expect Spot.all.filter(spot => day.house().is_disturbed(spot)) == [prey]
  expect day.house().trace(prey) == damage
  expect day.cause_of(prey) is some(at)
    and day.diary[at].time == 12 * 60
    and day.diary[at].story.starts_with("The cat, whom you left at large in the {room.name},")
}

test "the cat leaves alone what's past harming, and gets no credit for it" {
  (room, deed): (Room, Action) = each(
    (:hall, :stop_clock),
    (:study, :sing),
    (:parlour, :sing),
    (:kitchen, :eat_cake),
    (:kitchen, :hit(:cake, none)),
    (:bathroom, :sing),
    (:garden, :step_in(:begonias)),
  )

  script = with_cat_in(room) + [deed]
  expect replay(script).house().marks == day_after(script).house().marks
  expect not replay(script).diary.any(event => event.story.contains("wakes at noon"))
}

test "the cat's turn comes just once" {
  day = replay([:go(:kitchen), :pick_up(:cat), :wait_until(hours.noon), :drop(:cat)])
  expect day.house().trace(:cake) == :plain
}

test "undo takes back an action along with the cat's mischief" {
  var day = day_after([:dance, :wait_until(hours.noon)])
  expect day.undo() and day == day_after([:dance])
  expect day.undo() and day == Day.new()
  expect not day.undo()
}

test "a long walk leaves the house as its rooms do one by one, and one undo takes it back" {
  (start, goal) = (each(Room.all), each(Room.all))
  if start == goal { return }

  // This leaves a spill in the kitchen, and jam on the shoes.
  var before = day_after([:go(:kitchen), :daub(:jam, :kitchen_floor)])
  if start != :kitchen { before.act(:go(start)) }
  before.act(:wait_until(each(10 * 60, 11 * 60 + 45, 11 * 60 + 50, 11 * 60 + 58, 17 * 60 + 45)))

  var walked = copy before, stepped = copy before
  walked.act(:go(goal))
  for room in start.route_to(goal) { stepped.act(:go(room)) }
  expect walked.diary.map(event => (event.time, event.story, event.house))
    == stepped.diary.map(event => (event.time, event.story, event.house))
  expect walked.actions() == before.actions() + [:go(goal)]
  expect walked.undo() and walked == before
}

test "a long walk has to end by six, but a step next door only has to begin before it" {
  expect day_after([:go(:study), :wait_until(17 * 60 + 45), :go(:garden)]).is_over()
  expect day_after([:go(:study), :wait_until(17 * 60 + each(46..60)), :go(:garden)]) fails Refusal {
    reason: "There isn't time to get there before six.",
  }

  expect day_after([:wait_until(17 * 60 + 59), :go(:kitchen)]).is_over()
}

test "the cause is the event that lasted" {
  day = day_after([
    :go(:study),
    :daub(:ink, :portrait),
    :pick_up(:ink),
    :daub(:ink, :study_floor),
    :dance,
    :go(:hall),
    :dance,
  ])
  expect day.cause_of(:portrait) == 2
  expect day.cause_of(:study_floor) == 5 and day.soiling_before(5) == 5
  expect day.cause_of(:hall_floor) == 6 and day.soiling_before(6) == 5
  expect day.cause_of(:vase) is none
}

test "a camera sees an action begun before its time, and not one begun at it" {
  day = day_after([:wait_until(10 * 60), :stop_clock, :wind_clock])
  expect day.house_at(hours.morning) == House {}
  expect day.house_at(10 * 60).trace(:clock) == :plain
  expect day.house_at(each(10 * 60 + 1, 10 * 60 + 5)).trace(:clock) == :stopped(10 * 60)
  expect day.house_at(10 * 60 + 6).trace(:clock) == :plain
  expect day.until(10 * 60 + 5) == day_after([:wait_until(10 * 60), :stop_clock])
}

test "a camera sees the cat's mischief only from noon, even when one wait passes both" {
  day = day_after([:wait_until(each(12 * 60, 13 * 60)), :go(:kitchen)])
  expect day.house_at(11 * 60 + 59).trace(:cake) == :plain
  expect day.house_at(12 * 60).trace(:cake) == :nibbled and day.house_at(12 * 60).here == :hall
  expect day.until(11 * 60 + 59).cause_of(:cake) is none
}

test "a day is just its actions, whatever was refused or undone" (moves: List<Action?>) {
  var day = Day.new()
  for move in moves {
    if move is some(action) {
      day.act(action) catch _ {}
    } else {
      _ = day.undo()
    }
  }

  expect day == day_after(day.actions())
}

// Tries whatever comes to mind until six, and now and then takes something back.
fn follow_the_rulebook(seed: u64) {
  var rng = random.new(seed), day = Day.new(), model = Model {}, past = List<Model>()
  while not day.is_over() {
    if rng.below(20) == 0 {
      expect day.undo() == not past.is_empty()
      model = past.pop() else Model {}
    } else {
      action = helpers.whim(edit rng, day.house())
      var is_allowed = true
      day.act(action) catch _ { is_allowed = false }
      expect (action, is_allowed) == (action, model.allows(action))
      if is_allowed {
        past.push(model)
        model.act(action)
      }
    }

    model.expect_like(day.house())
  }
}

test "a thousand busy days go by the rulebook" {
  set_time_limit(120s)
  for seed in 0..1000 { follow_the_rulebook(u64(seed)) }
}

test "any busy day goes by the rulebook" (seed: u64) { follow_the_rulebook(seed) }
