fn lived(actions: [Action]) -> Day {
  var day = Day.new()
  for action in actions { day.act(action) }
  day
}

test "an action happens at the time shown, and takes five minutes" {
  day = lived([:wait_until(10 * 60 + 37), :stop_clock])
  expect day.house().trace(:clock) == :stopped(10 * 60 + 37)
  expect day.house().now == 10 * 60 + 42
}

test "time only goes forward, and stops at six" {
  expect lived([:dance, :wait_until(hours.morning)]) fails Refusal { .. }
  expect lived([:wait_until(hours.evening - 1), :dance]).is_over()
  expect lived([:wait_until(hours.evening), :dance]) fails Refusal { .. }
}

test "the cat has his lunch even if the day is finished early" {
  expect replay([]).house().trace(:cake) == :nibbled
}

test "the cat does no harm while he's carried or put away" {
  action: Action = each(:pick_up(:cat), :put(:cat, :teapot))
  expect replay([:go(:kitchen), action]).house().trace(:cake) == :plain
}

test "the cat stops the clock at noon, however long the wait" {
  day = replay([:go(:kitchen), :pick_up(:cat), :go(:hall), :drop(:cat)])
  expect day.house().trace(:clock) == :stopped(0)
}

test "the cat's turn comes just once" {
  day = replay([:go(:kitchen), :pick_up(:cat), :wait_until(hours.noon), :drop(:cat)])
  expect day.house().trace(:cake) == :plain
}

test "undo takes back an action along with the cat's mischief" {
  var day = lived([:dance, :wait_until(hours.noon)])
  expect day.undo() and day == lived([:dance])
  expect day.undo() and day == Day.new()
  expect not day.undo()
}

test "the cause is the event that lasted" {
  day = lived([
    :go(:study),
    :daub(:ink, :portrait),
    :pick_up(:ink),
    :daub(:ink, :study_floor),
    :dance,
    :go(:hall),
    :dance,
  ])
  expect day.cause_of(:portrait) == 2
  expect day.cause_of(:study_floor) == 5 and day.soiling_before(5) == 4
  expect day.cause_of(:hall_floor) == 6 and day.soiling_before(6) == 4
  expect day.cause_of(:vase) is none
}

test "a day is just its actions, whatever was refused or undone" (moves: List<Action?>) {
  var day = Day.new()
  for move in moves {
    if move is some(action) {
      day.act(action) catch _ {}
    } else {
      _ = day.undo()
    }
  }

  expect day == lived(day.actions())
}
