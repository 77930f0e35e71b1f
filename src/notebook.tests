import ./actions { Action }
import ./day

fn evening_after(script: [Action]) -> House { day.replay(script).house() }

fn notes_on(spots: [Spot]) -> Notebook {
  var notebook = Notebook.new(evening_after([:stop_clock, :go(:parlour), :hit(:vase, :poker)]))
  for spot in spots { _ = notebook.examine(spot) }
  notebook
}

test "a different way to the same traces is as good" {
  house = evening_after([:go(:parlour), :sing, :go(:hall), :set_clock(9 * 60)])
  expect notes_on(Spot.all).paradoxes(house).is_empty()
}

test "only what was examined can be a paradox" {
  house = evening_after([:go(:study), :sing])
  expect notes_on([]).paradoxes(house).is_empty()
  expect notes_on([:vase, :pond, :vase]).paradoxes(house) == [:vase]
}

test "a thing that was seen whole has to stay whole" {
  expect notes_on([:window]).paradoxes(evening_after([:go(:study), :sing])) == [:window]
}

test "a clock that stops at the wrong time is a paradox" {
  expect notes_on([:clock]).paradoxes(evening_after([:dance, :stop_clock])) == [:clock]
}
