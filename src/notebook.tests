import ./actions { Action }
import ./helpers { notes_on, replay }

fn evening_after(script: [Action]) -> House { replay(script).house() }

// In this case, the clock stops at nine and the vase is smashed.
fn having_examined(spots: [Spot]) -> Notebook {
  notes_on(evening_after([:stop_clock, :go(:parlour), :hit(:vase, :poker)]), spots)
}

test "a different way to the same traces is as good" {
  house = evening_after([:go(:parlour), :sing, :go(:hall), :set_clock(9 * 60)])
  expect having_examined(Spot.all).paradoxes(house).is_empty()
}

test "only what was examined can be a paradox" {
  house = evening_after([:go(:study), :sing])
  expect having_examined([]).paradoxes(house).is_empty()
  expect having_examined([:vase, :pond, :vase]).paradoxes(house) == [:vase]
}

test "a thing that was seen whole has to stay whole" {
  expect having_examined([:window]).paradoxes(evening_after([:go(:study), :sing])) == [:window]
}

test "a clock that stops at the wrong time is a paradox" {
  expect having_examined([:clock]).paradoxes(evening_after([:dance, :stop_clock])) == [:clock]
}
