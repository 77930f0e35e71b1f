import random
import ./actions { Action }
import ./helpers

fn lived(actions: [Action]) -> Day {
  var day = Day.new()
  for action in actions { day.act(action) }
  day
}

// At 9:15, the detective is in the parlour with the hat, and the vase is smashed.
fn smashed_vase() -> Photo {
  Photo { number: 2, scene: lived([:pick_up(:hat), :go(:parlour), :sing]).house() }
}

test "a photograph shows the room, the inventory and every detail there" {
  expect smashed_vase().caption() == "Photograph 2 shows you in the parlour at 9:15."
  expect smashed_vase().sentences() == [
    "You're carrying the hat. Your shoes are clean.",
    "The parlour floor is clean.",
    "The vase is smashed.",
    "There is nothing in the piano.",
    "There is nothing in the fireplace.",
  ]
}

test "a photograph is judged by its own moment" {
  (actions, outcome): (List<Action>, Outcome) = each(
    ([:pick_up(:hat), :go(:parlour)], :due),
    ([:pick_up(:hat), :go(:parlour), :throw(:coal, :vase)], :right),
    ([:pick_up(:hat), :go(:parlour), :wait_until(9 * 60 + 14), :sing], :right),
    ([:pick_up(:hat), :go(:parlour), :sing, :drop(:hat), :go(:garden)], :right),
    ([:pick_up(:hat), :go(:parlour), :wait_until(9 * 60 + 15), :sing], :failed),
    ([:pick_up(:key), :go(:parlour), :sing], :failed),
    ([:go(:parlour), :sing, :go(:hall), :pick_up(:hat), :go(:parlour)], :failed),
  )

  expect smashed_vase().outcome(lived(actions)) == outcome
}

test "a photograph in the middle of a long walk shows only as far as I'd got" {
  walk = lived([:go(:study), :go(:garden)])
  expect Photo { number: 1, scene: lived([:dance, :dance]).house() }.outcome(walk) == :right
  expect Photo { number: 1, scene: lived([:go(:garden)]).house() }.outcome(walk) == :failed
}

test "something extra in my hands or on my shoes spoils a photograph" {
  photo = Photo { number: 1, scene: lived([:go(:parlour), :dance]).house() }
  expect photo.outcome(lived([:stop_clock, :go(:parlour)])) == :right
  expect photo.outcome(lived([:go(:parlour), each(:pick_up(:coal), :step_in(:fireplace))]))
    == :failed
}

test "in its room, a photograph is true just if none of its sentences differs" {
  var matches = 0
  for seed in 0..1000 {
    var rng = random.new(u64(seed)), day = Day.new()
    helpers.potter(edit rng, edit day, rng.below(60))
    photo = Photo { number: 1, scene: day.house() }
    helpers.potter(edit rng, edit day, rng.below(6))
    house = day.house()
    expect photo.is_true_of(house)
      == (house.here == photo.room() and photo.differences(house).is_empty())
    if photo.is_true_of(house) { matches += 1 }
  }

  expect 100 < matches < 900  // Both answers came up often.
}
