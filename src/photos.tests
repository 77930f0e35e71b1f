import random
import ./actions { Action }
import ./helpers { day_after, photo_after }

// At 9:15, the detective is in the parlour with the hat, and the vase is smashed.
fn smashed_vase() -> Photo { photo_after(2, [:pick_up(:hat), :go(:parlour), :sing]) }

test "a photograph shows the room, the inventory and every detail there" {
  expect smashed_vase().caption() == "Photograph 2 shows you in the parlour at 9:15."
  expect smashed_vase().sentences() == [
    "You're carrying the hat. Your shoes are clean.",
    "The parlour floor is clean.",
    "The vase is smashed.",
    "There is nothing in the piano.",
    "There is nothing in the fireplace.",
  ]
}

test "a photograph is judged by its own moment" {
  (actions, outcome): (List<Action>, Outcome) = each(
    ([:pick_up(:hat), :go(:parlour)], :due),
    ([:pick_up(:hat), :go(:parlour), :throw(:coal, :vase)], :right),
    ([:pick_up(:hat), :go(:parlour), :wait_until(9 * 60 + 14), :sing], :right),
    ([:pick_up(:hat), :go(:parlour), :sing, :drop(:hat), :go(:garden)], :right),
    ([:pick_up(:hat), :go(:parlour), :wait_until(9 * 60 + 15), :sing], :failed),
    ([:pick_up(:key), :go(:parlour), :sing], :failed),
    ([:go(:parlour), :sing, :go(:hall), :pick_up(:hat), :go(:parlour)], :failed),
  )

  expect smashed_vase().outcome(day_after(actions)) == outcome
}

test "a photograph in the middle of a long walk shows only as far as I'd got" {
  walk = day_after([:go(:study), :go(:garden)])
  expect photo_after(1, [:dance, :dance]).outcome(walk) == :right
  expect photo_after(1, [:go(:garden)]).outcome(walk) == :failed
}

test "something extra in my hands or on my shoes spoils a photograph" {
  photo = photo_after(1, [:go(:parlour), :dance])
  expect photo.outcome(day_after([:stop_clock, :go(:parlour)])) == :right
  expect photo.outcome(day_after([:go(:parlour), each(:pick_up(:coal), :step_in(:fireplace))]))
    == :failed
}

test "in its room, a photograph is true just if none of its sentences differs" {
  var matches = 0
  for seed in 0..1000 {
    var rng = random.new(u64(seed)), day = Day.new()
    helpers.potter(edit rng, edit day, rng.below(60))
    photo = Photo { number: 1, scene: day.house() }
    helpers.potter(edit rng, edit day, rng.below(6))
    house = day.house()
    expect photo.is_true_of(house)
      == (house.here == photo.room() and photo.differences(house).is_empty())
    if photo.is_true_of(house) { matches += 1 }
  }

  expect 100 < matches < 900  // Both answers came up often.
}
