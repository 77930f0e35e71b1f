fn after(actions: [Action]) -> House {
  var house = House {}
  for action in actions { _ = perform(edit house, action) }
  house
}

test "the ruby can be moved from the safe to the teapot" {
  house = after([
    :pick_up(:key),
    :go(:study),
    :unlock_safe,
    :pick_up(:ruby),
    :go(:hall),
    :go(:kitchen),
    :put(:ruby, :teapot),
  ])

  expect house.trace(:safe) == :plain
  expect house.trace(:teapot) == :holding(:ruby)
}

test "the safe needs the key or the poker" {
  expect after([:go(:study), :pick_up(:ruby)]) fails Refusal { .. }
  expect after([:go(:study), :unlock_safe]) fails Refusal { .. }
  forced = after([:go(:parlour), :pick_up(:poker), :go(:hall), :go(:study), :unlock_safe])
  expect forced.is_safe_unlocked
}

test "nothing is done from another room" {
  expect after([:go(:garden)]) fails Refusal { .. }
  expect after([:pick_up(:jam)]) fails Refusal { reason: "The jam is in the kitchen." }
  expect after([:put(:key, :teapot)]) fails Refusal { .. }
  expect after([:put(:jam, :doormat)]) fails Refusal { .. }
}

test "a nook holds one thing" {
  expect after([:put(:key, :doormat), :put(:hat, :doormat)]) fails Refusal { .. }
}

test "no item is ever hidden behind another, or in what isn't a nook" (actions: List<Action>) {
  var house = House {}
  for action in actions {
    _ = perform(edit house, action) catch _ { continue }
    for item in Item.all {
      if house.place_of(item) is :inside(spot) {
        expect spot.kind == :nook and house.trace(spot) == :holding(item)
      }
    }
  }
}
