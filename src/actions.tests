fn after(actions: [Action]) -> House {
  var house = House {}
  for action in actions { _ = perform(edit house, action) }
  house
}

test "the ruby can be moved from the safe to the teapot" {
  house = after([
    :pick_up(:key),
    :go(:study),
    :unlock_safe(none),
    :pick_up(:ruby),
    :go(:hall),
    :go(:kitchen),
    :put(:ruby, :teapot),
  ])

  expect house.trace(:safe) == :plain
  expect house.trace(:teapot) == :holding(:ruby)
}

test "the safe needs the key or the poker" {
  expect after([:go(:study), :pick_up(:ruby)]) fails Refusal { .. }
  expect after([:go(:study), :unlock_safe(none)]) fails Refusal { .. }
  forced = after([:go(:parlour), :pick_up(:poker), :go(:hall), :go(:study), :unlock_safe(none)])
  expect forced.is_safe_unlocked
  expect after([:pick_up(:key), :go(:study), :unlock_safe(:ink)]) fails Refusal { .. }
}

test "nothing is done from another room" {
  expect after([:go(:garden)]) fails Refusal { .. }
  expect after([:pick_up(:jam)]) fails Refusal { reason: "The jam is in the kitchen." }
  expect after([:put(:key, :teapot)]) fails Refusal { .. }
  expect after([:put(:jam, :doormat)]) fails Refusal { .. }
}

test "a nook holds one thing" {
  expect after([:put(:key, :doormat), :put(:hat, :doormat)]) fails Refusal { .. }
}

test "no item is ever hidden behind another, or in what isn't a nook" (actions: List<Action>) {
  var house = House {}
  for action in actions {
    _ = perform(edit house, action) catch _ { continue }
    for item in Item.all {
      if house.place_of(item) is :inside(spot) {
        expect spot.kind == :nook and house.trace(spot) == :holding(item)
      }
    }
  }
}

const to_the_garden: List<Action> = [:go(:kitchen), :go(:garden)]

test "wet shoes mark the next two floors, and no more" {
  house = after(to_the_garden + [:step_in(:pond), :go(:parlour), :go(:hall), :go(:study)])
  expect house.trace(:garden_path) == :plain
  expect house.trace(:parlour_floor) == :footprints(:water)
  expect house.trace(:hall_floor) == :footprints(:water)
  expect house.trace(:study_floor) == :plain
}

test "wiped shoes leave nothing" {
  house = after(to_the_garden + [:step_in(:pond), :wipe_feet, :go(:parlour)])
  expect house.trace(:parlour_floor) == :plain
}

test "a spill outlasts a walk through it, but not a dance" {
  walk: List<Action> = [:go(:study), :daub(:ink, :study_floor), :wipe_feet, :go(:hall), :go(:study)]
  expect after(walk).trace(:study_floor) == :spill(:ink)
  expect after(walk).soles == Soles { stain: :ink, since: hours.morning }
  expect after(walk + [:dance]).trace(:study_floor) == :footprints(:ink)
}

test "cleaning takes the mop" {
  flood: List<Action> = [:go(:bathroom), :run_bath]
  expect after(flood + [:clean(:bathroom_floor)]).trace(:bathroom_floor) == :plain
  expect after(flood + [:go(:hall), :clean(:hall_floor)]) fails Refusal { .. }
}

test "the portrait takes a moustache, and the mirror a message that rinses off" {
  expect after([:go(:study), :daub(:ink, :portrait)]).trace(:portrait) == :moustache(:ink)
  expect after([:go(:study), :put(:ink, :portrait)]).trace(:portrait) == :moustache(:ink)
  note: List<Action> = [
    :go(:kitchen),
    :pick_up(:jam),
    :go(:hall),
    :go(:bathroom),
    :write("BOO", :jam),
  ]
  expect after(note).trace(:mirror) == :writing("BOO", :jam)
  expect after(note + [:daub(:jug, :mirror)]).trace(:mirror) == :plain
}

test "there are many ways to break a vase" {
  way: List<Action> = each(
    [:go(:parlour), :hit(:vase, none)],
    [:go(:parlour), :hit(:vase, :poker)],
    [:go(:parlour), :throw(:coal, :vase)],
    [:go(:parlour), :sing],
    [:pick_up(:hat), :go(:parlour), :put(:hat, :piano), :play_piano],
    [
      :go(:kitchen),
      :pick_up(:cat),
      :pick_up(:kipper),
      :go(:garden),
      :go(:parlour),
      :throw(:kipper, :vase),
    ],
  )

  expect after(way).trace(:vase) == :ruined
}

test "a hat doesn't break a vase, but does squash a cake" {
  expect after([:pick_up(:hat), :go(:parlour), :throw(:hat, :vase)]).trace(:vase) == :plain
  expect after([:pick_up(:hat), :go(:kitchen), :throw(:hat, :cake)]).trace(:cake) == :ruined
}

test "a throw can leave the same trace as careful work" {
  expect after([:go(:study), :throw(:ink, :portrait)]).trace(:portrait) == :moustache(:ink)
  expect after([:go(:study), :throw(:ink, :study_floor)]).trace(:study_floor) == :spill(:ink)
  expect after([:throw(:hat, :doormat)]).trace(:doormat) == :holding(:hat)
}

test "the clock stops at the present time, and only the key moves its hands" {
  expect after([:stop_clock]).trace(:clock) == :stopped(9 * 60)
  expect after([:set_clock(75), :hit(:clock, none)]).trace(:clock) == :stopped(75)
  expect after([:stop_clock, :wind_clock]).trace(:clock) == :plain
  expect after([:put(:key, :doormat), :set_clock(75)]) fails Refusal { .. }
}

test "what's ruined stays ruined" (actions: List<Action>) {
  var house = after([:go(:bathroom), :sing])
  for action in actions {
    _ = perform(edit house, action) catch _ { continue }
  }

  expect house.trace(:mirror) == :ruined
}
