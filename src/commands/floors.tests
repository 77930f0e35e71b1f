import ../helpers { word_for }

test "naming what the floor is next to never turns a command on that thing" {
  spot = each(Spot.all.filter(spot => spot.kind != :floor))
  for verb in verbs_with_objects {
    for object in ["the floor", "the footprints", "the ink on the ground", "the hat at the floor"] {
      for near in ["under", "underneath", "around", "at", "and", "from", "out of"] {
        short = "{word_for(verb)} {object}"
        long = "{short} {near} the {spot.noun}"
        intended = meaning(spot.room, short)
        expect (long, meaning(spot.room, long) else intended) == (long, intended)
      }
    }
  }
}

test "a mess is the floor's, unless it's on a fitting" {
  spot = each(Spot.all.filter(spot => spot.kind != :floor))
  for mess in ["mess", "prints", "footprints", "puddle"] {
    expect meaning(spot.room, "x the {mess} on the {spot.noun}") == :examine(spot)
    expect meaning(spot.room, "x the {mess} and the floor") == :examine(spot.room.floor)
    for line in [
      "x the {spot.noun} and the {mess}",
      "x the {spot.noun} in the {mess}",
      "look at the {mess} and in the {spot.noun}",
    ] {
      expect (line, objection(spot.room, line)) == (line, "One thing at a time, please.")
    }
  }
}

test "examining takes a floor for a second detail sooner than other verbs do" {
  object = each(
    "the floor on the clock",
    "the clock in the mess",
    "the mess and on the clock",
    "the mess at the clock and off the clock",
  )

  expect objection(:hall, "x {object}") == "One thing at a time, please."
  expect in_room(:hall, "mop {object}") == :act(:clean(:clock))
}

test "another room's floor is a second detail" {
  line = each(
    "x the study mess on the clock",
    "x the study floor in the hall",
    "x the floor in the study and in the hall",
  )

  expect objection(:hall, line) == "One thing at a time, please."
}

test "a line may name one detail twice over" {
  expect in_room(:hall, "x the mess on the clock and on the pendulum") == :examine(:clock)
  expect in_room(:hall, "x the hall floor and the tiles") == :examine(:hall_floor)
  expect in_room(:garden, "x the ground and the path") == :examine(:garden_path)
}
