import ../helpers { word_for }

test "naming what the floor is next to never turns a command on that thing" {
  spot = each(Spot.all.filter(spot => spot.kind != :floor))
  for verb in verbs_with_objects {
    for object in ["the floor", "the footprints", "the ink on the ground", "the hat at the floor"] {
      for near in ["under", "underneath", "around", "at", "and", "from", "out of"] {
        short = "{word_for(verb)} {object}"
        long = "{short} {near} the {spot.noun}"
        intended = meaning(spot.room, short)
        expect (long, meaning(spot.room, long) else intended) == (long, intended)
      }
    }
  }
}

test "a line that's only about me or my belongings is never taken to be about the house" {
  room = each(Room.all)
  for thing in ["my hands", "me", "my bag", "the sack", "the jar", "the bottle", "the stone"] {
    for verb in verbs_with_objects {
      for object in [thing, "everything on {thing}", "all of {thing}"] {
        line = "{word_for(verb)} {object}"
        command = meaning(room, line) else continue
        if command is :act(:sing | :dance) { continue }
        expect (line, command is :examine(_) | :examine_all | :act(_)) == (line, false)
      }
    }
  }
}
