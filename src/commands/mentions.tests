import ../helpers { word_for }

test "a line that's only about me or my belongings is never taken to be about the house" {
  room = each(Room.all)
  for thing in ["my hands", "me", "my bag", "the sack", "the jar", "the bottle", "the stone"] {
    for verb in verbs_with_objects {
      for object in [thing, "everything on {thing}", "all of {thing}"] {
        line = "{word_for(verb)} {object}"
        command = meaning(room, line) else continue
        if command is :act(:sing | :dance) { continue }
        expect (line, command is :examine(_) | :examine_all | :act(_)) == (line, false)
      }
    }
  }
}
