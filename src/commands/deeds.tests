import ../helpers { word_for }

test "ordinary phrasings are understood" {
  (line, deed): (Str, Action) = each(
    ("N", :go(:hall)),
    ("garden", :go(:garden)),
    ("go down to the garden", :go(:garden)),
    ("walk east to the pond", :go(:garden)),
    ("Pick up the jar of jam.", :pick_up(:jam)),
    ("put down the top hat", :drop(:hat)),
    ("smash vase with poker", :hit(:vase, :poker)),
    ("jump in the pond", :step_in(:pond)),
    ("go from the kitchen to the hall", :go(:hall)),
    ("spill flour on the path", :daub(:flour, :garden_path)),
    ("dance on the floor", :dance),
    ("pour out the jam over the floor", :daub(:jam, :kitchen_floor)),
    ("pour water from the jug on the cake", :daub(:jug, :cake)),
    ("wade around in the pond", :step_in(:pond)),
    ("dance around the cake", :dance),
    ("spill flour", :daub(:flour, :kitchen_floor)),
    ("mop up the footprints", :clean(:kitchen_floor)),
    ("wipe the mess off the portrait", :clean(:portrait)),
    ("use key on safe", :unlock_safe(:key)),
    ("stop the clock with the gnome", :hit(:clock, :gnome)),
    ("draw a moustache in soot", :daub(:coal, :portrait)),
    ("write in jam on the mirror: \"buy milk\"", :write("BUY MILK", :jam)),
    ("set the clock to 3.15pm", :set_clock(3 * 60 + 15)),
    ("set the hands to 4", :set_clock(4 * 60)),
    ("squash the cake with my hands", :hit(:cake, none)),
    ("sing me a song", :sing),
    ("play a song", :play_piano),
    ("wait", :wait_until(9 * 60 + 5)),
    ("wait for an hour", :wait_until(10 * 60)),
    ("wait until 2 pm", :wait_until(14 * 60)),
  )

  expect in_room(:kitchen, line) == :act(deed)
}

test "a line may say where in the room a thing is done" {
  expect in_room(:study, "take the ruby out of the safe") == :act(:pick_up(:ruby))
  expect in_room(:hall, "wipe feet on mat") == :act(:wipe_feet)
  expect in_room(:parlour, "stuff the hat up the chimney") == :act(:put(:hat, :fireplace))
}

test "a walk goes where it's meant to" {
  expect in_room(:hall, "go east and south") fails Refusal { .. }
  expect in_room(:hall, "go to the kitchen from the hall") == :act(:go(:kitchen))
}

test "a line that names two places walks to one only if the other is the same, or is here" {
  here = each(Room.all)
  places: List<(Str, Room?)> = Room.all.map(room => (room.name, some(room)))
    + [Direction.north, :south, :east, :west].map(way => (way.name, here.beyond(way)))
    + [("upstairs", here.beyond(:up)), ("pond", some(Room.garden)), ("clock", some(Room.hall))]
  for (first, one) in places {
    for (second, other) in places {
      line = "go {first} and {second}"
      expect (line, meaning(here, line)) == (line, meaning(here, "go {second} and {first}"))
      if meaning(here, line) is some(:act(:go(goal))) {
        expect (line, [one, other].all(room => room == goal or room == here)) == (line, true)
      }
    }
  }
}

test "what's meant for another room isn't done in this one" {
  expect in_room(:parlour, "sing upstairs") fails Refusal { .. }
  expect in_room(:hall, "set the clock in the garden to 3") fails Refusal { .. }
}

test "a line that points to anywhere else does nothing here" {
  here = each(Room.all)
  elsewhere: List<Text> = Room.all.filter(room => room != here).map(room => "in the {room.name}")
    + Spot.all.filter(spot => spot.room != here).map(spot => "on the {spot.noun}")
    + ["upstairs", "downstairs", "to the north", "south", "e", "w"]
  objects: List<Text> = here.spots().map(spot => "the {spot.noun}") + ["", "ink", "hat", "feet"]
  for place in elsewhere {
    expect outcome(here, "set the clock {place} to 3") is none
    for verb in verbs_with_objects.filter(verb => verb != :go) {
      for object in objects {
        line = "{word_for(verb)} {object} {place}"
        expect (line, outcome(here, line) is none) == (line, true)
      }
    }
  }
}

test "stepping around the begonias spares them, and stamping on them doesn't" {
  expect outcome(:garden, "step around the begonias") is none
  expect outcome(:garden, "stamp on the begonias") is some(house)
    and house.trace(:begonias) == :ruined
  expect outcome(:study, "rub the ink off the portrait") is none
}

test "going off or past a detail never steps in it, and nothing is put on by taking it off" {
  spot = each(Spot.all)
  for away in ["off", "out of", "from", "over", "around"] {
    for verb in ["step", "climb", "wade"] {
      expect outcome(spot.room, "{verb} {away} the {spot.noun}") is none
      expect outcome(spot.room, "{verb} {away} the ink") is none
      expect outcome(spot.room, "{verb} {away} the ink on the floor") is none
    }
  }

  for away in ["off", "out of", "from"] {
    for verb in ["rub", "empty", "draw", "put"] {
      expect outcome(spot.room, "{verb} the ink {away} the {spot.noun}") is none
    }
  }
}

test "any way of getting my feet on a fitting comes to the same as stepping on it" {
  spot = each(Spot.all.filter(spot => spot.kind != :floor))
  for verb in "{Verb.step.phrases}|{Verb.dance.phrases}".split('|') {
    for onto in ["in", "into", "on", "onto", "through"] {
      expect meaning(spot.room, "{verb} {onto} the {spot.noun}") == :act(:step_in(spot))
    }
  }
}

test "water rinses a message off the mirror, and runs a bath" {
  var house = House { here: :bathroom }
  house.mark(:mirror, :writing("BOO", :jam))
  expect parse("rinse the mirror with water", house) == :act(:daub(:jug, :mirror))
  expect parse("fill the bath with water", house) == :act(:run_bath)
}

test "mopping up water doesn't spill it, and nor does filling the jug" {
  expect in_room(:bathroom, "mop the water off the floor") == :act(:clean(:bathroom_floor))
  expect in_room(:bathroom, "fill the jug") fails Refusal { .. }
}

test "no way of cleaning a detail, or of filling an item, makes a mess" {
  spot = each(Spot.all)
  names: List<Text> = Item.all.map(item => "{item.name}") + ["water", "mud", "soot"]
  for name in names {
    var lines = List<Text>()
    if Item.from_name(name) is not none { lines.push("fill the {name} from the {spot.noun}") }
    for verb in Verb.clean.phrases.split('|') {
      lines.push("{verb} the {spot.noun} with the {name}")
      lines.push("{verb} up the {name} on the {spot.noun}")
      lines.push("{verb} the {name} off the {spot.noun}")
    }

    for line in lines {
      house = outcome(spot.room, line) else continue
      new_marks = house.marks.filter(mark => mark is not :plain | :spill(:ink))
      expect (line, new_marks.size, house.soles?.stain) == (line, 0, :flour)
    }
  }
}

test "cracking and forcing open the safe, and do nothing to any other detail" {
  verb = each("crack", "force")
  expect in_room(:study, "{verb} the safe") == :act(:unlock_safe(none))
  expect in_room(:study, "{verb} the safe with the poker") == :act(:unlock_safe(:poker))
  for spot in Spot.all.filter(spot => spot != :safe) {
    expect objection(spot.room, "{verb} the {spot.noun}")
      == "I can't tell what you want to {verb}, or how. HELP has examples."
  }
}
