import ./helpers { word_for }
import ./manor { Stain }

fn in_room(room: Room, line: Str) -> Command { parse(line, House { here: room }) }

test "ordinary phrasings are understood" {
  (line, deed): (Str, Action) = each(
    ("N", :go(:hall)),
    ("garden", :go(:garden)),
    ("go down to the garden", :go(:garden)),
    ("walk east to the pond", :go(:garden)),
    ("Pick up the jar of jam.", :pick_up(:jam)),
    ("put down the top hat", :drop(:hat)),
    ("smash vase with poker", :hit(:vase, :poker)),
    ("jump in the pond", :step_in(:pond)),
    ("go from the kitchen to the hall", :go(:hall)),
    ("spill flour on the path", :daub(:flour, :garden_path)),
    ("dance on the floor", :dance),
    ("pour out the jam over the floor", :daub(:jam, :kitchen_floor)),
    ("pour water from the jug on the cake", :daub(:jug, :cake)),
    ("wade around in the pond", :step_in(:pond)),
    ("dance around the cake", :dance),
    ("spill flour", :daub(:flour, :kitchen_floor)),
    ("mop up the footprints", :clean(:kitchen_floor)),
    ("wipe the mess off the portrait", :clean(:portrait)),
    ("use key on safe", :unlock_safe(:key)),
    ("stop the clock with the gnome", :hit(:clock, :gnome)),
    ("draw a moustache in soot", :daub(:coal, :portrait)),
    ("write in jam on the mirror: \"buy milk\"", :write("BUY MILK", :jam)),
    ("set the clock to 3.15pm", :set_clock(3 * 60 + 15)),
    ("set the hands to 4", :set_clock(4 * 60)),
    ("squash the cake with my hands", :hit(:cake, none)),
    ("sing me a song", :sing),
    ("play a song", :play_piano),
    ("wait", :wait_until(9 * 60 + 5)),
    ("wait for an hour", :wait_until(10 * 60)),
    ("wait until 2 pm", :wait_until(14 * 60)),
  )

  expect in_room(:kitchen, line) == :act(deed)
}

test "a line may say where in the room a thing is done" {
  expect in_room(:study, "take the ruby out of the safe") == :act(:pick_up(:ruby))
  expect in_room(:hall, "wipe feet on mat") == :act(:wipe_feet)
  expect in_room(:parlour, "stuff the hat up the chimney") == :act(:put(:hat, :fireplace))
}

test "water rinses a message off the mirror, and runs a bath" {
  var house = House { here: :bathroom }
  house.mark(:mirror, :writing("BOO", :jam))
  expect parse("rinse the mirror with water", house) == :act(:daub(:jug, :mirror))
  expect parse("fill the bath with water", house) == :act(:run_bath)
}

test "a line that's only half understood is refused" {
  line = each(
    "",
    "xyzzy",
    "go west",
    "take jam and flour",
    "feed the kipper to the cat",
    "stop clock at 3:15",
    "smash everything",
    "finish the cake",
    "write boo on the floor with jam",
    "wait until 10pm",
    "wait 1.5",
    "wait for 2:30",
    "wait 9223372036854775807 hours",
    "wait 99999999999999999999999",
    "set jam to 3",
    "clean the poker",
    "spill flour in the hall",
    "pour jam on my shoes",
    "examine all in the garden",
    "examine everything upstairs",
    "examine the floor to the north",
    "examine the cake in the hall",
    "open the teapot in the study",
    "dance on the hall floor",
    "sing to the mirror",
  )

  expect in_room(:kitchen, line) fails Refusal { .. }
}

test "no line makes the parser panic" (verb: Verb, rest: Text, room: Room) {
  for phrase in verb.phrases.split('|') {
    _ = in_room(room, "{phrase} {rest}") catch _ { continue }
  }
}

test "the plain ways to end a day are understood" {
  expect in_room(:hall, each("sleep", "Bed!", "go to bed", "go to sleep")) == :sleep
  expect in_room(:hall, each("finish", "done", "end the day", "finish, please")) == :finish
  expect in_room(:hall, each("quit", "q")) == :quit
}

// Any words at all can be a message.
const verbs_with_objects: List<Verb> = Verb.all.filter(verb => verb != :write)

// Returns what a line is taken to ask for, or none if it's refused.
fn meaning(room: Room, line: Str) -> Command? {
  in_room(room, line) catch _ { return none }
}

test "naming what the floor is next to never turns a command on that thing" {
  spot = each(Spot.all.filter(spot => spot.kind != :floor))
  for verb in verbs_with_objects {
    for object in ["the floor", "the footprints", "the ink on the ground", "the hat at the floor"] {
      for near in ["under", "underneath", "around", "at", "and", "from", "out of"] {
        short = "{word_for(verb)} {object}"
        long = "{short} {near} the {spot.noun}"
        intended = meaning(spot.room, short)
        expect (long, meaning(spot.room, long) else intended) == (long, intended)
      }
    }
  }
}

test "a line that's only about me or my belongings is never taken to be about the house" {
  room = each(Room.all)
  for thing in ["my hands", "me", "my bag", "the sack", "the jar", "the bottle", "the stone"] {
    for verb in verbs_with_objects {
      for object in [thing, "everything on {thing}", "all of {thing}"] {
        line = "{word_for(verb)} {object}"
        command = meaning(room, line) else continue
        if command is :act(:sing | :dance) { continue }
        expect (line, command is :examine(_) | :examine_all | :act(_)) == (line, false)
      }
    }
  }
}

test "what's meant for another room isn't done in this one" {
  expect in_room(:parlour, "sing upstairs") fails Refusal { .. }
  expect in_room(:hall, "set the clock in the garden to 3") fails Refusal { .. }
}

// Returns the house after a line is typed where nearly any action could be done, or none if the
// line is refused or isn't an action.
fn outcome(room: Room, line: Str) -> House? {
  var house = House { here: room }
  for item in Item.all {
    house.move(item, if item == :hat { :carried } else { :loose(room) })
  }

  house.mark(room.floor, :spill(:ink))
  house.dirty_shoes(:flour)
  :act(deed) = (parse(line, house) catch _ { return none }) else return none
  _ = actions.perform(edit house, deed) catch _ { return none }
  house
}

test "a line that points to anywhere else does nothing here" {
  here = each(Room.all)
  elsewhere: List<Text> = Room.all.filter(room => room != here).map(room => "in the {room.name}")
    + Spot.all.filter(spot => spot.room != here).map(spot => "on the {spot.noun}")
    + ["upstairs", "downstairs", "to the north", "south", "e", "w"]
  objects: List<Text> = here.spots().map(spot => "the {spot.noun}") + ["", "ink", "hat", "feet"]
  for place in elsewhere {
    expect outcome(here, "set the clock {place} to 3") is none
    for verb in verbs_with_objects.filter(verb => verb != :go) {
      for object in objects {
        line = "{word_for(verb)} {object} {place}"
        expect (line, outcome(here, line) is none) == (line, true)
      }
    }
  }
}

test "stepping around the begonias spares them, and stamping on them doesn't" {
  expect outcome(:garden, "step around the begonias") is none
  expect outcome(:garden, "stamp on the begonias") is some(house)
    and house.trace(:begonias) == :ruined
  expect outcome(:study, "rub the ink off the portrait") is none
}

test "going off or past a detail never steps in it, and nothing is put on by taking it off" {
  spot = each(Spot.all)
  for away in ["off", "out of", "from", "over", "around"] {
    for verb in ["step", "climb", "wade"] {
      expect outcome(spot.room, "{verb} {away} the {spot.noun}") is none
      expect outcome(spot.room, "{verb} {away} the ink") is none
      expect outcome(spot.room, "{verb} {away} the ink on the floor") is none
    }
  }

  for away in ["off", "out of", "from"] {
    for verb in ["rub", "empty", "draw", "put"] {
      expect outcome(spot.room, "{verb} the ink {away} the {spot.noun}") is none
    }
  }
}

test "any way of getting my feet on a fitting comes to the same as stepping on it" {
  spot = each(Spot.all.filter(spot => spot.kind != :floor))
  for verb in "{Verb.step.phrases}|{Verb.dance.phrases}".split('|') {
    for onto in ["in", "into", "on", "onto", "through"] {
      expect meaning(spot.room, "{verb} {onto} the {spot.noun}") == :act(:step_in(spot))
    }
  }
}

test "mopping up water doesn't spill it, and nor does filling the jug" {
  expect in_room(:bathroom, "mop the water off the floor") == :act(:clean(:bathroom_floor))
  expect in_room(:bathroom, "fill the jug") fails Refusal { .. }
}

test "no way of cleaning a detail, or of filling an item, makes a mess" {
  spot = each(Spot.all)
  names: List<Text> = Item.all.map(item => "{item.name}") + ["water", "mud", "soot"]
  for name in names {
    var lines = List<Text>()
    if Item.from_name(name) is not none { lines.push("fill the {name} from the {spot.noun}") }
    for verb in Verb.clean.phrases.split('|') {
      lines.push("{verb} the {spot.noun} with the {name}")
      lines.push("{verb} up the {name} on the {spot.noun}")
      lines.push("{verb} the {name} off the {spot.noun}")
    }

    for line in lines {
      house = outcome(spot.room, line) else continue
      new_marks = house.marks.filter(mark => mark is not :plain | :spill(:ink))
      expect (line, new_marks.size, house.soles?.stain) == (line, 0, :flour)
    }
  }
}

test "the clock's own key stops it" {
  expect outcome(:hall, "stop the clock with the key") is some(house)
    and house.trace(:clock) == :stopped(9 * 60)
  expect outcome(:hall, "put the hat on the clock at 3") is none
}

test "with any item, a line to stop the clock does so or is refused, and only the key sets it" {
  item = each(Item.all)
  if outcome(:hall, "stop the clock with the {item.name}") is some(house) {
    expect house.trace(:clock) == :stopped(9 * 60)
  }

  expect (meaning(:hall, "set the clock with the {item.name} to 3") is not none) == (item == :key)
  expect (meaning(:hall, "wind the clock with the {item.name}") is not none) == (item == :key)
}

test "a walk goes where it's meant to" {
  expect in_room(:hall, "go east and south") fails Refusal { .. }
  expect in_room(:hall, "go to the kitchen from the hall") == :act(:go(:kitchen))
}

test "a line that names two places walks to one only if the other is the same, or is here" {
  here = each(Room.all)
  places: List<(Str, Room?)> = Room.all.map(room => (room.name, some(room)))
    + [Direction.north, :south, :east, :west].map(way => (way.name, here.beyond(way)))
    + [("upstairs", here.beyond(:up)), ("pond", some(Room.garden)), ("clock", some(Room.hall))]
  for (first, one) in places {
    for (second, other) in places {
      line = "go {first} and {second}"
      expect (line, meaning(here, line)) == (line, meaning(here, "go {second} and {first}"))
      if meaning(here, line) is some(:act(:go(goal))) {
        expect (line, [one, other].all(room => room == goal or room == here)) == (line, true)
      }
    }
  }
}

test "a photograph is named by its number, in any room" {
  (room, number) = (each(Room.all), each(1, 2, 3))
  for start in ["EXAMINE PHOTO", "x photograph", "look at the photo", "open sealed photo number"] {
    expect in_room(room, "{start} {number}") == :examine_photo(photos.Number(number))
  }
}

test "a photograph with no number, a wrong one, several, or anything else is refused" {
  rest = each(
    "",
    "0",
    "4",
    "12",
    "-1",
    "1.5",
    "99999999999999999999",
    "1 2",
    "1 and 2",
    "2, 2",
    "1 photo 1",
    "1 and the clock",
    "1 key",
    "1 all",
    "1 floor",
    "1 in the study",
    "1 and the room",
    "1 xyzzy",
  )

  expect in_room(:hall, "x photo {rest}") fails Refusal { reason: "Which photograph: 1, 2 or 3?" }
}

test "a photograph is refused after anything else to examine, too" {
  line =
    each("x clock and photo 1", "x all photo 1", "look all photo 1", "x 2 photo 1", "x 1 photo")
  expect in_room(:hall, line) fails Refusal { .. }
}

test "only examining knows of photographs" {
  expect in_room(:study, "write photo 1") == :act(:write("PHOTO 1", :ink))
  expect in_room(:study, "take photo 1") fails Refusal {
    reason: "I don't know the word \"photo\".",
  }

  expect in_room(:study, "x picture") == :examine(:portrait)
}

// Returns why a line is refused, or "" if it isn't.
fn objection(room: Room, line: Str) -> Text {
  _ = in_room(room, line) catch refused { return refused.reason }
  ""
}

fn expect_two_things(room: Room, one: Str, other: Str) {
  for link in ["", "and", "on", "in", "under", "with", "from", "off", "of", "through"] {
    for line in ["x {one} {link} {other}", "look at {other} {link} the {one}"] {
      expect (line, objection(room, line)) == (line, "One thing at a time, please.")
    }
  }
}

test "however a detail is joined to another, an item or my shoes, examining them is refused" {
  spot = each(Spot.all)
  mess = if spot.kind == :floor { "prints" } else { "mess on the {spot.noun}" }
  others = ["my shoes", "feet", "water", "mud", "soot", "bottle", "jar", "sack", "bag"]
  for thing in Item.all.map(item => item.name) + others {
    expect_two_things(spot.room, spot.noun, thing)
    expect_two_things(spot.room, mess, thing)
  }

  for other in Spot.all.filter(other => other != spot) {
    expect_two_things(spot.room, spot.noun, other.noun)
  }

  if spot.kind == :floor { return }
  for floor in ["floor", "ground", "tiles", "mess on the floor"] {
    expect_two_things(spot.room, spot.noun, floor)
    expect_two_things(spot.room, mess, floor)
  }
}

test "a mess is the floor's, unless it's on a fitting" {
  spot = each(Spot.all.filter(spot => spot.kind != :floor))
  for mess in ["mess", "prints", "footprints", "puddle"] {
    expect meaning(spot.room, "x the {mess} on the {spot.noun}") == :examine(spot)
    expect meaning(spot.room, "x the {mess} and the floor") == :examine(spot.room.floor)
    for line in [
      "x the {spot.noun} and the {mess}",
      "x the {spot.noun} in the {mess}",
      "look at the {mess} and in the {spot.noun}",
    ] {
      expect (line, objection(spot.room, line)) == (line, "One thing at a time, please.")
    }
  }
}

test "opening a hiding place is examining it, so it takes no item either" {
  expect objection(:parlour, "open the piano with the poker") == "One thing at a time, please."
}

const examine_what = "Examine what? LOOK lists what's here."

test "a describing word never examines a whole room, and changes no other way of looking" {
  room = each(Room.all)
  adjectives = Stain.all.map(stain => stain.adjective)
    + ["rubber", "Ming", "grandfather", "anniversary", "prize", "great"]
  for word in adjectives {
    for line in [
      "x all the {word}",
      "look at everything {word}",
      "x {word} everything in the room",
      "search everything {word} in the {room.name}",
    ] {
      expect (line, objection(room, line)) == (line, examine_what)
      expect in_room(room, line.replace(word, "")) == :examine_all
    }

    for line in ["look {word}", "x {word} floor", "x all the {word} prints", "x {word} duck"] {
      expect in_room(room, line) == in_room(room, line.replace(word, ""))
    }
  }
}

test "a room's name with a gap in it never examines a detail" {
  room = each(Room.all)
  for at in 1..room.name.size {
    for gap in [" ", "-"] {
      name = "{room.name[..at]}{gap}{room.name[at..]}"
      for thing in room.spots().map(spot => spot.noun) + ["", "floor", "all", "duck"] {
        for line in ["x {name} {thing}", "look at {thing} in the {name}", "open {name} {thing}"] {
          expect (line, meaning(room, line)) == (line, none)
          if room.name[..at] == "bath" { expect objection(room, line) == examine_what }
        }
      }
    }
  }

  expect in_room(:bathroom, "x the bath in the room") == :examine(:bath)
}

// These are written out here, and not looked up.
const ways_to_examine = "examine|x|inspect|search|read|check|lift|investigate|look|l|open|unlock"

test "no other word for any verb examines a detail or a photograph" {
  room = each(Room.all)
  for phrase in Verb.all.flat_map(verb => verb.phrases.split('|').list()) {
    if ways_to_examine.split('|').has(phrase.cut(' ').0) { continue }
    for thing in room.spots().map(spot => spot.noun) + ["all", "photo 1"] {
      line = "{phrase} {thing}"
      does_examine = meaning(room, line) is some(:examine(_) | :examine_all | :examine_photo(_))
      expect (line, does_examine) == (line, false)
    }
  }
}

test "cracking and forcing open the safe, and do nothing to any other detail" {
  verb = each("crack", "force")
  expect in_room(:study, "{verb} the safe") == :act(:unlock_safe(none))
  expect in_room(:study, "{verb} the safe with the poker") == :act(:unlock_safe(:poker))
  for spot in Spot.all.filter(spot => spot != :safe) {
    expect objection(spot.room, "{verb} the {spot.noun}")
      == "I can't tell what you want to {verb}, or how. HELP has examples."
  }
}

// Returns what goes on the mirror, or "" if the line is refused.
fn message_from(typed: Str) -> Text {
  if meaning(:study, "write {typed}") is some(:act(:write(message, _))) { message } else { "" }
}

// Returns ways to make a whole number negative, or a fraction.
fn unwhole(number: Str) -> List<Text> {
  var forms: List<Text> = [
    "1/{number}",
    "1\u{2044}{number}",
    "{number}¹/₂",
    "{number}.5",
    "{number}.\u{ff15}",
  ]
  for sign in [
    "-",
    "\u{2212}",
    "\u{2013}",
    "\u{2010}",
    "\u{ff0d}",
    "⁻",
    "➖\u{fe0f}",
    ".",
    "·",
    "\u{ff0e}",
  ] {
    for form in ["S#", "(S#)", "S(#)", "\"S#\"", "S'#'", ",S#", "S\u{200b}#"] {
      forms.push(form.replace("S", sign).replace("#", number))
    }
  }

  for code in 0..0x3000 {
    char = Char.of(u32(code)) else continue
    if char != '\u{2044}' and unicode.nfkd("{char}").contains("\u{2044}") {
      forms.append(["{char}", "{number}{char}", "{number} {char}", "{char}{number}"])
    }
  }

  forms
}

test "wherever a whole number will do, a fraction or a negative number is refused" {
  (lines, reason) = each(
    ("x photo #|open photograph number #, please", "Which photograph: 1, 2 or 3?"),
    (
      "wait #|z #.|wait for # minutes|wait # hours|wait until #|wait till # pm|wait until # o'clock",
      "Try WAIT, WAIT 20 MINUTES or WAIT UNTIL 3:15.",
    ),
    ("set the clock to #|set the hands with the key to #", ""),  // Any refusal will do.
  )

  forms = unwhole("2")
  for pattern in lines.split('|') {
    for whole in ["2", "(2)", "2."] { expect objection(:hall, pattern.replace("#", whole)) == "" }
    for form in forms {
      for line in [pattern.replace("#", form), pattern.replace(" #", "-2")] {
        given = objection(:hall, line)
        expect (line, if reason == "" { given != "" } else { given == reason }) == (line, true)
      }
    }
  }
}

test "a point between digits is a time, and a sign only matters where a number is read" {
  expect in_room(:hall, "wait until 10.35") == :act(:wait_until(10 * 60 + 35))
  expect meaning(:hall, each("wait until -10.35", "wait .10:35", "set clock to 3:15½")) is none
  expect in_room(:hall, "wait - 5 minutes") == :act(:wait_until(9 * 60 + 5))
  expect message_from("catch-22") == "CATCH 22"
}

// Each of these lines has more than one thing wrong with it.
test objection {
  :hall, "x xyzzy photo 1 bath room"   => "Which photograph: 1, 2 or 3?"
  :hall, "open xyzzy in the bath room" => "Examine what? LOOK lists what's here."
  :hall, "x clock xyzzy vase"          => "I don't know the word \"xyzzy\"."
  :hall, "x clock vase xyzzy"          => "One thing at a time, please."
  :hall, "x floor clock xyzzy"         => "One thing at a time, please."
  :hall, "x floor clock xyzzy off"     => "I don't know the word \"xyzzy\"."
  :hall, "x clock floor xyzzy"         => "I don't know the word \"xyzzy\"."
  :hall, "x clock key xyzzy"           => "I don't know the word \"xyzzy\"."
  :hall, "x mess at the vase and off"  => "One thing at a time, please."
  :hall, "x study mess on the vase"    => "One thing at a time, please."
  :hall, "x floor and the study"       => "One thing at a time, please."
  :hall, "x study floor upstairs"      => "For this room, just EXAMINE FLOOR or EXAMINE ALL. For another, GO there first."
  :hall, "set xyzzy clock to -3"       => "Try SET CLOCK TO 3:15."
  :hall, "set vase upstairs to 3"      => "Set what?"
  :hall, "wait -10 hours"              => "Try WAIT, WAIT 20 MINUTES or WAIT UNTIL 3:15."
  :hall, "fill xyzzy jug"              => "The jug never runs dry. For a flood, RUN BATH."
  :hall, "kick all my shoes upstairs"  => "One thing at a time, please."
  :hall, "stroke xyzzy"                => "I don't know the word \"xyzzy\"."
  :hall, "map clock vase xyzzy"        => "One thing at a time, please."
  :hall, "quit xyzzy"                  => "That can't be taken back. If you mean it, just type QUIT."
}
