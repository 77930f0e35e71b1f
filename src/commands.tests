import ./helpers { word_for }
import ./manor { Stain }

fn in_room(room: Room, line: Str) -> Command { parse(line, House { here: room }) }

test "a line that's only half understood is refused" {
  line = each(
    "",
    "xyzzy",
    "go west",
    "take jam and flour",
    "feed the kipper to the cat",
    "stop clock at 3:15",
    "smash everything",
    "finish the cake",
    "write boo on the floor with jam",
    "wait until 10pm",
    "wait 1.5",
    "wait for 2:30",
    "wait 9223372036854775807 hours",
    "wait 99999999999999999999999",
    "set jam to 3",
    "clean the poker",
    "spill flour in the hall",
    "pour jam on my shoes",
    "examine all in the garden",
    "examine everything upstairs",
    "examine the floor to the north",
    "examine the cake in the hall",
    "open the teapot in the study",
    "dance on the hall floor",
    "sing to the mirror",
  )

  expect in_room(:kitchen, line) fails Refusal { .. }
}

test "no line makes the parser panic" (verb: Verb, rest: Text, room: Room) {
  for phrase in verb.phrases.split('|') {
    _ = in_room(room, "{phrase} {rest}") catch _ { continue }
  }
}

test "the plain ways to end a day are understood" {
  expect in_room(:hall, each("sleep", "Bed!", "go to bed", "go to sleep")) == :sleep
  expect in_room(:hall, each("finish", "done", "end the day", "finish, please")) == :finish
  expect in_room(:hall, each("quit", "q")) == :quit
}

// Any words at all can be a message.
const verbs_with_objects: List<Verb> = Verb.all.filter(verb => verb != :write)

// Returns what a line is taken to ask for, or none if it's refused.
fn meaning(room: Room, line: Str) -> Command? {
  in_room(room, line) catch _ { return none }
}

test "naming what the floor is next to never turns a command on that thing" {
  spot = each(Spot.all.filter(spot => spot.kind != :floor))
  for verb in verbs_with_objects {
    for object in ["the floor", "the footprints", "the ink on the ground", "the hat at the floor"] {
      for near in ["under", "underneath", "around", "at", "and", "from", "out of"] {
        short = "{word_for(verb)} {object}"
        long = "{short} {near} the {spot.noun}"
        intended = meaning(spot.room, short)
        expect (long, meaning(spot.room, long) else intended) == (long, intended)
      }
    }
  }
}

test "a line that's only about me or my belongings is never taken to be about the house" {
  room = each(Room.all)
  for thing in ["my hands", "me", "my bag", "the sack", "the jar", "the bottle", "the stone"] {
    for verb in verbs_with_objects {
      for object in [thing, "everything on {thing}", "all of {thing}"] {
        line = "{word_for(verb)} {object}"
        command = meaning(room, line) else continue
        if command is :act(:sing | :dance) { continue }
        expect (line, command is :examine(_) | :examine_all | :act(_)) == (line, false)
      }
    }
  }
}

// Returns the house after a line is typed where nearly any action could be done, or none if the
// line is refused or isn't an action.
fn outcome(room: Room, line: Str) -> House? {
  var house = House { here: room }
  for item in Item.all {
    house.move(item, if item == :hat { :carried } else { :loose(room) })
  }

  house.mark(room.floor, :spill(:ink))
  house.dirty_shoes(:flour)
  :act(deed) = (parse(line, house) catch _ { return none }) else return none
  _ = actions.perform(edit house, deed) catch _ { return none }
  house
}

test "a photograph is named by its number, in any room" {
  (room, number) = (each(Room.all), each(1, 2, 3))
  for start in ["EXAMINE PHOTO", "x photograph", "look at the photo", "open sealed photo number"] {
    expect in_room(room, "{start} {number}") == :examine_photo(photos.Number(number))
  }
}

test "a photograph with no number, a wrong one, several, or anything else is refused" {
  rest = each(
    "",
    "0",
    "4",
    "12",
    "-1",
    "1.5",
    "99999999999999999999",
    "1 2",
    "1 and 2",
    "2, 2",
    "1 photo 1",
    "1 and the clock",
    "1 key",
    "1 all",
    "1 floor",
    "1 in the study",
    "1 and the room",
    "1 xyzzy",
  )

  expect in_room(:hall, "x photo {rest}") fails Refusal { reason: "Which photograph: 1, 2 or 3?" }
}

test "a photograph is refused after anything else to examine, too" {
  line =
    each("x clock and photo 1", "x all photo 1", "look all photo 1", "x 2 photo 1", "x 1 photo")
  expect in_room(:hall, line) fails Refusal { .. }
}

test "only examining knows of photographs" {
  expect in_room(:study, "write photo 1") == :act(:write("PHOTO 1", :ink))
  expect in_room(:study, "take photo 1") fails Refusal {
    reason: "I don't know the word \"photo\".",
  }

  expect in_room(:study, "x picture") == :examine(:portrait)
}

// Returns why a line is refused, or "" if it isn't.
fn objection(room: Room, line: Str) -> Text {
  _ = in_room(room, line) catch refused { return refused.reason }
  ""
}

fn expect_two_things(room: Room, one: Str, other: Str) {
  for link in ["", "and", "on", "in", "under", "with", "from", "off", "of", "through"] {
    for line in ["x {one} {link} {other}", "look at {other} {link} the {one}"] {
      expect (line, objection(room, line)) == (line, "One thing at a time, please.")
    }
  }
}

test "however a detail is joined to another, an item or my shoes, examining them is refused" {
  spot = each(Spot.all)
  mess = if spot.kind == :floor { "prints" } else { "mess on the {spot.noun}" }
  others = ["my shoes", "feet", "water", "mud", "soot", "bottle", "jar", "sack", "bag"]
  for thing in Item.all.map(item => item.name) + others {
    expect_two_things(spot.room, spot.noun, thing)
    expect_two_things(spot.room, mess, thing)
  }

  for other in Spot.all.filter(other => other != spot) {
    expect_two_things(spot.room, spot.noun, other.noun)
  }

  if spot.kind == :floor { return }
  for floor in ["floor", "ground", "tiles", "mess on the floor"] {
    expect_two_things(spot.room, spot.noun, floor)
    expect_two_things(spot.room, mess, floor)
  }
}

test "a mess is the floor's, unless it's on a fitting" {
  spot = each(Spot.all.filter(spot => spot.kind != :floor))
  for mess in ["mess", "prints", "footprints", "puddle"] {
    expect meaning(spot.room, "x the {mess} on the {spot.noun}") == :examine(spot)
    expect meaning(spot.room, "x the {mess} and the floor") == :examine(spot.room.floor)
    for line in [
      "x the {spot.noun} and the {mess}",
      "x the {spot.noun} in the {mess}",
      "look at the {mess} and in the {spot.noun}",
    ] {
      expect (line, objection(spot.room, line)) == (line, "One thing at a time, please.")
    }
  }
}

test "opening a hiding place is examining it, so it takes no item either" {
  expect objection(:parlour, "open the piano with the poker") == "One thing at a time, please."
}

const examine_what = "Examine what? LOOK lists what's here."

test "a describing word never examines a whole room, and changes no other way of looking" {
  room = each(Room.all)
  adjectives = Stain.all.map(stain => stain.adjective)
    + ["rubber", "Ming", "grandfather", "anniversary", "prize", "great"]
  for word in adjectives {
    for line in [
      "x all the {word}",
      "look at everything {word}",
      "x {word} everything in the room",
      "search everything {word} in the {room.name}",
    ] {
      expect (line, objection(room, line)) == (line, examine_what)
      expect in_room(room, line.replace(word, "")) == :examine_all
    }

    for line in ["look {word}", "x {word} floor", "x all the {word} prints", "x {word} duck"] {
      expect in_room(room, line) == in_room(room, line.replace(word, ""))
    }
  }
}

test "a room's name with a gap in it never examines a detail" {
  room = each(Room.all)
  for at in 1..room.name.size {
    for gap in [" ", "-"] {
      name = "{room.name[..at]}{gap}{room.name[at..]}"
      for thing in room.spots().map(spot => spot.noun) + ["", "floor", "all", "duck"] {
        for line in ["x {name} {thing}", "look at {thing} in the {name}", "open {name} {thing}"] {
          expect (line, meaning(room, line)) == (line, none)
          if room.name[..at] == "bath" { expect objection(room, line) == examine_what }
        }
      }
    }
  }

  expect in_room(:bathroom, "x the bath in the room") == :examine(:bath)
}

// These are written out here, and not looked up.
const ways_to_examine = "examine|x|inspect|search|read|check|lift|investigate|look|l|open|unlock"

test "no other word for any verb examines a detail or a photograph" {
  room = each(Room.all)
  for phrase in Verb.all.flat_map(verb => verb.phrases.split('|').list()) {
    if ways_to_examine.split('|').has(phrase.cut(' ').0) { continue }
    for thing in room.spots().map(spot => spot.noun) + ["all", "photo 1"] {
      line = "{phrase} {thing}"
      does_examine = meaning(room, line) is some(:examine(_) | :examine_all | :examine_photo(_))
      expect (line, does_examine) == (line, false)
    }
  }
}

// Returns what goes on the mirror, or "" if the line is refused.
fn message_from(typed: Str) -> Text {
  if meaning(:study, "write {typed}") is some(:act(:write(message, _))) { message } else { "" }
}

// Each of these lines has more than one thing wrong with it.
test objection {
  :hall, "x xyzzy photo 1 bath room"   => "Which photograph: 1, 2 or 3?"
  :hall, "open xyzzy in the bath room" => "Examine what? LOOK lists what's here."
  :hall, "x clock xyzzy vase"          => "I don't know the word \"xyzzy\"."
  :hall, "x clock vase xyzzy"          => "One thing at a time, please."
  :hall, "x floor clock xyzzy"         => "One thing at a time, please."
  :hall, "x floor clock xyzzy off"     => "I don't know the word \"xyzzy\"."
  :hall, "x clock floor xyzzy"         => "I don't know the word \"xyzzy\"."
  :hall, "x clock key xyzzy"           => "I don't know the word \"xyzzy\"."
  :hall, "x mess at the vase and off"  => "One thing at a time, please."
  :hall, "x study mess on the vase"    => "One thing at a time, please."
  :hall, "x floor and the study"       => "One thing at a time, please."
  :hall, "x study floor upstairs"      => "For this room, just EXAMINE FLOOR or EXAMINE ALL. For another, GO there first."
  :hall, "set xyzzy clock to -3"       => "Try SET CLOCK TO 3:15."
  :hall, "set vase upstairs to 3"      => "Set what?"
  :hall, "wait -10 hours"              => "Try WAIT, WAIT 20 MINUTES or WAIT UNTIL 3:15."
  :hall, "fill xyzzy jug"              => "The jug never runs dry. For a flood, RUN BATH."
  :hall, "kick all my shoes upstairs"  => "One thing at a time, please."
  :hall, "stroke xyzzy"                => "I don't know the word \"xyzzy\"."
  :hall, "map clock vase xyzzy"        => "One thing at a time, please."
  :hall, "quit xyzzy"                  => "That can't be taken back. If you mean it, just type QUIT."
}
