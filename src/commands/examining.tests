import ../manor { Stain }

// These are written out here, and not looked up.
const ways_to_examine = "examine|x|inspect|search|read|check|lift|investigate|look|l|open|unlock"

test "no other word for any verb examines a detail or a photograph" {
  room = each(Room.all)
  for phrase in Verb.all.flat_map(verb => verb.phrases.split('|').list()) {
    if ways_to_examine.split('|').has(phrase.cut(' ').0) { continue }
    for thing in room.spots().map(spot => spot.noun) + ["all", "photo 1"] {
      line = "{phrase} {thing}"
      does_examine = meaning(room, line) is some(:examine(_) | :examine_all | :examine_photo(_))
      expect (line, does_examine) == (line, false)
    }
  }
}

fn expect_two_things(room: Room, one: Str, other: Str) {
  for link in ["", "and", "on", "in", "under", "with", "from", "off", "of", "through"] {
    for line in ["x {one} {link} {other}", "look at {other} {link} the {one}"] {
      expect (line, objection(room, line)) == (line, "One thing at a time, please.")
    }
  }
}

test "however a detail is joined to another, an item or my shoes, examining them is refused" {
  spot = each(Spot.all)
  mess = if spot.kind == :floor { "prints" } else { "mess on the {spot.noun}" }
  others = ["my shoes", "feet", "water", "mud", "soot", "bottle", "jar", "sack", "bag"]
  for thing in Item.all.map(item => item.name) + others {
    expect_two_things(spot.room, spot.noun, thing)
    expect_two_things(spot.room, mess, thing)
  }

  for other in Spot.all.filter(other => other != spot) {
    expect_two_things(spot.room, spot.noun, other.noun)
  }

  if spot.kind == :floor { return }
  for floor in ["floor", "ground", "tiles", "mess on the floor"] {
    expect_two_things(spot.room, spot.noun, floor)
    expect_two_things(spot.room, mess, floor)
  }
}

test "opening a hiding place is examining it, so it takes no item either" {
  expect objection(:parlour, "open the piano with the poker") == "One thing at a time, please."
}

const examine_what = "Examine what? LOOK lists what's here."

test "a describing word never examines a whole room, and changes no other way of looking" {
  room = each(Room.all)
  adjectives = Stain.all.map(stain => stain.adjective)
    + ["rubber", "Ming", "grandfather", "anniversary", "prize", "great"]
  for word in adjectives {
    for line in [
      "x all the {word}",
      "look at everything {word}",
      "x {word} everything in the room",
      "search everything {word} in the {room.name}",
    ] {
      expect (line, objection(room, line)) == (line, examine_what)
      expect in_room(room, line.replace(word, "")) == :examine_all
    }

    for line in ["look {word}", "x {word} floor", "x all the {word} prints", "x {word} duck"] {
      expect in_room(room, line) == in_room(room, line.replace(word, ""))
    }
  }
}

test "a room's name with a gap in it never examines a detail" {
  room = each(Room.all)
  for at in 1..room.name.size {
    for gap in [" ", "-"] {
      name = "{room.name[..at]}{gap}{room.name[at..]}"
      for thing in room.spots().map(spot => spot.noun) + ["", "floor", "all", "duck"] {
        for line in ["x {name} {thing}", "look at {thing} in the {name}", "open {name} {thing}"] {
          expect (line, meaning(room, line)) == (line, none)
          if room.name[..at] == "bath" { expect objection(room, line) == examine_what }
        }
      }
    }
  }

  expect in_room(:bathroom, "x the bath in the room") == :examine(:bath)
}

test "a photograph is named by its number, in any room" {
  (room, number) = (each(Room.all), each(1, 2, 3))
  for start in ["EXAMINE PHOTO", "x photograph", "look at the photo", "open sealed photo number"] {
    expect in_room(room, "{start} {number}") == :examine_photo(photos.Number(number))
  }
}

test "a photograph with no number, a wrong one, several, or anything else is refused" {
  rest = each(
    "",
    "0",
    "4",
    "12",
    "-1",
    "1.5",
    "99999999999999999999",
    "1 2",
    "1 and 2",
    "2, 2",
    "1 photo 1",
    "1 and the clock",
    "1 key",
    "1 all",
    "1 floor",
    "1 in the study",
    "1 and the room",
    "1 xyzzy",
  )

  expect in_room(:hall, "x photo {rest}") fails Refusal { reason: "Which photograph: 1, 2 or 3?" }
}

test "a photograph is refused after anything else to examine, too" {
  line =
    each("x clock and photo 1", "x all photo 1", "look all photo 1", "x 2 photo 1", "x 1 photo")
  expect in_room(:hall, line) fails Refusal { .. }
}

test "only examining knows of photographs" {
  expect in_room(:study, "write photo 1") == :act(:write("PHOTO 1", :ink))
  expect in_room(:study, "take photo 1") fails Refusal {
    reason: "I don't know the word \"photo\".",
  }

  expect in_room(:study, "x picture") == :examine(:portrait)
}
