// How the house is put into words.
import ./hours
import ./house { House, Trace }
import ./manor { Item, Place, Room, Spot }

// The sentence for one detail, as it is in this house.
pub fn detail(house: House, spot: Spot) -> Text { trace(spot, house.trace(spot)) }

// Says all that a trace holds and no more, so two traces look alike just when they count alike.
pub fn trace(spot: Spot, seen: Trace) -> Text {
  match seen {
    :plain => unmarked(spot)
    :holding(item) => "The {item.name} is {spot.preposition} the {spot.noun}."
    :footprints(stain) => "There are {stain.adjective} footprints on the {spot.noun}."
    :spill(stain) => "There is {stain.name} spilt all over the {spot.noun}."
    :moustache(stain) => "The portrait has a moustache of {stain.name}."
    :writing(message, stain) => "The mirror says {message}, in {stain.name}."
    :stopped(dial) => "The clock has stopped at {hours.dial_text(dial)}."
    :nibbled => "Somebody has been eating the cake."
    :ruined if spot == :begonias => "The begonias are flattened."
    :ruined if spot == :cake => "The cake is squashed flat."
    :ruined => "The {spot.noun} is smashed."
  }
}

fn unmarked(spot: Spot) -> Text {
  match spot.kind {
    :floor => "The {spot.noun} is clean."
    :nook => "There is nothing {spot.preposition} the {spot.noun}."
    :clock => "The clock is ticking."
    :portrait => "The portrait is clean-shaven."
    :glass => if spot == :mirror {
      "The mirror is whole, and blank."
    } else {
      "The {spot.noun} is whole."
    }
    :soft => if spot == :cake { "The cake is untouched." } else { "The begonias stand tall." }
  }
}

// These descriptions hold whatever happens, so that looking round a room gives no clue away.
pub table room(which: Room) -> Str {
  :hall     => "Black and white tiles, a doormat that stops short of saying WELCOME, and a grandfather clock."
  :study    => "Great-Aunt Agatha's portrait keeps one eye on the safe and the other on the window."
  :parlour  => "Kept for best. The piano, the fireplace and the Ming vase are not on speaking terms."
  :kitchen  => "Cook has left the anniversary cake on the table, beside a teapot built for forty."
  :bathroom => "A mirror, and a claw-footed bath that looks ready to make a run for it."
  :garden   => "The path winds between the pond, the prize begonias and a statue of the late Colonel."
}

pub table item(which: Item) -> Str {
  :key       => "It fits both the safe and the clock. The family loses fewer keys that way."
  :hat       => "A silk top hat, too soft to break anything but a cake."
  :ruby      => "The Star of Basingstoke, as big as an egg and a good deal harder."
  :ink       => "A heavy bottle of ink, for drawing, writing and regretting."
  :poker     => "A stout iron poker, which no safe or vase could argue with."
  :coal      => "A lump of coal. It leaves soot on whatever it touches."
  :flour     => "A sack of flour that is longing to be on a floor."
  :jam       => "A stone jar of raspberry jam, thick enough to write with."
  :kipper    => "The cat would follow this kipper through anything you cared to throw it at."
  :cat       => "The Admiral. At noon he wrecks one thing in whichever room he's loose in, and in the kitchen he eats the cake. He behaves if he's carried, or put inside something."
  :mop       => "It shifts footprints, spills, moustaches and messages alike."
  :jug       => "A big jug of water."
  :duck      => "A rubber duck. It has seen things."
  :flowerpot => "A flowerpot, in which somebody is growing mud."
  :gnome     => "A solid concrete gnome, with no alibi."
}

pub fn whereabouts(which: Item, place: Place) -> Text {
  match place {
    :carried => "You have the {which.name}."
    :loose(there) => "The {which.name} is in the {there.name}."
    :inside(nook) => "The {which.name} is {nook.preposition} the {nook.noun}."
  }
}

pub fn inventory(house: House) -> Text {
  carried = house.items_at(:carried)
  load = if carried.is_empty() { "nothing but your notebook" } else { names(carried) }
  shoes = house.soles?.stain.adjective else "clean"
  "You're carrying {load}. Your shoes are {shoes}."
}

pub fn names(items: [Item]) -> Text { listing(items.map(item => item.name)) }

pub fn bullets(sentences: [Text]) -> Text { sentences.map(sentence => "\n  - {sentence}").join("") }

// Joins names as in "the key, the hat and the cat".
pub fn listing(names: [Str]) -> Text {
  var text = ""
  for at, name in names {
    if at > 0 {
      text.add(if at == names.size - 1 { " and " } else { ", " })
    }

    text.add("the {name}")
  }

  text
}

expect listing(["key"]) == "the key"
expect listing(["key", "hat", "cat"]) == "the key, the hat and the cat"

test "different traces never read alike" (spot: Spot, one: Trace, other: Trace) {
  expect (trace(spot, one) == trace(spot, other)) == (one == other)
}
