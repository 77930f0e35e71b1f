// The actions that break things, eat them, or meddle with the clock.
part of actions

// Lands a solid blow on a spot, and returns a sentence about what comes of it.
fn strike(edit house: House, spot: Spot) -> Text {
  if spot == :clock and house.trace(spot) == :plain {
    house.mark(spot, :stopped(hours.dial_at(house.now)))
    return "The clock coughs, and stops at {hours.text(house.now)}."
  }

  if spot.kind is not :glass | :soft { return "Nothing comes of it but noise." }
  if house.trace(spot) == :ruined { return "It's too late to do any more harm." }
  house.mark(spot, :ruined)
  downfall(spot)
}

table downfall(spot: Spot) -> Str {
  :vase   => "Six centuries of Ming come to an end."
  :window => "The window leaves its frame, in instalments."
  :mirror => "The mirror cracks from side to side."
  :cake   => "All three tiers of the cake become one."
  else    => "The begonias are flattened, and will not be going to the county show."
}

fn strike_with(edit house: House, spot: Spot, item: Item) -> Text {
  if item.is_hard or spot.kind == :soft { return strike(edit house, spot) }
  "It bounces off. That would take something harder."
}

fn need_weapon(house: House, item: Item) {
  need_item(house, item)
  if item == :cat {
    fail refusal("The cat gives you a look, and you think better of it.")
  }
}

fn hit(edit house: House, spot: Spot, weapon: Item?) -> Text {
  need_spot(house, spot)
  item = weapon else return "You give the {spot.noun} a thoughtful kick. {strike(edit house, spot)}"
  need_weapon(house, item)
  "You hit the {spot.noun} with the {item.name}. {strike_with(edit house, spot, item)}"
}

fn throw(edit house: House, item: Item, spot: Spot) -> Text {
  need_spot(house, spot)
  need_weapon(house, item)
  house.move(item, :loose(house.here))
  story = "You throw the {item.name} at the {spot.noun}"
  if item == :kipper and house.is_at_hand(:cat) {
    house.move(:cat, :loose(house.here))
    return "{story}, and a stone of cat goes after it. {strike(edit house, spot)}"
  }

  if spot.kind == :nook and house.trace(spot) == :plain and spot != :safe {
    house.move(item, :inside(spot))
    return "{story}. You'll never manage it again, but it lands {spot.preposition} the {spot.noun}."
  }

  if item.stain is some(stain) {
    if spot.kind == :floor {
      return spill(edit house, stain, "{story}, and {stain.name} goes everywhere")
    }

    if spot == :portrait and stain != :water {
      house.mark(spot, :moustache(stain))
      return "{story}. By a million-to-one chance, the splash of {stain.name} is a perfect moustache."
    }
  }

  "{story}. {strike_with(edit house, spot, item)}"
}

// A high note breaks whatever glass is in the room.
fn resound(edit house: House, story: Str) -> Text {
  glass =
    house.here.spots().first_where(spot => spot.kind == :glass and house.trace(spot) != :ruined)
  spot = glass else return "{story}. Somewhere, a dog howls."
  "{story}, which is too much for the {spot.noun}. {strike(edit house, spot)}"
}

fn sing(edit house: House) -> Text {
  resound(edit house, "You sing an aria, and attempt the top C")
}

fn play_piano(edit house: House) -> Text {
  need_spot(house, :piano)
  match house.trace(:piano) {
    :holding(:cat) =>
      resound(edit house, "You play the piano, and the cat inside it takes the top part")
    :holding(item) => resound(
      edit house,
      "You play the piano, and the {item.name} inside it sets up a dreadful buzz",
    )
    else => "You play a little Chopin. With something inside it, this piano could shatter china."
  }
}

fn nibble(edit house: House) {
  need_spot(house, :cake)
  if house.trace(:cake) != :plain { fail refusal("The cake has suffered enough.") }
  house.mark(:cake, :nibbled)
}

fn eat_cake(edit house: House) -> Text {
  nibble(edit house)
  "You test the cake for poison, and then test it twice more to be sure."
}

fn feed_cat(edit house: House) -> Text {
  need_item(house, :cat)
  nibble(edit house)
  "You hold the cat up to the cake, and he helps you with your inquiries."
}

fn stop_clock(edit house: House) -> Text {
  need_spot(house, :clock)
  if house.trace(:clock) != :plain { fail refusal("The clock has stopped already.") }
  "You catch hold of the pendulum. {strike(edit house, :clock)}"
}

fn need_open_clock(house: House) {
  need_spot(house, :clock)
  if not house.is_at_hand(:key) {
    fail refusal(
      "The clock's face is locked, and you'd need the key. {missing(house, :key).reason}"
    )
  }
}

fn set_clock(edit house: House, dial: Dial) -> Text {
  need_open_clock(house)
  house.mark(:clock, :stopped(dial))
  "You unlock the clock, stop it, and shamelessly move its hands to {hours.dial_text(dial)}."
}

fn wind_clock(edit house: House) -> Text {
  need_open_clock(house)
  if house.trace(:clock) == :plain { fail refusal("The clock is going already.") }
  house.mark(:clock, :plain)
  "You wind the clock and put it right, and it ticks on as if nothing had happened."
}

table prey(room: Room) -> (Spot, Str) {
  :hall     => (:clock, "goes for a ride on the pendulum")
  :study    => (:window, "sees a pigeon, but not the window")
  :parlour  => (:vase, "slowly pushes the vase off its stand")
  :kitchen  => (:cake, "lunches on the cake")
  :bathroom => (:mirror, "picks a fight with the cat in the mirror")
  :garden   => (:begonias, "has a good roll in the flowerbed")
}

// At noon the cat does one piece of mischief, unless he's being carried or has been put away.
pub fn let_cat_prowl(edit house: House) -> Text? {
  claim if laws.is_sound(old house) {
    laws.is_sound(house) and laws.mends_nothing(old house, house)
  }

  // He changes at most one mark, which is in the room where he's loose.
  claim identical(house, House { ..old house, marks: house.marks })
  claim every one: Spot {
    if house.marks[Int(one)] != (old house).marks[Int(one)] {
      house.place_of(:cat) == :loose(one.room) and result is not none and every other: Spot {
        other == one or house.marks[Int(other)] == (old house).marks[Int(other)]
      }
    }
  }

  :loose(room) = house.place_of(:cat) else return none
  (spot, deed) = prey(room)
  story = "The cat, whom you left at large in the {room.name}, wakes at noon and {deed}."
  if spot == :cake {
    if house.trace(spot) != :plain { return none }
    house.mark(spot, :nibbled)
    return story
  }

  if house.trace(spot) is :ruined | :stopped(_) { return none }
  "{story} {strike(edit house, spot)}"
}
