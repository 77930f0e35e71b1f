// The actions that make a mess, tread it about, or clear it up.
part of actions

// Leaves footprints here if the shoes are dirty, and returns the end of a sentence that says so.
fn tread(edit house: House) -> Text {
  Soles { stain, since, floors_left } = house.soles else return "."
  house.mark(house.here.floor, :footprints(stain))
  if floors_left > 1 {
    house.soles = Soles { stain, since, floors_left: floors_left - 1 }
    return ", leaving {stain.adjective} footprints."
  }

  house.soles = none
  ", leaving {stain.adjective} footprints, which use up the last of the {stain.name}."
}

fn dance(edit house: House) -> Text {
  if house.trace(house.here.floor) is :spill(stain) {
    house.mark(house.here.floor, :footprints(stain))
    house.dirty_shoes(stain)
    return "You tango through the spilt {stain.name} until nothing is left of it but footprints."
  }

  "You dance a solitary foxtrot round the {house.here.name}{tread(edit house)}"
}

fn soil(edit house: House, stain: Stain, story: Str) -> Text {
  house.dirty_shoes(stain)
  "{story}. Your shoes are now {stain.adjective}."
}

fn step_in(edit house: House, spot: Spot) -> Text {
  need_spot(house, spot)
  match spot {
    :pond => soil(edit house, :water, "You wade into the pond with an air of authority")
    :bath => soil(edit house, :water, "You stand in last night's bathwater, fully dressed")
    :fireplace =>
      soil(edit house, :soot, "You stand in the fireplace, like an early Father Christmas")
    :doormat => wipe_feet(edit house)
    :begonias => {
      house.mark(spot, :ruined)
      soil(edit house, :mud, "You march up and down in the begonias until they lie flat")
    }
    :cake => {
      house.mark(spot, :ruined)
      soil(
        edit house,
        :jam,
        "You climb on the table and get into the cake, which has a jam filling",
      )
    }
    else => {
      :spill(stain) = house.trace(spot) else fail refusal("Standing there would achieve nothing.")
      soil(edit house, stain, "You paddle in the spilt {stain.name}")
    }
  }
}

fn wipe_feet(edit house: House) -> Text {
  soles = house.soles else fail refusal("Your shoes are clean already.")
  house.soles = none
  cloth = if house.here == :hall { "the doormat" } else { "your good handkerchief" }
  "You wipe the {soles.stain.name} off your shoes, on {cloth}."
}

fn spill(edit house: House, stain: Stain, story: Str) -> Text {
  house.mark(house.here.floor, :spill(stain))
  soil(edit house, stain, story)
}

fn run_bath(edit house: House) -> Text {
  need_spot(house, :bath)
  spill(edit house, :water, "You run a bath, and think about the case until it floods the floor")
}

fn stain_of(item: Item) -> Stain {
  item.stain else fail refusal("The {item.name} leaves no mark.")
}

fn daub(edit house: House, item: Item, spot: Spot) -> Text {
  need_spot(house, spot)
  need_item(house, item)
  stain = stain_of(item)
  if spot.kind == :floor {
    return spill(edit house, stain, "You spread {stain.name} over the {spot.noun}, with care")
  }

  if stain == :water and is_dirty(house, spot) {
    house.mark(spot, :plain)
    return "You rinse the {spot.noun} with the jug, and it comes up like new."
  }

  if spot == :portrait and stain != :water {
    house.mark(spot, :moustache(stain))
    return "You give Great-Aunt Agatha's portrait a moustache of {stain.name}, and curl the ends."
  }

  story =
    "You apply {stain.name} to the {spot.noun}, and it all ends up on the {spot.room.floor.noun}"
  spill(edit house, stain, story)
}

fn write(edit house: House, message: Message, item: Item) -> Text {
  need_spot(house, :mirror)
  need_item(house, item)
  stain = stain_of(item)
  if house.trace(:mirror) == :ruined { fail refusal("There isn't enough of the mirror left.") }
  if stain == :water { fail refusal("Water would dry before anyone read it.") }
  house.mark(:mirror, :writing(message, stain))
  "You write {message} on the mirror in {stain.name}, in your most sinister handwriting."
}

fn is_dirty(house: House, spot: Spot) -> Bool {
  house.trace(spot) is :footprints(_) | :spill(_) | :moustache(_) | :writing(_, _)
}

fn clean(edit house: House, spot: Spot) -> Text {
  need_spot(house, spot)
  if not is_dirty(house, spot) {
    fail refusal("There's nothing there that a mop would shift.")
  }

  if not house.is_at_hand(:mop) {
    fail refusal("You'd need the mop. {missing(house, :mop).reason}")
  }

  house.mark(spot, :plain)
  "You mop the {spot.noun}, destroying evidence like a professional."
}
