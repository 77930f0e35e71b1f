// What has to be true of the house, whatever is done in it. Only claims use these.
import ./hours { Time }
import ./house { House, Soles, Trace }
import ./manor { Item, Room, Spot }

spec fn suits(mark: Trace, spot: Spot) -> Bool {
  match mark {
    :plain => true
    :holding(_) => false
    :footprints(_) | :spill(_) => spot.kind == :floor
    :moustache(_) => spot == :portrait
    :writing(_, _) => spot == :mirror
    :stopped(_) => spot == :clock
    :ruined => spot.kind is :glass | :soft
    :nibbled => spot == :cake
  }
}

// Each mark is where it could be, and each hidden item has a nook to itself. So nothing is ever out
// of sight behind something else.
pub spec fn is_sound(house: House) -> Bool {
  (every spot: Spot { suits(house.marks[Int(spot)], spot) }) and every item: Item {
    if house.place_of(item) is :inside(spot) {
      spot.kind == :nook and every other: Item {
        if house.place_of(other) == :inside(spot) { other == item }
      }
    }
  }
}

pub spec fn mends_nothing(before: House, after: House) -> Bool {
  every spot: Spot {
    (if before.marks[Int(spot)] == :ruined { after.marks[Int(spot)] == :ruined })
      and (if before.marks[Int(spot)] == :nibbled { after.marks[Int(spot)] is :ruined | :nibbled })
  }
}

pub spec fn changes_only(room: Room, before: House, after: House) -> Bool {
  every spot: Spot {
    if spot.room != room { after.trace(spot) == before.trace(spot) }
  }
}

// Says how an event at this time can affect the shoes, and leave footprints. Unless it dirties
// them, they can only keep the dirt that they had, or lose it.
pub spec fn treads_truly(before: House, time: Time, after: House) -> Bool {
  is_dirtied = after.soles is some(soles) and soles.since == time
  underfoot = if is_dirtied { after.soles } else { before.soles }
  (is_dirtied or after.soles is none or have_same_dirt(before.soles, after.soles))
    and every spot: Spot {
      if after.marks[Int(spot)] is :footprints(stain)
          and before.marks[Int(spot)] != :footprints(stain) {
        underfoot?.stain == stain
      }
    }
}

pub spec fn have_same_dirt(one: Soles?, other: Soles?) -> Bool {
  one is some(first)
    and other is some(second)
    and first.stain == second.stain
    and first.since == second.since
}
