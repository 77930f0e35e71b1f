// The state of the house at one moment of tomorrow.
import ./hours { Dial, Time }
import ./manor { Item, Place, Room, Spot, Stain }

// What can be written on the mirror. It has no small letters or punctuation, apart from the colon
// in a time, so two messages that read alike are equal, and none can pass for a part of the report.
pub type Message = Text
  where it.bytes.all(byte => byte >= 128 or byte is 'A'..='Z' | '0'..='9' | ' ' | ':')

// All that can be learned by examining one spot. It never says how the spot came to be that way.
pub type Trace =
  | plain
  | holding(Item)
  | footprints(Stain)
  | spill(Stain)
  | moustache(Stain)
  | writing(Message, Stain)
  | stopped(Dial)
  | ruined
  | nibbled

// How many floors a pair of freshly dirtied shoes will mark.
pub const fresh_floors = 2

// `since` tells one dirtying of the shoes from the next, even if they bring the same stain.
pub data Soles { stain: Stain, since: Time, floors_left: Int = fresh_floors }

pub data House {
  now: Time = hours.morning,
  here: Room = :hall,
  places: List<Place> = Item.all.map(item => item.home),
  marks: List<Trace> = List.filled(Spot.all.size, Trace.plain),
  soles: Soles? = none,
  is_safe_unlocked: Bool = false,
} where places.size == Item.all.size and marks.size == Spot.all.size

pub fn House.place_of(self, item: Item) -> Place { @places[Int(item)] }

pub fn House.move(edit self, item: Item, place: Place) { @places[Int(item)] = place }

pub fn House.items_at(self, place: Place) -> List<Item> {
  Item.all.filter(item => @place_of(item) == place)
}

// An item can be used if it's carried, or lying in the same room.
pub fn House.is_at_hand(self, item: Item) -> Bool {
  place = @place_of(item)
  place == :carried or place == :loose(@here)
}

pub fn House.trace(self, spot: Spot) -> Trace {
  claim every item: Item {
    if @place_of(item) == :inside(spot) { result is :holding(_) }
  }

  claim result == @marks[Int(spot)]
    or (result is :holding(item) and @place_of(item) == :inside(spot))

  if @items_at(:inside(spot)).first() is some(item) { :holding(item) } else { @marks[Int(spot)] }
}

pub fn House.mark(edit self, spot: Spot, take trace: Trace) { @marks[Int(spot)] = trace }

pub fn House.dirty_shoes(edit self, stain: Stain) { @soles = Soles { stain, since: @now } }

// Returns true if the spot isn't as it is first thing in the morning.
pub fn House.is_disturbed(self, spot: Spot) -> Bool { @trace(spot) != House {}.trace(spot) }
