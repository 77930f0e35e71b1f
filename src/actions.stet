// What the detective can do tomorrow, and what comes of it. Each action returns its story, which is
// told as it happens, and again in the closing report.
part messes, damage

import ./hours { Dial, Time }
import ./house { House, Message, Soles }
import ./laws
import ./manor { Item, Room, Spot, Stain }
import ./prose

pub type Action =
  | go(Room)
  | pick_up(Item)
  | drop(Item)
  | put(Item, Spot)
  | unlock_safe(Item?)
  | step_in(Spot)
  | dance
  | wipe_feet
  | run_bath
  | daub(Item, Spot)
  | write(Message, Item)
  | clean(Spot)
  | hit(Spot, Item?)
  | throw(Item, Spot)
  | sing
  | play_piano
  | eat_cake
  | feed_cat
  | stop_clock
  | set_clock(Dial)
  | wind_clock
  | wait_until(Time)

pub data Refusal { reason: Text }

pub fn refusal(reason: Str) -> Refusal { Refusal { reason } }

pub fn perform(edit house: House, action: Action) -> Text {
  claim if succeeds and laws.is_sound(old house) {
    laws.is_sound(house) and laws.mends_nothing(old house, house)
  }

  // Nothing is done from another room.
  claim if succeeds and laws.is_sound(old house) { laws.changes_only(house.here, old house, house) }
  claim if succeeds and ((old house).soles?.since else 0) < (old house).now {
    house.now == (old house).now and laws.treads_truly(old house, house.now, house)
  }

  match action {
    :go(room) => go(edit house, room)
    :pick_up(item) => pick_up(edit house, item)
    :drop(item) => drop(edit house, item)
    :put(item, spot) => put(edit house, item, spot)
    :unlock_safe(tool) => unlock_safe(edit house, tool)
    :step_in(spot) => step_in(edit house, spot)
    :dance => dance(edit house)
    :wipe_feet => wipe_feet(edit house)
    :run_bath => run_bath(edit house)
    :daub(item, spot) => daub(edit house, item, spot)
    :write(message, item) => write(edit house, message, item)
    :clean(spot) => clean(edit house, spot)
    :hit(spot, weapon) => hit(edit house, spot, weapon)
    :throw(item, spot) => throw(edit house, item, spot)
    :sing => sing(edit house)
    :play_piano => play_piano(edit house)
    :eat_cake => eat_cake(edit house)
    :feed_cat => feed_cat(edit house)
    :stop_clock => stop_clock(edit house)
    :set_clock(dial) => set_clock(edit house, dial)
    :wind_clock => wind_clock(edit house)
    :wait_until(time) => wait_until(house, time)
  }
}

pub fn need_room(house: House, room: Room) {
  if room != house.here {
    fail refusal("You'd have to be in the {room.name} for that.")
  }
}

fn need_spot(house: House, spot: Spot) { need_room(house, spot.room) }

fn need_item(house: House, item: Item) {
  if not house.is_at_hand(item) { fail missing(house, item) }
}

fn missing(house: House, item: Item) -> Refusal {
  refusal(prose.whereabouts(item, house.place_of(item)))
}

fn need_access(house: House, nook: Spot) {
  if nook == :safe and not house.is_safe_unlocked {
    fail refusal(
      "The safe is locked. You could OPEN it with the key, or less nicely with the poker."
    )
  }
}

// The day moves the time on, as it does after any other action.
fn wait_until(house: House, time: Time) -> Text {
  if time <= house.now { fail refusal("It's {hours.text(house.now)} already.") }
  "You stand about, looking shrewd, until {hours.text(time)}."
}

// This is one step. The day breaks a longer walk into these.
fn go(edit house: House, room: Room) -> Text {
  if room == house.here { fail refusal("You're in the {room.name} already.") }
  if not house.here.adjoins(room) { fail refusal("The {room.name} isn't next door.") }
  house.here = room
  if house.trace(room.floor) is :spill(stain) {
    house.dirty_shoes(stain)
    return "You walk into the {room.name}, and straight through the spilt {stain.name}."
  }

  "You walk into the {room.name}{tread(edit house)}"
}

fn pick_up(edit house: House, item: Item) -> Text {
  story = match house.place_of(item) {
    :loose(room) if room == house.here => "You pick up the {item.name}."
    :inside(nook) if nook.room == house.here => {
      need_access(house, nook)
      "You help yourself to the {item.name} {nook.preposition} the {nook.noun}."
    }
    else => fail missing(house, item)
  }

  house.move(item, :carried)
  story
}

fn drop(edit house: House, item: Item) -> Text {
  if house.place_of(item) != :carried { fail refusal("You aren't carrying the {item.name}.") }
  house.move(item, :loose(house.here))
  "You put down the {item.name}."
}

fn put(edit house: House, item: Item, spot: Spot) -> Text {
  need_spot(house, spot)
  if spot.kind == :floor { return drop(edit house, item) }
  need_item(house, item)
  if spot == :portrait and item.stain is not none { return daub(edit house, item, spot) }
  if spot.kind == :soft {
    house.move(item, :loose(house.here))
    return "You set the {item.name} down on the {spot.noun}. {strike(edit house, spot)}"
  }

  if spot.kind != :nook { fail refusal("The {spot.noun} is no place to keep things.") }
  need_access(house, spot)
  if house.trace(spot) is :holding(other) {
    fail refusal(
      "The {other.name} is {spot.preposition} the {spot.noun}, and there's only room for one."
    )
  }

  house.move(item, :inside(spot))
  story = "You put the {item.name} {spot.preposition} the {spot.noun}"
  if item == :cat { "{story}. He thinks it over, and falls asleep." } else { story + manner(spot) }
}

table manner(nook: Spot) -> Str {
  :doormat   => ", where nobody would ever think to look."
  :safe      => ", as one does with valuables."
  :piano     => ", at the cost of most of B flat."
  :fireplace => ", and wedge it well up the flue."
  :teapot    => ", and leave it to steep."
  :bath      => ", and look tactfully away."
  :pond      => ". The goldfish ask no questions."
  :statue    => ". It rather suits him."
  else       => "."
}

fn unlock_safe(edit house: House, chosen: Item?) -> Text {
  need_spot(house, :safe)
  if house.is_safe_unlocked { fail refusal("The safe is unlocked already.") }
  tool = chosen else [Item.key, :poker].first_where(item => house.is_at_hand(item))
  if tool is some(item) { need_item(house, item) }
  story = match tool {
    some(:key) => "You unlock the safe with the key."
    some(:poker) => "You reason with the safe, using the poker, until the lock gives way."
    else => fail refusal("You'd need the key, or else the poker.")
  }

  house.is_safe_unlocked = true
  story
}
