// What the tests of several modules share: days, notebooks and photographs to try things on.
import random { Rng }
import ./actions { Action }
import ./day { Day }
import ./house { House, Message }
import ./manor { Item, Room, Spot }
import ./notebook { Notebook }
import ./photos { Photo }
import ./vocabulary { Verb }

// Plays a day as far as these actions go, and fails if any of them is refused.
pub fn day_after(script: [Action]) -> Day {
  var lived = Day.new()
  for action in script { lived.act(action) }
  lived
}

// Plays these actions, and then lets the day run out.
pub fn replay(script: [Action]) -> Day {
  var lived = day_after(script)
  lived.finish()
  lived
}

pub fn photo_after(number: photos.Number, script: [Action]) -> Photo {
  Photo { number, scene: day_after(script).house() }
}

pub fn notes_on(foreseen: House, examined: [Spot]) -> Notebook {
  var notes = Notebook.new(foreseen)
  for spot in examined { _ = notes.examine(spot) }
  notes
}

// Returns the first of a verb's phrases. They're all read as that verb, as vocabulary.stet tests,
// so a test that tries every verb on many lines can make do with one.
pub fn word_for(verb: Verb) -> Str { verb.phrases.cut('|').0 }

pub fn pick<T: Copy>(edit rng: Rng, choices: [T]) -> T {
  rng.choice(choices) else panic("there's always something to pick")
}

// Usually picks one of the likely choices, but any choice can come up.
fn lean<T: Copy>(edit rng: Rng, likely: [T], all: [T]) -> T {
  if likely.is_empty() or rng.below(8) == 0 { pick(edit rng, all) } else { pick(edit rng, likely) }
}

const messages: List<Message> = ["BOO", "BUY MILK"]

// Returns an action of any kind, which is likely to be aimed at what's within reach. A generated
// action is mostly refused, since it seldom names what's in the room.
pub fn whim(edit rng: Rng, house: House) -> Action {
  spot = lean(edit rng, house.here.spots(), Spot.all)
  item = lean(edit rng, Item.all.filter(item => house.is_at_hand(item)), Item.all)
  tool: Item? = if rng.below(2) == 0 { none } else { item }
  match rng.below(36) {
    0 | 1 | 2 => :pick_up(item)
    3 => :pick_up(lean(edit rng, house.items_at(:inside(spot)), Item.all))
    4 => :drop(item)
    5 | 6 => :put(item, spot)
    7 => :unlock_safe(tool)
    8 | 9 => :step_in(spot)
    10 => :dance
    11 => :wipe_feet
    12 => :run_bath
    13 | 14 => :daub(item, spot)
    15 => :write(pick(edit rng, messages), item)
    16 => :clean(spot)
    17 => :hit(spot, tool)
    18 | 19 => :throw(item, spot)
    20 => pick(edit rng, [Action.sing, :play_piano])
    21 => pick(edit rng, [Action.eat_cake, :feed_cat])
    22 => :stop_clock
    23 => :set_clock(rng.below(12 * 60))
    24 => :wind_clock
    25 => :wait_until((house.now + rng.between(-2, 12)).clamp(9 * 60, 18 * 60))
    26 | 27 => :go(pick(edit rng, Room.all))
    else => :go(lean(edit rng, Room.all.filter(room => house.here.adjoins(room)), Room.all))
  }
}

// Goes on with a day for so many tries, some of which will be refused.
pub fn potter(edit rng: Rng, edit lived: Day, tries: Int) {
  for _ in 0..tries {
    lived.act(whim(edit rng, lived.house())) catch _ { continue }
  }
}
