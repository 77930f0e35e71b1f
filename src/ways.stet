// The ways to bring a clue about, and how a hint words them.
import ./cat
import ./day
import ./hours { Dial }
import ./house { House, fresh_floors }
import ./manor { Item, Room, Spot, Stain }
import ./notebook { Notebook }
import ./prose

pub fn advice(notes: Notebook, house: House, spot: Spot) -> Text {
  choices = ways_to_cause(notes, house, spot).map(way => way_wording(house, way)).join(" Or ")
  "Still to come true: {prose.detail(notes.foreseen, spot)}\n{choices}"
}

// No way takes more than this: three rooms to an item, taking it, three back, spilling, dancing and
// wiping.
const most_actions = 10

// Six o'clock may come while the advice on a clue is being followed.
pub fn time_warning(house: House) -> Text? {
  if house.now <= hours.evening - most_actions * day.minutes_per_action { return none }
  "It's getting late. If there isn't time before six, UNDO your way back."
}

// A way to make a clue come true, or else the first step towards it.
type Way =
  | undo
  | open_safe
  | take_out(Item)
  | mop_first
  | kick
  | throw_something
  | leave_to_cat
  | eat
  | put(Item)
  | throw_in(Item)
  | dance
  | spill_and_dance(Stain)
  | walk_from(Spot)
  | spill(Stain)
  | draw(Stain)
  | write(Stain)
  | mop
  | stop_on_arrival
  | wait_and_stop
  | set_clock
  | wind_clock

// Returns only the ways that will work from how things stand.
fn ways_to_cause(notes: Notebook, house: House, spot: Spot) -> List<Way> {
  wanted = notes.foreseen.trace(spot)
  var found: List<Way> = match (wanted, house.trace(spot)) {
    (:ruined, _) => [:kick, :throw_something]
    (_, :ruined | :nibbled) => [:undo]
    (_, :holding(item)) => if is_locked_away(house, item) {
      [:open_safe]
    } else {
      [:take_out(item)]
    }
    (:holding(item), _) if is_locked_away(house, item) => [:open_safe]
    // The cat won't be thrown, and he may get between a kipper and its target.
    (:holding(item), _) if item is :cat | :kipper or spot == :safe => [:put(item)]
    (:holding(item), _) => [:put(item), :throw_in(item)]
    (:footprints(stain), :spill(spilt)) => if stain == spilt { [:dance] } else { [:mop_first] }
    (:footprints(stain), _) => ways_to_tread(notes, house, spot.room, stain)
    (:spill(stain), _) => [:spill(stain)]
    (:moustache(stain), _) => [:draw(stain)]
    (:writing(_, stain), _) => [:write(stain)]
    (:stopped(dial), _) => ways_to_stop(house, dial)
    (:nibbled, _) => [:eat]
    (:plain, :stopped(_)) => [:wind_clock]
    (:plain, _) => [:mop]
  }

  if cat.after_mischief(house).trace(spot) == wanted { found.push(:leave_to_cat) }
  found
}

fn is_locked_away(house: House, item: Item) -> Bool {
  house.place_of(item) == :inside(:safe) and not house.is_safe_unlocked
}

table sources(stain: Stain) -> List<Spot> {
  :water                 => [:pond, :bath]
  :mud                   => [:begonias]
  :soot                  => [:fireplace]
  :flour or :ink or :jam => []
}

fn ways_to_tread(notes: Notebook, house: House, goal: Room, stain: Stain) -> List<Way> {
  var found: List<Way> = [:spill_and_dance(stain)]
  for source in sources(stain) {
    route = source.room.route_to(goal)
    lasts =
      route.size <= fresh_floors and not route.any(room => house.trace(room.floor) is :spill(_))
    spoils_clue =
      source == :begonias and notes.clues.has(source) and notes.foreseen.trace(source) != :ruined
    if lasts and not spoils_clue { found.push(:walk_from(source)) }
  }

  found
}

fn ways_to_stop(house: House, dial: Dial) -> List<Way> {
  time = hours.time_shown(dial) else return [:set_clock]
  arrival = day.arrival_in(house, :hall)
  then = if time < hours.noon { house } else { cat.after_mischief(house) }
  if arrival > time or time == hours.evening or then.trace(:clock) != :plain { return [:set_clock] }
  [if arrival == time { :stop_on_arrival } else { :wait_and_stop }, :set_clock]
}

fn way_wording(house: House, way: Way) -> Text {
  match way {
    :undo => "There's no mending that, unless you UNDO your way back."
    :open_safe => "First OPEN the safe, with the key or the poker."
    :take_out(item) => "First TAKE the {item.name}, which is there now."
    :mop_first => "First MOP up what's spilt there. {whereabouts(house, :mop)}"
    :kick => "KICK it."
    :throw_something => "THROW something hard at it."
    :leave_to_cat => "leave it to the cat, who's loose there."
    :eat => "EAT some."
    :put(item) => "PUT it there. {whereabouts(house, item)}"
    :throw_in(_) => "THROW it there."
    :dance => "DANCE in what's spilt there, and WIPE your FEET."
    :spill_and_dance(stain) =>
      "SPILL some there, DANCE in it, and WIPE your FEET. {supply(house, stain)}"
    :walk_from(source) => "STEP IN the {source.noun}, and then walk straight in or DANCE there."
    :spill(stain) =>
      "SPILL it there, and then WIPE your FEET if you don't want a trail. {supply(house, stain)}"
    :draw(stain) => "DRAW on it, or THROW and hope. {supply(house, stain)}"
    :write(stain) => "WRITE those very words on it. {supply(house, stain)}"
    :mop => "MOP it. {whereabouts(house, :mop)}"
    :stop_on_arrival => "STOP it as soon as you can get to it."
    :wait_and_stop => "WAIT UNTIL then in the hall, and STOP it."
    :set_clock => "SET it with the key, which is cheating."
    :wind_clock => "WIND it, with the key."
  }
}

fn whereabouts(house: House, item: Item) -> Text { prose.whereabouts(item, house.place_of(item)) }

fn supply(house: House, stain: Stain) -> Text {
  item = Item.all.first_where(item => item.stain == stain) else panic("each stain has its item")
  whereabouts(house, item)
}

test "every stain comes from some item" { expect supply(House {}, each(Stain.all)).size > 0 }
