// A plain model of the rules in NOTES.md. A case is made and solved by the same code, so a slip in
// that code would agree with itself. This model uses the game's types, but none of its functions,
// constants or table columns, and has to stay that way.
import ./actions { Action }
import ./house { Trace }
import ./manor { Item, Place, Room, Spot, Stain }

table room_of(spot: Spot) -> Room {
  :hall_floor or :clock or :doormat               => :hall
  :study_floor or :safe or :portrait or :window   => :study
  :parlour_floor or :vase or :piano or :fireplace => :parlour
  :kitchen_floor or :cake or :teapot              => :kitchen
  :bathroom_floor or :mirror or :bath             => :bathroom
  :garden_path or :begonias or :pond or :statue   => :garden
}

table home_of(item: Item) -> Place {
  :key or :hat                      => :loose(:hall)
  :ruby                             => :inside(:safe)
  :ink                              => :loose(:study)
  :poker or :coal                   => :loose(:parlour)
  :flour or :jam or :kipper or :cat => :loose(:kitchen)
  :mop or :jug or :duck             => :loose(:bathroom)
  :flowerpot or :gnome              => :loose(:garden)
}

table stain_of(item: Item) -> Stain? {
  :jug       => :water
  :flowerpot => :mud
  :flour     => :flour
  :ink       => :ink
  :jam       => :jam
  :coal      => :soot
  else       => none
}

table underfoot(spot: Spot) -> Stain? {
  :pond or :bath => :water
  :fireplace     => :soot
  :begonias      => :mud
  :cake          => :jam
  else           => none
}

const doors: List<(Room, Room)> = [
  (:hall, :study),
  (:hall, :parlour),
  (:hall, :kitchen),
  (:hall, :bathroom),
  (:parlour, :garden),
  (:kitchen, :garden),
]

// The rooms that are passed through on the way to one that isn't next door.
table rooms_between(start: Room, goal: Room) -> List<Room> {
  :hall               | :garden             => [:kitchen]
  :garden             | :hall               => [:kitchen]
  :study or :bathroom | :garden             => [:hall, :kitchen]
  :garden             | :study or :bathroom => [:kitchen, :hall]
  _                   | _                   => [:hall]
}

const floors: List<Spot> = [
  :hall_floor,
  :study_floor,
  :parlour_floor,
  :kitchen_floor,
  :bathroom_floor,
  :garden_path,
]

const nooks: List<Spot> = [:doormat, :safe, :piano, :fireplace, :teapot, :bath, :pond, :statue]
const glass: List<Spot> = [:window, :vase, :mirror]
const squashable: List<Spot> = [:cake, :begonias]
const soft_items: List<Item> = [:key, :hat, :flour, :kipper, :cat, :duck]

// All that a photograph shows.
pub data View { room: Room, carried: List<Item>, shoes: Stain?, details: List<Trace> }

// What the camera saw, and the events that the report has to tell if that's as it should be.
pub data Shot { view: View, account: List<Int> }

pub data Model {
  now: Int = 9 * 60,
  here: Room = :hall,
  moved: Map<Item, Place> = Map(),
  marks: Map<Spot, Trace> = Map(),
  shoes: List<Stain> = [],  // There's one for each floor that they've yet to mark.
  is_safe_open: Bool = false,
  events: Int = 0,  // Events are numbered from 1.
  dirtied_by: Int = 0,
  accounts: Map<Spot, List<Int>> = Map(),  // The events that the report has to tell, for each spot.
  shutters: List<Int> = [],                // The times at which the camera goes off.
  shots: Map<Int, Shot> = Map(),           // These are by their times.
}

pub fn Model.place(self, item: Item) -> Place { @moved.get(item) else home_of(item) }

pub fn Model.seen(self, spot: Spot) -> Trace {
  if not nooks.has(spot) { return @marks.get(spot) else :plain }
  item = Item.all.first_where(item => @place(item) == :inside(spot)) else return :plain
  :holding(item)
}

pub fn Model.view(self) -> View {
  View {
    room: @here,
    carried: Item.all.filter(item => @place(item) == :carried),
    shoes: @shoes.first(),
    details: Spot.all.filter(spot => @sees(spot)).map(spot => @seen(spot)),
  }
}

fn Model.floor(self) -> Spot {
  floors.first_where(floor => room_of(floor) == @here) else panic("every room has a floor")
}

fn Model.sees(self, spot: Spot) -> Bool { room_of(spot) == @here }

fn Model.is_next_to(self, room: Room) -> Bool {
  doors.has((@here, room)) or doors.has((room, @here))
}

fn Model.has(self, item: Item) -> Bool { @place(item) == :carried or @place(item) == :loose(@here) }

fn Model.can_reach_into(self, nook: Spot) -> Bool {
  @sees(nook) and (nook != :safe or @is_safe_open)
}

fn Model.is_dirty(self, spot: Spot) -> Bool {
  @seen(spot) is :footprints(_) | :spill(_) | :moustache(_) | :writing(_, _)
}

fn is_pigment(item: Item) -> Bool { stain_of(item) is not none and item != :jug }

pub fn Model.allows(self, action: Action) -> Bool {
  if @now == 18 * 60 { return false }
  match action {
    :go(room) if @is_next_to(room) => true
    :go(room) => room != @here and @now + 5 * (rooms_between(@here, room).size + 1) <= 18 * 60
    :pick_up(item) =>
      @place(item) == :loose(@here) or (@place(item) is :inside(nook) and @can_reach_into(nook))
    :drop(item) => @place(item) == :carried
    :put(item, spot) if spot == @floor() => @place(item) == :carried
    :put(item, :portrait) => @allows(:daub(item, :portrait))
    :put(item, spot) if squashable.has(spot) => @has(item) and @sees(spot)
    :put(item, spot) =>
      @has(item) and nooks.has(spot) and @can_reach_into(spot) and @seen(spot) == :plain
    :unlock_safe(none) => @allows(:unlock_safe(:key)) or @allows(:unlock_safe(:poker))
    :unlock_safe(some(tool)) =>
      @sees(:safe) and not @is_safe_open and tool is :key | :poker and @has(tool)
    :step_in(:doormat) => @sees(:doormat) and @allows(:wipe_feet)
    :step_in(spot) => @sees(spot) and (underfoot(spot) is not none or @seen(spot) is :spill(_))
    :dance | :sing => true
    :wipe_feet => not @shoes.is_empty()
    :run_bath => @sees(:bath)
    :daub(item, spot) => @has(item) and @sees(spot) and stain_of(item) is not none
    :write(_, item) =>
      @has(item) and is_pigment(item) and @sees(:mirror) and @seen(:mirror) != :ruined
    :clean(spot) => @has(:mop) and @sees(spot) and @is_dirty(spot)
    :hit(spot, none) => @sees(spot)
    :hit(spot, some(item)) | :throw(item, spot) => @sees(spot) and @has(item) and item != :cat
    :play_piano => @sees(:piano)
    :eat_cake => @sees(:cake) and @seen(:cake) == :plain
    :feed_cat => @has(:cat) and @allows(:eat_cake)
    :stop_clock => @sees(:clock) and @seen(:clock) == :plain
    :set_clock(_) => @sees(:clock) and @has(:key)
    :wind_clock => @sees(:clock) and @has(:key) and @seen(:clock) != :plain
    :wait_until(time) => time > @now
  }
}

// Takes an action that's allowed, and lets the time pass.
pub fn Model.act(edit self, action: Action) {
  if action is :go(goal) and not @is_next_to(goal) {
    for room in rooms_between(@here, goal) { @step(:go(room)) }
  }

  @step(action)
}

fn Model.step(edit self, action: Action) {
  before = copy self
  @events += 1
  @apply(action)
  @account_for_changes(before)
  end = if action is :wait_until(time) { time } else { min(@now + 5, 18 * 60) }
  (action_event, passed) = (@events, @shutters.filter(time => @now < time <= end))
  for time in passed.filter(time => time < 12 * 60) { @shoot(time, action_event) }
  if @now < 12 * 60 and end >= 12 * 60 {
    quiet = copy self
    @noon()
    if self != quiet { @events += 1 }
    @account_for_changes(quiet)
  }

  for time in passed.filter(time => time >= 12 * 60) { @shoot(time, action_event) }
  @now = end
}

fn Model.shoot(edit self, time: Int, last_action: Int) {
  account = List
    .filled_by(@events + 1, event => event)
    .filter(
      event => event == last_action
        or @accounts.any((spot, events) => @sees(spot) and events.has(event))
    )
  @shots[time] = Shot { view: @view(), account }
}

fn Model.account_for_changes(edit self, before: Model) {
  for spot in Spot.all {
    if @seen(spot) == before.seen(spot) { continue }
    is_trodden = @seen(spot) is :footprints(_) and @dirtied_by != @events
    @accounts[spot] = if is_trodden { [@dirtied_by, @events] } else { [@events] }
  }
}

pub fn Model.finish(edit self) {
  if @now < 18 * 60 { @act(:wait_until(18 * 60)) }
}

fn Model.noon(edit self) {
  match @place(:cat) {
    :loose(:hall) => if @seen(:clock) == :plain { @marks[:clock] = :stopped(0) }
    :loose(:kitchen) => if @seen(:cake) == :plain { @marks[:cake] = :nibbled }
    :loose(:study) => @marks[:window] = :ruined
    :loose(:parlour) => @marks[:vase] = :ruined
    :loose(:bathroom) => @marks[:mirror] = :ruined
    :loose(:garden) => @marks[:begonias] = :ruined
    :carried | :inside(_) => {}
  }
}

fn Model.apply(edit self, action: Action) {
  match action {
    :go(room) => {
      @here = room
      if @seen(@floor()) is :spill(stain) { @dirty_shoes(stain) } else { @tread() }
    }
    :dance => if @seen(@floor()) is :spill(stain) {
      @dirty_shoes(stain)
      @marks[@floor()] = :footprints(stain)
    } else {
      @tread()
    }
    :wipe_feet | :step_in(:doormat) => @shoes.clear()
    :step_in(spot) => {
      if @seen(spot) is :spill(stain) { @dirty_shoes(stain) }
      if underfoot(spot) is some(stain) { @dirty_shoes(stain) }
      if squashable.has(spot) { @marks[spot] = :ruined }
    }
    :pick_up(item) => @moved[item] = :carried
    :drop(item) => @moved[item] = :loose(@here)
    :put(item, :portrait) => @apply(:daub(item, :portrait))
    :put(item, spot) => {
      @moved[item] = if nooks.has(spot) { :inside(spot) } else { :loose(@here) }
      if squashable.has(spot) { @marks[spot] = :ruined }
    }
    :unlock_safe(_) => @is_safe_open = true
    :run_bath => @spill(:jug)
    :daub(:jug, spot) if @is_dirty(spot) and spot != @floor() => @marks[spot] = :plain
    :daub(item, :portrait) if is_pigment(item) => @marks[:portrait] = :moustache(stain(item))
    :daub(item, _) => @spill(item)
    :write(message, item) => @marks[:mirror] = :writing(message, stain(item))
    :clean(spot) => @marks[spot] = :plain
    :hit(spot, weapon) => @blow(spot, is_hard: not soft_items.any(item => item == weapon))
    :throw(item, spot) => @throw(item, spot)
    :sing => for spot in glass {
      if @sees(spot) { @marks[spot] = :ruined }
    }
    :play_piano => if @seen(:piano) != :plain { @marks[:vase] = :ruined }
    :eat_cake | :feed_cat => @marks[:cake] = :nibbled
    :stop_clock => @marks[:clock] = :stopped(@now % 720)
    :set_clock(dial) => @marks[:clock] = :stopped(dial)
    :wind_clock => @marks[:clock] = :plain
    :wait_until(_) => {}
  }
}

fn stain(item: Item) -> Stain { stain_of(item) else panic("that action wasn't allowed") }

fn Model.dirty_shoes(edit self, stain: Stain) {
  @shoes = [stain, stain]
  @dirtied_by = @events
}

fn Model.tread(edit self) {
  if @shoes.pop() is some(stain) { @marks[@floor()] = :footprints(stain) }
}

fn Model.spill(edit self, item: Item) {
  @marks[@floor()] = :spill(stain(item))
  @dirty_shoes(stain(item))
}

fn Model.blow(edit self, spot: Spot, is_hard: Bool) {
  if squashable.has(spot) or (is_hard and glass.has(spot)) { @marks[spot] = :ruined }
  if is_hard and spot == :clock and @seen(:clock) == :plain { @apply(:stop_clock) }
}

fn Model.throw(edit self, item: Item, spot: Spot) {
  @moved[item] = :loose(@here)
  if item == :kipper and @has(:cat) {
    @moved[:cat] = :loose(@here)
    @blow(spot, is_hard: true)
  } else if nooks.has(spot) and spot != :safe and @seen(spot) == :plain {
    @moved[item] = :inside(spot)
  } else if (spot == @floor() and stain_of(item) is not none)
      or (spot == :portrait and is_pigment(item)) {
    @apply(:daub(item, spot))
  } else {
    @apply(:hit(spot, item))
  }
}

// Expects the game's house to be just like the model's, in all that a player could tell.
pub fn Model.expect_like(self, real: house.House) {
  expect (real.now, real.here, real.is_safe_unlocked) == (@now, @here, @is_safe_open)
  for spot in Spot.all { expect (spot, real.trace(spot)) == (spot, @seen(spot)) }
  for item in Item.all { expect (item, real.place_of(item)) == (item, @place(item)) }
  expect real.soles?.stain == @shoes.first() and (real.soles?.floors_left else 0) == @shoes.size
}
