// What never changes about the manor: its rooms, their fittings, and the things that lie about.

pub table Room | floor: Spot {
  hall         | :hall_floor
  study        | :study_floor
  parlour      | :parlour_floor
  kitchen      | :kitchen_floor
  bathroom     | :bathroom_floor
  garden       | :garden_path
}

pub table Direction | opposite: Direction {
  north             | :south
  south             | :north
  east              | :west
  west              | :east
  up                | :down
  down              | :up
}

// The ground floor has a loop, so that there's a way round a floor that has to stay clean.
pub table Room.beyond(self, direction: Direction) -> Room? {
  :hall     | :west  => :study
  :hall     | :east  => :parlour
  :hall     | :south => :kitchen
  :hall     | :up    => :bathroom
  :study    | :east  => :hall
  :parlour  | :west  => :hall
  :parlour  | :south => :garden
  :kitchen  | :north => :hall
  :kitchen  | :east  => :garden
  :bathroom | :down  => :hall
  :garden   | :north => :parlour
  :garden   | :west  => :kitchen
  _         | _      => none
}

pub fn Room.adjoins(self, other: Room) -> Bool {
  Direction.all.any(direction => @beyond(direction) == other)
}

// Returns the rooms to walk through to reach the goal, ending with the goal itself.
pub fn Room.route_to(self, goal: Room) -> List<Room> {
  if self == goal { return [] }
  if @adjoins(goal) { return [goal] }

  // Every room but the garden is off the hall.
  next: Room = if self == :garden or self == :hall { :kitchen } else { :hall }
  var route: List<Room> = [next]
  route.append(next.route_to(goal))
  route
}

pub fn Room.spots(self) -> List<Spot> { Spot.all.filter(spot => spot.room == self) }

// A nook has room for one item. Glass is ruined by something hard, and what's soft by anything.
pub type Kind = floor | nook | clock | portrait | glass | soft

// A spot is a detail of the house that can bear a trace, and so can become a clue.
pub table Spot   | room: Room | kind: Kind | noun: Str = name | preposition: Str = "on" {
  hall_floor     | :hall      | :floor     | "hall floor"
  clock          | :hall      | :clock
  doormat        | :hall      | :nook      | _                | "under"
  study_floor    | :study     | :floor     | "study floor"
  safe           | :study     | :nook      | _                | "in"
  portrait       | :study     | :portrait
  window         | :study     | :glass
  parlour_floor  | :parlour   | :floor     | "parlour floor"
  vase           | :parlour   | :glass
  piano          | :parlour   | :nook      | _                | "in"
  fireplace      | :parlour   | :nook      | _                | "in"
  kitchen_floor  | :kitchen   | :floor     | "kitchen floor"
  cake           | :kitchen   | :soft
  teapot         | :kitchen   | :nook      | _                | "in"
  bathroom_floor | :bathroom  | :floor     | "bathroom floor"
  mirror         | :bathroom  | :glass
  bath           | :bathroom  | :nook      | _                | "in"
  garden_path    | :garden    | :floor     | "garden path"
  begonias       | :garden    | :soft
  pond           | :garden    | :nook      | _                | "in"
  statue         | :garden    | :nook
}

pub type Place = carried | loose(Room) | inside(Spot)

pub table Stain | adjective: Str {
  water         | "wet"
  mud           | "muddy"
  flour         | "floury"
  ink           | "inky"
  jam           | "jammy"
  soot          | "sooty"
}

// An item with a stain never runs out of it, so no clue is lost for lack of jam.
pub table Item | home: Place       | is_hard: Bool | stain: Stain? = none {
  key          | :loose(:hall)     | false
  hat          | :loose(:hall)     | false
  ruby         | :inside(:safe)    | true
  ink          | :loose(:study)    | true          | :ink
  poker        | :loose(:parlour)  | true
  coal         | :loose(:parlour)  | true          | :soot
  flour        | :loose(:kitchen)  | false         | :flour
  jam          | :loose(:kitchen)  | true          | :jam
  kipper       | :loose(:kitchen)  | false
  cat          | :loose(:kitchen)  | false
  mop          | :loose(:bathroom) | true
  jug          | :loose(:bathroom) | true          | :water
  duck         | :loose(:bathroom) | false
  flowerpot    | :loose(:garden)   | true          | :mud
  gnome        | :loose(:garden)   | true
}
