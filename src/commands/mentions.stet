// Sums up what a line mentions after its verb, in one pass over the words.
part of commands

data Mentions {
  items: List<Item> = [],
  spot: Spot? = none,
  bearings: List<Bearing> = [],  // There's one for each noun, ending with the spot's.
  rooms: List<Room> = [],
  ways: List<Direction> = [],
  points_away: Bool = false,  // Some way isn't just a part of the verb, as it is in "pick up".
  has_shoes: Bool = false,
  has_everything: Bool = false,
  has_trifle: Bool = false,  // A container counts as one.
  has_container: Bool = false,
  has_adjective: Bool = false,

  // These are for the rule in floors.stet.
  places: List<PlaceWord> = [],
  has_floor: Bool = false,
  has_off: Bool,  // It may be anywhere in the line, even among the words that aren't read yet.
  clauses_with_off: Set<Int> = Set(),
}

// Nothing is made up, and no detail, item, shoes, room or direction is overlooked.
spec fn is_drawn_from(found: Mentions, said: [Text]) -> Bool {
  (if found.spot is some(spot) {
    says(said, :spot(spot)) or (spot.kind == :floor and says(said, :floor))
  })
    and (if found.has_everything { says(said, :everything) })
    and (every spot: Spot {
      if says(said, :spot(spot)) { found.spot == spot }
    })
    and (every item: Item {
      if says(said, :item(item)) { not found.items.is_empty() }
    })
    and (if says(said, :shoes) { found.has_shoes })
    and (every room: Room {
      if says(said, :room(room)) { found.rooms.has(room) or found.spot == room.floor }
    })
    and every way: Direction {
      if says(said, :way(way)) { not found.ways.is_empty() }
    }
}

fn mentions(said: [Text], here: Room) -> Mentions {
  claim if succeeds { is_drawn_from(result, said) }

  var found = Mentions { has_off: said.has("off") }
  var bearing = Bearing.near, clause = 0, owner: Room? = none
  for at, word in said {
    invariant is_drawn_from(found, said[..at])
    invariant if found.has_floor { says(said[..at], :floor) }

    bearing = vocabulary.bearing(word) else bearing
    if vocabulary.is_filler(word) {
      if vocabulary.is_adjective(word) { found.has_adjective = true }
      if word == "off" { found.clauses_with_off.add(clause) }
      if word == "and" { clause += 1 }
      owner = none
      continue
    }

    noun = vocabulary.noun(word) else fail unknown(word)
    place = PlaceWord { noun, bearing, clause, owner, is_mess: vocabulary.is_mess(word) }
    if noun is :room(_) | :spot(_) | :floor { found.places.push(place) }
    owner = if noun is :room(room) { room } else { none }
    if found.spot is none and not found.has_floor { found.bearings.push(bearing) }
    match noun {
      :item(item) => found.items.push_unique(item)
      :spot(spot) => {
        has_other_spot = found.spot is some(other) and other != spot
        if has_other_spot or found.has_floor_beside(place) { fail one_at_a_time() }
        found.spot = spot
      }
      :room(room) => found.rooms.push(room)
      :way(way) => {
        found.ways.push(way)
        if word is not "up" | "down" { found.points_away = true }
      }
      :floor => {
        found.has_floor = true
        bearing = :near
      }
      :shoes => found.has_shoes = true
      :everything => found.has_everything = true
      :trifle => found.has_trifle = true
      :container => {
        found.has_trifle = true
        found.has_container = true
      }
    }
  }

  // In "the hall floor", the room is only a part of the spot's name.
  if found.has_floor and found.spot is none { found.spot = floor_meant(found.places, here) }
  found.rooms.retain(room => found.spot != room.floor)
  found
}

fn unknown(word: Str) -> Refusal {
  if hours.parse(word) is none { return refusal("I don't know the word \"{word}\".") }
  refusal("You can WAIT UNTIL {word}, or SET CLOCK TO {word}.")
}

fn one_at_a_time() -> Refusal { refusal("One thing at a time, please.") }

fn Mentions.has_no_noun(self) -> Bool { @bearings.is_empty() }

fn Mentions.item(self) -> Item? {
  if @items.size > 1 { fail one_at_a_time() }
  @items.first()
}

fn Mentions.need_rooms(self, house: House) {
  for room in @rooms { actions.need_room(house, room) }
}

fn Mentions.need_here(self, house: House) {
  @need_rooms(house)
  if @points_away { fail refusal("You'd have to GO there first.") }
}
