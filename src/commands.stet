// Turns a typed line into a command, and an action back into a line that could be typed.
part commands/writing
part commands/spelling
part commands/times
part commands/deeds
part commands/examining

import unicode
import ./actions { Action, Refusal, refusal }
import ./day
import ./hours { Time }
import ./house { House }
import ./manor { Direction, Item, Room, Spot }
import ./photos
import ./vocabulary { Bearing, Noun, Verb }

pub type Command =
  | act(Action)
  | look
  | examine(Spot)
  | examine_all
  | examine_item(Item)
  | examine_photo(photos.Number)
  | inventory
  | notes
  | map
  | help
  | hint
  | undo
  | sleep
  | finish
  | quit

// What a line mentions after its verb.
data Mentions {
  items: List<Item> = [],
  spot: Spot? = none,
  bearings: List<Bearing> = [],  // There's one for each noun, ending with the spot's.
  rooms: List<Room> = [],
  ways: List<Direction> = [],
  points_away: Bool = false,  // Some way isn't just a part of the verb, as it is in "pick up".
  has_shoes: Bool = false,
  has_everything: Bool = false,
  has_trifle: Bool = false,
}

spec fn says(said: [Text], noun: Noun) -> Bool {
  any word in said {
    not vocabulary.is_filler(word) and vocabulary.noun(word) == noun
  }
}

// The words name the spot, and no room but its own. If they only say "floor" or "all", which any
// room has, then they give no direction either.
spec fn point_to(said: [Text], spot: Spot) -> Bool {
  is_implied = says(said, :everything) or (spot.kind == :floor and says(said, :floor))
  (every room: Room {
    if says(said, :room(room)) { room == spot.room }
  })
    and (says(said, :spot(spot))
      or (is_implied and every way: Direction { not says(said, :way(way)) }))
}

// The words name no item, no shoes, and no detail but this one. A floor that's only called "floor"
// or "mess" is left to the tests.
spec fn name_nothing_but(said: [Text], spot: Spot) -> Bool {
  not says(said, :shoes)
    and (every item: Item { not says(said, :item(item)) })
    and every other: Spot {
      if says(said, :spot(other)) { other == spot }
    }
}

pub spec fn asks_to_examine(line: Str, spot: Spot) -> Bool {
  said = vocabulary.words(line)
  vocabulary.leading_verb(said) is some((verb, size))
    and verb is :examine | :look | :open
    and point_to(said[size..], spot)
    and name_nothing_but(said[size..], spot)
}

// The line has a verb for examining, and then just the word for a photograph and this number.
pub spec fn asks_for_photo(line: Str, number: photos.Number) -> Bool {
  said = vocabulary.words(line)
  vocabulary.leading_verb(said) is some((verb, _))
    and verb is :examine | :look | :open
    and name_just_photo(said[1..], number)
}

spec fn name_just_photo(said: [Text], number: photos.Number) -> Bool {
  said.filter(word => not vocabulary.is_photo_filler(word)) is [noun, digit]
    and noun is "photo" | "photograph"
    and digit == (if number == 1 { "1" } else if number == 2 { "2" } else { "3" })
}

spec fn speaks_only_of_ending(line: Str) -> Bool {
  said = vocabulary.words(line)
  vocabulary.leading_verb(said) is some((_, size))
    and every word in said[size..] { word is "please" | "the" | "day" | "to" | "bed" | "sleep" }
}

// The house says what "the floor" or "north" means, and what there is to write with.
pub fn parse(line: Str, house: House) -> Command {
  claim if succeeds {
    every spot: Spot {
      if spot.room == house.here and (result == :examine(spot) or result == :examine_all) {
        asks_to_examine(line, spot)
      }
    }
  }

  claim if succeeds and result is :examine_photo(number) { asks_for_photo(line, number) }

  // These can't be taken back, so a line about anything else is never taken for one of them.
  claim if succeeds and result is :sleep | :finish | :quit { speaks_only_of_ending(line) }

  said = vocabulary.words(line)
  first = said.first() else fail refusal("Type a command, or HELP.")
  (verb, size) = vocabulary.leading_verb(said) else {
    if vocabulary.noun(first) is not some(:way(_) | :room(_)) {
      fail refusal("I don't know how to \"{first}\". HELP lists some things to try.")
    }

    return go(mentions(said, house.here), house.here)
  }

  rest = said[size..]
  match verb {
    :examine | :look | :open if rest.any(word => vocabulary.is_photo(word)) =>
      return :examine_photo(photo_number(line, said[1..]))
    :examine | :look | :open if say_bath_room(rest) => fail unclear_examine()
    :write => return :act(write(rest, house))
    :wait if vocabulary.has_odd_number(line) => fail unclear_wait()
    :wait => return :act(wait(rest, house.now))
    :go if rest == ["to", "bed"] or rest == ["to", "sleep"] => return :sleep
    :finish if rest == ["day"] or rest == ["the", "day"] => return :finish
    :sleep | :finish | :quit if not rest.all(word => word == "please") =>
      fail refusal("That can't be taken back. If you mean it, just type {unicode.upper(first)}.")
    :flood if rest.has("jug") => fail refusal("The jug never runs dry. For a flood, RUN BATH.")
    :put if rest.any(word => is_of_clock(word)) and vocabulary.has_odd_number(line) =>
      fail refusal("Try SET CLOCK TO 3:15.")
    :put if rest.last() is some(last) and hours.parse(last) is some(time) =>
      return :act(set_clock(rest[..rest.size - 1], time, house))
    else => {}
  }

  interpret(verb, first, rest, mentions(rest, house.here), house)
}

// Nothing is made up, and no detail, item, shoes, room or direction is overlooked.
spec fn is_drawn_from(found: Mentions, said: [Text]) -> Bool {
  (if found.spot is some(spot) {
    says(said, :spot(spot)) or (spot.kind == :floor and says(said, :floor))
  })
    and (if found.has_everything { says(said, :everything) })
    and (every spot: Spot {
      if says(said, :spot(spot)) { found.spot == spot }
    })
    and (every item: Item {
      if says(said, :item(item)) { not found.items.is_empty() }
    })
    and (if says(said, :shoes) { found.has_shoes })
    and (every room: Room {
      if says(said, :room(room)) { found.rooms.has(room) or found.spot == room.floor }
    })
    and every way: Direction {
      if says(said, :way(way)) { not found.ways.is_empty() }
    }
}

fn mentions(said: [Text], here: Room) -> Mentions {
  claim if succeeds { is_drawn_from(result, said) }

  has_off = said.has("off")
  var found = Mentions {}, has_floor = false, bearing = Bearing.near
  for at, word in said {
    invariant is_drawn_from(found, said[..at])
    invariant if has_floor { says(said[..at], :floor) }

    bearing = vocabulary.bearing(word) else bearing
    if vocabulary.is_filler(word) { continue }
    noun = vocabulary.noun(word) else fail unknown(word)
    if found.spot is none and not has_floor { found.bearings.push(bearing) }
    match noun {
      :item(item) => found.items.push_unique(item)
      :spot(spot) => {
        // A mess on or off the mirror is one detail, but "the floor under the mirror" names two.
        is_beside_floor = has_floor and spot.kind != :floor and bearing != :on and not has_off
        if is_beside_floor or (found.spot is some(other) and other != spot) { fail one_at_a_time() }

        found.spot = spot
      }
      :room(room) => found.rooms.push(room)
      :way(way) => {
        found.ways.push(way)
        if word is not "up" | "down" { found.points_away = true }
      }
      :floor => {
        has_floor = true
        bearing = :near
      }
      :shoes => found.has_shoes = true
      :everything => found.has_everything = true
      :trifle => found.has_trifle = true
    }
  }

  // In "the hall floor", the room is only a part of the spot's name.
  if has_floor and found.spot is none { found.spot = (found.rooms.last() else here).floor }
  found.rooms.retain(room => found.spot != room.floor)
  found
}

fn unknown(word: Str) -> Refusal {
  if hours.parse(word) is none { return refusal("I don't know the word \"{word}\".") }
  refusal("You can WAIT UNTIL {word}, or SET CLOCK TO {word}.")
}

fn one_at_a_time() -> Refusal { refusal("One thing at a time, please.") }

fn Mentions.item(self) -> Item? {
  if @items.size > 1 { fail one_at_a_time() }
  @items.first()
}

// `word` is the verb as it was typed, for asking what was left out. `said` is the words after it.
fn interpret(verb: Verb, word: Str, said: [Text], found: Mentions, house: House) -> Command {
  claim if succeeds and result is :examine(_) | :examine_all {
    verb is :examine | :look | :open
      and (every room in found.rooms { room == house.here })
      and found.items.is_empty()
      and not found.has_shoes
      and if result is :examine(spot) {
        found.spot == spot and (spot.kind != :floor or found.ways.is_empty())
      } else {
        found.has_everything and found.spot is none and found.ways.is_empty()
      }
  }

  claim if succeeds and result is :sleep | :finish | :quit { verb is :sleep | :finish | :quit }
  claim if succeeds { result is not :examine_photo(_) }

  match verb {
    :go => go(found, house.here)
    :look => if found == (Mentions {}) { :look } else { examine(said, found, house) }
    :examine => examine(said, found, house)
    :open if found.spot is some(spot) and spot != :safe and spot.kind == :nook =>
      examine(said, found, house)
    :stroke => fail refusal("There, there. It doesn't advance the case.")
    :inventory => :inventory
    :notes => :notes
    :map => :map
    :help => :help
    :hint => :hint
    :undo => :undo
    :sleep => :sleep
    :finish => :finish
    :quit => :quit
    else => :act(action(verb, word, found, house))
  }
}

fn Mentions.need_rooms(self, house: House) {
  for room in @rooms { actions.need_room(house, room) }
}

fn Mentions.need_here(self, house: House) {
  @need_rooms(house)
  if @points_away { fail refusal("You'd have to GO there first.") }
}
