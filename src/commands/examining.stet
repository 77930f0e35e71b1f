// Reads a line that examines something. A clue can't be unseen, nor a photograph sealed again, so a
// line that may be about another thing or another room is refused.
part of commands

// `said` is all of the line's words, and `rest` is those after its verb.
fn look_or_open(verb: Verb, line: Str, said: [Text], rest: [Text], house: House) -> Command {
  // A verb's second word counts here, so that "look all photo 1" is refused.
  if rest.any(word => vocabulary.is_photo(word)) {
    return :examine_photo(photo_number(line, said[1..]))
  }

  if say_bath_room(rest) { fail unclear_examine() }
  found = mentions(rest, house.here)
  if verb == :look and found.has_no_noun() { return :look }

  // To open any hiding place but the safe is just to look inside it.
  has_no_lock = found.spot is some(spot) and spot.kind == :nook and spot != :safe
  if verb == :open and not has_no_lock { return :act(action(verb, said[0], found, house)) }
  examine(found, house)
}

fn examine(found: Mentions, house: House) -> Command {
  claim if succeeds and result is :examine(_) | :examine_all {
    (every room in found.rooms { room == house.here })
      and found.items.is_empty()
      and not found.has_shoes
      and if result is :examine(spot) {
        found.spot == spot and (spot.kind != :floor or found.ways.is_empty())
      } else {
        found.has_everything and found.spot is none and found.ways.is_empty()
      }
  }

  claim if succeeds { result is not :sleep | :finish | :quit }
  claim if succeeds { result is not :examine_photo(_) }

  if found.spot is some(spot) {
    has_item = not found.items.is_empty() or found.has_container
    if has_item or found.has_shoes or found.may_mean_floor_too(spot, house.here) {
      fail one_at_a_time()
    }

    found.need_rooms(house)
    if spot.kind == :floor { found.need_no_way() }
    return :examine(spot)
  }

  if found.item() is some(item) { return :examine_item(item) }
  if found.has_shoes { return :inventory }
  if found.has_everything and not found.has_trifle {
    found.need_rooms(house)
    found.need_no_way()
    if found.has_adjective { fail unclear_examine() }
    return :examine_all
  }

  if found.rooms.last() == house.here { return :look }
  fail unclear_examine()
}

// "The floor upstairs" isn't this one, though "up the chimney" can only mean the fireplace.
fn Mentions.need_no_way(self) {
  if not @ways.is_empty() {
    fail refusal("For this room, just EXAMINE FLOOR or EXAMINE ALL. For another, GO there first.")
  }
}

fn unclear_examine() -> Refusal { refusal("Examine what? LOOK lists what's here.") }

// "Room" is a filler, so these two words would be taken for the bath.
fn say_bath_room(said: [Text]) -> Bool {
  for at in 1..said.size {
    if said[at - 1] == "bath" and said[at] == "room" { return true }
  }

  false
}

// A photograph can't be sealed again, so the words have to name just one, and nothing else.
fn photo_number(line: Str, said: [Text]) -> photos.Number {
  claim if succeeds { name_just_photo(said, result) }

  [noun, digit] = said.filter(word => not vocabulary.is_photo_filler(word)) else fail which_photo()
  if not vocabulary.is_photo(noun) or vocabulary.has_unreadable_number(line) { fail which_photo() }
  match digit {
    "1" => 1
    "2" => 2
    "3" => 3
    else => fail which_photo()
  }
}

fn which_photo() -> Refusal { refusal("Which photograph: 1, 2 or 3?") }
