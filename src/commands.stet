// Turns a typed line into a command, and an action back into a line that could be typed.
part commands/writing
part commands/spelling
part commands/times
part commands/deeds
part commands/examining
part commands/mentions
part commands/terms

import unicode
import ./actions { Action, Refusal, refusal }
import ./day
import ./hours { Time }
import ./house { House }
import ./manor { Direction, Item, Room, Spot }
import ./photos
import ./vocabulary { Bearing, Noun, Verb }

pub type Command =
  | act(Action)
  | look
  | examine(Spot)
  | examine_all
  | examine_item(Item)
  | examine_photo(photos.Number)
  | inventory
  | notes
  | map
  | help
  | hint
  | undo
  | sleep
  | finish
  | quit

// The house says what "the floor" or "north" means, and what there is to write with.
pub fn parse(line: Str, house: House) -> Command {
  claim if succeeds {
    every spot: Spot {
      if spot.room == house.here and (result == :examine(spot) or result == :examine_all) {
        asks_to_examine(line, spot)
      }
    }
  }

  claim if succeeds and result is :examine_photo(number) { asks_for_photo(line, number) }

  // These can't be taken back, so a line about anything else is never taken for one of them.
  claim if succeeds and result is :sleep | :finish | :quit { speaks_only_of_ending(line) }

  said = vocabulary.words(line)
  first = said.first() else fail refusal("Type a command, or HELP.")
  (verb, size) = vocabulary.leading_verb(said) else {
    if vocabulary.noun(first) is not some(:way(_) | :room(_)) {
      fail refusal("I don't know how to \"{first}\". HELP lists some things to try.")
    }

    return go(mentions(said, house.here), house.here)
  }

  rest = said[size..]
  match verb {
    :examine | :look | :open if rest.any(word => vocabulary.is_photo(word)) =>
      return :examine_photo(photo_number(line, said[1..]))
    :examine | :look | :open if say_bath_room(rest) => fail unclear_examine()
    :write => return :act(write(rest, house))
    :wait => return :act(wait(line, rest, house.now))
    :go if rest == ["to", "bed"] or rest == ["to", "sleep"] => return :sleep
    :finish if rest == ["day"] or rest == ["the", "day"] => return :finish
    :sleep | :finish | :quit if not rest.all(word => word == "please") =>
      fail refusal("That can't be taken back. If you mean it, just type {unicode.upper(first)}.")
    :flood if rest.has("jug") => fail refusal("The jug never runs dry. For a flood, RUN BATH.")
    :put if set_clock(line, rest, house) is some(setting) => return :act(setting)
    else => {}
  }

  interpret(verb, first, rest, mentions(rest, house.here), house)
}

// `word` is the verb as it was typed, for asking what was left out. `said` is the words after it.
fn interpret(verb: Verb, word: Str, said: [Text], found: Mentions, house: House) -> Command {
  claim if succeeds and result is :examine(_) | :examine_all {
    verb is :examine | :look | :open
      and (every room in found.rooms { room == house.here })
      and found.items.is_empty()
      and not found.has_shoes
      and if result is :examine(spot) {
        found.spot == spot and (spot.kind != :floor or found.ways.is_empty())
      } else {
        found.has_everything and found.spot is none and found.ways.is_empty()
      }
  }

  claim if succeeds and result is :sleep | :finish | :quit { verb is :sleep | :finish | :quit }
  claim if succeeds { result is not :examine_photo(_) }

  match verb {
    :go => go(found, house.here)
    :look => if found == (Mentions {}) { :look } else { examine(said, found, house) }
    :examine => examine(said, found, house)
    :open if found.spot is some(spot) and spot != :safe and spot.kind == :nook =>
      examine(said, found, house)
    :stroke => fail refusal("There, there. It doesn't advance the case.")
    :inventory => :inventory
    :notes => :notes
    :map => :map
    :help => :help
    :hint => :hint
    :undo => :undo
    :sleep => :sleep
    :finish => :finish
    :quit => :quit
    else => :act(action(verb, word, found, house))
  }
}
