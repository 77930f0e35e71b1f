// Turns a typed line into a command, and an action back into a line that could be typed.
part commands/terms, commands/mentions, commands/floors
part commands/examining, commands/deeds, commands/writing, commands/times, commands/spelling

import unicode
import ./actions { Action, Refusal, refusal }
import ./day
import ./hours { Time }
import ./house { House }
import ./manor { Direction, Item, Room, Spot }
import ./photos
import ./vocabulary { Bearing, Noun, Verb }

pub type Command =
  | act(Action)
  | look
  | examine(Spot)
  | examine_all
  | examine_item(Item)
  | examine_photo(photos.Number)
  | inventory
  | notes
  | map
  | help
  | hint
  | undo
  | sleep
  | finish
  | quit

// This only finds the verb, and chooses who reads the rest. A verb's special cases belong to its
// reader, where the first check that fails gives the refusal, so the order of those checks matters.
// The house says what "the floor" or "north" means, and what there is to write with.
pub fn parse(line: Str, house: House) -> Command {
  claim if succeeds {
    every spot: Spot {
      if spot.room == house.here and (result == :examine(spot) or result == :examine_all) {
        asks_to_examine(line, spot)
      }
    }
  }

  claim if succeeds and result is :examine_photo(number) { asks_for_photo(line, number) }

  // These can't be taken back, so a line about anything else is never taken for one of them.
  claim if succeeds and result is :sleep | :finish | :quit { speaks_only_of_ending(line) }
  claim if succeeds and result is :sleep | :finish | :quit { has_verb_for_ending(line) }

  said = vocabulary.words(line)
  first = said.first() else fail refusal("Type a command, or HELP.")
  (verb, size) = vocabulary.leading_verb(said) else {
    if vocabulary.noun(first) is not some(:way(_) | :room(_)) {
      fail refusal("I don't know how to \"{first}\". HELP lists some things to try.")
    }

    return :act(go(said, house.here))
  }

  rest = said[size..]
  match verb {
    :examine | :look | :open => look_or_open(verb, line, said, rest, house)
    :go => if is_to_bed(rest) { :sleep } else { :act(go(rest, house.here)) }
    :write => :act(write(rest, house))
    :wait => :act(wait(line, rest, house.now))
    :put => :act(set_clock(line, rest, house) else read_action(verb, first, rest, house))
    :inventory => without_object(:inventory, rest, house)
    :notes => without_object(:notes, rest, house)
    :map => without_object(:map, rest, house)
    :help => without_object(:help, rest, house)
    :hint => without_object(:hint, rest, house)
    :undo => without_object(:undo, rest, house)
    :sleep => ending(:sleep, first, rest)
    :finish => ending(:finish, first, rest)
    :quit => ending(:quit, first, rest)
    else => :act(read_action(verb, first, rest, house))
  }
}

fn is_to_bed(said: [Text]) -> Bool { said == ["to", "bed"] or said == ["to", "sleep"] }

// The words after such a verb make no difference, as in "help me", but they have to make sense.
fn without_object(command: Command, said: [Text], house: House) -> Command {
  _ = mentions(said, house.here)
  command
}

// `word` is the verb as it was typed.
fn ending(command: Command, word: Str, said: [Text]) -> Command {
  is_of_day = command == :finish and (said == ["day"] or said == ["the", "day"])
  if not is_of_day and not said.all(other => other == "please") {
    fail refusal("That can't be taken back. If you mean it, just type {unicode.upper(word)}.")
  }

  command
}
