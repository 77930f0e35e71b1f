// A clue can't be unseen, nor a day begun again. So these tests type lines into a whole game, and
// check that none binds or ends more than it names.
import ./actions { Refusal }
import ./game { Game, clues_from, vase_case }
import ./helpers { word_for }
import ./manor { Room, Spot }
import ./vocabulary

table names_of(spot: Spot) -> Str {
  :hall_floor     => "floor|hall floor|tiles|footprints in the hall"
  :clock          => "clock|grandfather clock|pendulum|hands of the clock|up at the clock"
  :doormat        => "doormat|under the mat"
  :study_floor    => "floor|study floor"
  :safe           => "safe|everything in the safe"
  :portrait       => "portrait|painting|picture|aunt agatha|moustache|mustache|mess on the portrait"
  :window         => "window|window in the study"
  :parlour_floor  => "floor|parlour floor|parlor floor"
  :vase           => "vase|ming vase"
  :piano          => "piano"
  :fireplace      => "fireplace|up the chimney|hearth|flue"
  :kitchen_floor  => "floor|kitchen floor|mess"
  :cake           => "cake"
  :teapot         => "teapot"
  :bathroom_floor => "floor|bathroom floor|puddle"
  :mirror         => "mirror|message|writing|mess on the bathroom mirror"
  :bath           => "bath|bathtub|tub|tap|taps"
  :garden_path    => "path|garden path|ground|prints on the path"
  :begonias       => "begonias|begonia|flowers|flowerbed"
  :pond           => "pond"
  :statue         => "statue|colonel"
}

test "each name for a detail makes just that clue, and only in its room" {
  (game, spot) = (vase_case(), each(Spot.all))
  for name in names_of(spot).split('|') {
    for verb in ["x", "Examine the", "look at"] {
      expect clues_from(game, spot.room, "{verb} {name}") == [spot]
    }

    for room in Room.all.filter(room => room != spot.room) {
      is_any_floor = ["floor", "tiles", "mess", "puddle", "ground"].has(name)
      expect clues_from(game, room, "x {name}") == if is_any_floor { [room.floor] } else { [] }
    }
  }
}

test "examining everything makes clues of this room's details, and no other's" {
  (game, here, named) = (vase_case(), each(Room.all), each(Room.all))
  expect clues_from(game, here, "x all") == here.spots()
  expect clues_from(game, here, "examine everything in the {named.name}")
    == if named == here { here.spots() } else { [] }
}

// One or two words of each kind, with what they name written out here and not looked up.
const sample_words = [
  "the", "all", "floor", "path", "clock", "mat", "pond", "hall", "garden", "south", "upstairs",
  "key", "shoes", "xyzzy",
]

fn may_make_clue(said: [Str], here: Room, spot: Spot) -> Bool {
  if spot.room != here { return false }
  if (said.has("hall") and here != :hall) or (said.has("garden") and here != :garden) {
    return false
  }

  points_away = said.has("south") or said.has("upstairs")
  if (said.has("all") or (said.has("floor") and spot == here.floor)) and not points_away {
    return true
  }

  match spot {
    :clock => said.has("clock")
    :doormat => said.has("mat")
    :pond => said.has("pond")
    :garden_path => said.has("path") and not points_away
    else => false
  }
}

test "no short line makes a clue of what it doesn't name" {
  set_time_limit(120s)
  (game, here) = (vase_case(), each(Room.hall, :garden, :study))
  for verb in vocabulary.Verb.all {
    is_examining = verb is :examine | :look | :open
    for first in sample_words {
      for second in sample_words {
        for third in sample_words.first_items(if is_examining { sample_words.size } else { 1 }) {
          said = [word_for(verb), first, second, third]
          for spot in clues_from(game, here, said.join(" ")) {
            expect (said, spot, is_examining and may_make_clue(said, here, spot))
              == (said, spot, true)
          }
        }
      }
    }
  }
}

test "examining the floor by a fitting doesn't make a clue of the fitting" {
  expect clues_from(vase_case(), :garden, "examine the footprints around the pond") == []
  expect clues_from(vase_case(), :hall, "x floor under the clock") == []
}

test "my hands and my bag aren't details of the house" {
  line = each("examine my hands", "look at everything in my bag", "look all around")
  expect clues_from(vase_case(), :hall, line) == []
}

fn on_either_day(room: Room) -> Game {
  var game = vase_case()
  if each(false, true) { _ = game.respond("sleep") }
  if room != :hall { _ = game.respond(room.name) }
  game
}

test "a detail isn't examined along with another, an item or my shoes, on either day" {
  (room, line): (Room, Str) = each(
    (:hall, "x clock key"),
    (:hall, "x clock and floor"),
    (:bathroom, "examine the writing on the floor"),
    (:parlour, "examine the prints on the poker"),
    (:parlour, "x the mess on my shoes"),
    (:study, "x ink on the floor"),
    (:study, "x ruby in the safe"),
  )

  var game = on_either_day(room)
  expect game.respond(line) fails Refusal { reason: "One thing at a time, please." }
}

test "the bath room isn't the bath, and all the Ming isn't the whole parlour, on either day" {
  (room, line): (Room, Str) = each(
    (:bathroom, "x bath room"),
    (:bathroom, "x bath room floor"),
    (:parlour, "examine all the Ming"),
  )

  var game = on_either_day(room)
  expect game.respond(line) fails Refusal { reason: "Examine what? LOOK lists what's here." }
}

test "a line about something else doesn't end the game, or the first day" {
  var game = vase_case()
  if each(false, true) { _ = game.respond("sleep") }
  line = each("quit the hall", "finish the song", "finish off the jar", "bed of begonias")
  expect game.respond(line) fails Refusal { .. }
}
