import ./actions { Refusal }
import ./helpers { replay, word_for }
import ./vocabulary

// Returns the answer to the last line. The test fails if any line is refused.
fn Game.type_in(edit self, lines: [Str]) -> Text {
  var answer = ""
  for line in lines { answer = @respond(line) }
  answer
}

pub fn answer_to(edit game: Game, action: Action) -> Text { game.obey(:act(action)) }

pub fn day_of(game: Game) -> read Day {
  :tomorrow(lived) = game.phase else panic("this is only asked on the second day")
  lived
}

fn vase_case() -> Game {
  Game.new(Case { number: 1, incident: :breakage, script: [:go(:parlour), :hit(:vase, :poker)] })
}

test "every case is solved by typing its own day, with everything examined" {
  set_time_limit(120s)
  for number in 1..=cases.count {
    case = cases.generate(number)
    var game = Game.new(case)
    for room in Room.all { _ = game.type_in([room.name, "examine everything"]) }
    expect game.notes.clues.size == Spot.all.size
    _ = game.respond("sleep")
    for action in case.script { _ = game.respond(commands.spell(action)) }
    expect game.respond("finish").contains("No paradoxes. Every trace is found and caused.")
  }
}

test "every case is solved by typing its own day, with all three photographs opened as well" {
  set_time_limit(120s)
  for number in 1..=cases.count {
    case = cases.generate(number)
    var game = Game.new(case)
    for room in Room.all { _ = game.type_in([room.name, "examine everything"]) }
    _ = game.type_in(["x photo 1", "x photo 2", "x photo 3", "sleep"])
    for action in case.script { _ = game.respond(commands.spell(action)) }
    expect game.respond("finish").ends_with(
      "You opened 3 of the 3 photographs.\nNo paradoxes. Every trace is found and caused, and the camera cannot lie. You are made Commissioner of Foregone Conclusions."
    )
  }
}

test "walking and looking about make no clues, and give none away" {
  var game = vase_case()
  for room in Room.all {
    text = game.type_in([room.name, "x cat", "notes", "look"])
    for spot in Spot.all {
      expect not text.contains(prose.detail(game.notes.foreseen, spot))
    }
  }

  expect game.notes.clues.is_empty()
  expect game.type_in(["sleep", "stop clock", "west", "sing", "finish"]).contains("No paradoxes")
}

test "a clue is examined from its own room" {
  var game = vase_case()
  expect game.respond("x vase") fails Refusal { .. }
  expect game.respond("east").contains("Tomorrow shimmers about the vase.")
  expect game.respond("x vase").starts_with("The vase is smashed.") and game.notes.clues == [:vase]
}

// Returns the clues that one line makes, when it's typed in a room on the first day.
fn Game.clues_from(self, room: Room, line: Str) -> List<Spot> {
  var game = Game { ..self, phase: :today(room) }
  _ = game.respond(line) catch _ { "" }
  game.notes.clues
}

table names_of(spot: Spot) -> Str {
  :hall_floor     => "floor|hall floor|tiles|footprints in the hall"
  :clock          => "clock|grandfather clock|pendulum|hands of the clock|up at the clock"
  :doormat        => "doormat|under the mat"
  :study_floor    => "floor|study floor"
  :safe           => "safe|everything in the safe"
  :portrait       => "portrait|painting|picture|aunt agatha|moustache|mustache|mess on the portrait"
  :window         => "window|window in the study"
  :parlour_floor  => "floor|parlour floor|parlor floor"
  :vase           => "vase|ming vase"
  :piano          => "piano"
  :fireplace      => "fireplace|up the chimney|hearth|flue"
  :kitchen_floor  => "floor|kitchen floor|mess"
  :cake           => "cake"
  :teapot         => "teapot"
  :bathroom_floor => "floor|bathroom floor|puddle"
  :mirror         => "mirror|message|writing|mess on the bathroom mirror"
  :bath           => "bath|bathtub|tub|tap|taps"
  :garden_path    => "path|garden path|ground|prints on the path"
  :begonias       => "begonias|begonia|flowers|flowerbed"
  :pond           => "pond"
  :statue         => "statue|colonel"
}

test "each name for a detail makes just that clue, and only in its room" {
  (game, spot) = (vase_case(), each(Spot.all))
  for name in names_of(spot).split('|') {
    for verb in ["x", "Examine the", "look at"] {
      expect game.clues_from(spot.room, "{verb} {name}") == [spot]
    }

    for room in Room.all.filter(room => room != spot.room) {
      is_any_floor = ["floor", "tiles", "mess", "puddle", "ground"].has(name)
      expect game.clues_from(room, "x {name}") == if is_any_floor { [room.floor] } else { [] }
    }
  }
}

test "examining everything makes clues of this room's details, and no other's" {
  (game, here, named) = (vase_case(), each(Room.all), each(Room.all))
  expect game.clues_from(here, "x all") == here.spots()
  expect game.clues_from(here, "examine everything in the {named.name}")
    == if named == here { here.spots() } else { [] }
}

// One or two words of each kind, with what they name written out here and not looked up.
const sample_words = [
  "the", "all", "floor", "path", "clock", "mat", "pond", "hall", "garden", "south", "upstairs",
  "key", "shoes", "xyzzy",
]

fn may_make_clue(said: [Str], here: Room, spot: Spot) -> Bool {
  if spot.room != here { return false }
  if (said.has("hall") and here != :hall) or (said.has("garden") and here != :garden) {
    return false
  }

  points_away = said.has("south") or said.has("upstairs")
  if (said.has("all") or (said.has("floor") and spot == here.floor)) and not points_away {
    return true
  }

  match spot {
    :clock => said.has("clock")
    :doormat => said.has("mat")
    :pond => said.has("pond")
    :garden_path => said.has("path") and not points_away
    else => false
  }
}

test "no short line makes a clue of what it doesn't name" {
  set_time_limit(120s)
  (game, here) = (vase_case(), each(Room.hall, :garden, :study))
  for verb in vocabulary.Verb.all {
    is_examining = verb is :examine | :look | :open
    for first in sample_words {
      for second in sample_words {
        for third in sample_words.first_items(if is_examining { sample_words.size } else { 1 }) {
          said = [word_for(verb), first, second, third]
          for spot in game.clues_from(here, said.join(" ")) {
            expect (said, spot, is_examining and may_make_clue(said, here, spot))
              == (said, spot, true)
          }
        }
      }
    }
  }
}

test "on the first day, every action but walking is refused" (action: Action, room: Room) {
  var game = Game { ..vase_case(), phase: :today(room) }
  if action is :go(goal) {
    expect game.obey(:act(action)) succeeds
    expect game.phase == :today(goal)
  } else {
    expect game.obey(:act(action)) fails Refusal { .. }
  }
}

test "a message counts whatever its capitals and punctuation, but not in other words or pigment" {
  (line, verdict): (Str, Str) = each(
    ("write BUY MILK with jam", "No paradoxes."),
    ("write \"Buy... milk!\" on the mirror in jam", "No paradoxes."),
    ("write buy more milk with jam", "1 paradox."),
    ("write buy milk with flour", "1 paradox."),
  )

  script: List<Action> = [
    :go(:kitchen),
    :pick_up(:jam),
    :go(:hall),
    :go(:bathroom),
    :write("BUY MILK", :jam),
  ]
  var game = Game.new(Case { number: 1, incident: :threat, script })
  _ = game.type_in(["up", "x mirror", "sleep", "s", "take jam", "take flour", "n", "up", line])
  expect game.respond("finish").contains(verdict)
}

test "examining tomorrow shows the present, and binds nothing" {
  var game = vase_case()
  expect game.type_in(["sleep", "east", "x vase"]) == "The vase is whole."
  expect game.notes.clues.is_empty()
}

test "the game remarks on clues as they're made and spoiled" {
  var game = vase_case()
  expect game.type_in(["x clock", "east", "x vase", "sleep", "stop clock"])
    .contains("not how you saw the clock")
  expect game.type_in(["east", "sing"]).contains("Just as you saw it: the vase")
  expect game.respond("notes") == """
    True now, and has to be true at six:
      - The vase is smashed.
    Has to come true by six:
      - The clock is ticking.
    """
  expect game.type_in(["west", "wind clock"]).contains("Every clue holds")
}

test "undo takes back tomorrow's actions, but not today's clues" {
  var game = vase_case()
  expect game.type_in(["east", "x vase", "undo"]) fails Refusal { .. }
  expect game.type_in(["sleep", "undo"]) fails Refusal { .. }
  text = game.type_in(["east", "sing", "undo", "throw coal at vase", "finish"])
  expect text.contains("At 9:05: You throw the coal") and not text.contains("aria")
}

test "hints are about examined clues, and then warn of the cat" {
  var game = vase_case()
  expect game.type_in(["x all", "sleep", "hint"]).contains("the cat is loose in the kitchen")
  expect game.type_in(["stop clock", "hint"])
    .ends_with("The clock is ticking.\nWIND it, with the key.")
  expect game.type_in(["wind clock", "south", "take cat", "hint"]).contains("FINISH")
}

test "just the unexamined traces shimmer, and the hint says when there are none left" (
  number: cases.Number,
) {
  var game = Game.new(cases.generate(number))
  for spot in Spot.all.filter(spot => game.notes.foreseen.trace(spot) != House {}.trace(spot)) {
    expect game.respond("hint").starts_with("EXAMINE what shimmers")
    expect game.respond(spot.room.name).cut_text("Tomorrow shimmers about").1 is some(names)
      and names.contains(spot.noun)
    expect not (game.type_in(["x {spot.noun}", "look"]).cut_text("shimmers").1 else "").contains(
      spot.noun
    )
  }

  for room in Room.all { expect not game.respond(room.name).contains("shimmers") }
  expect game.respond("hint") == "Nothing shimmers any more. SLEEP when you're ready."
}

test "there's no advice to finish once the day is over" {
  var game = vase_case()
  text = game.type_in(["east", "x vase", "sleep", "east", "wait until 5:55", "sing"])
  expect text.contains("No paradoxes") and not text.contains("FINISH")
}

test "the day ends by itself at six" {
  var game = vase_case()
  expect game.type_in(["east", "x vase", "sleep", "wait until 5:58", "dance"])
    .contains("1 paradox.")
  expect game.is_over()
}

test "a refused line changes nothing, and tomorrow never changes the notebook" (
  number: cases.Number,
  lines: List<(vocabulary.Verb, manor.Item?, Spot?, Room?)>,
  is_tomorrow: Bool,
) {
  var game = Game.new(cases.generate(number))
  if is_tomorrow { _ = game.type_in(["x all", "sleep"]) }
  for (verb, item, spot, room) in lines {
    if game.is_over() { return }
    before = copy game
    line = "{word_for(verb)} {item?.name else ""} {spot?.noun else room?.name else ""}"
    _ = game.respond(line) catch _ { expect game == before }
    if before.phase is :tomorrow(_) { expect game.notes == before.notes }
  }
}

test "a line about something else doesn't end the game, or the first day" {
  var game = vase_case()
  if each(false, true) { _ = game.respond("sleep") }
  line = each("quit the hall", "finish the song", "finish off the jar", "bed of begonias")
  expect game.respond(line) fails Refusal { .. }
}

test "examining the floor by a fitting doesn't make a clue of the fitting" {
  expect vase_case().clues_from(:garden, "examine the footprints around the pond") == []
  expect vase_case().clues_from(:hall, "x floor under the clock") == []
}

test "my hands and my bag aren't details of the house" {
  line = each("examine my hands", "look at everything in my bag", "look all around")
  expect vase_case().clues_from(:hall, line) == []
}

fn on_either_day(room: Room) -> Game {
  var game = vase_case()
  if each(false, true) { _ = game.respond("sleep") }
  if room != :hall { _ = game.respond(room.name) }
  game
}

test "a detail isn't examined along with another, an item or my shoes, on either day" {
  (room, line): (Room, Str) = each(
    (:hall, "x clock key"),
    (:hall, "x clock and floor"),
    (:bathroom, "examine the writing on the floor"),
    (:parlour, "examine the prints on the poker"),
    (:parlour, "x the mess on my shoes"),
    (:study, "x ink on the floor"),
    (:study, "x ruby in the safe"),
  )

  var game = on_either_day(room)
  expect game.respond(line) fails Refusal { reason: "One thing at a time, please." }
}

test "the bath room isn't the bath, and all the Ming isn't the whole parlour, on either day" {
  (room, line): (Room, Str) = each(
    (:bathroom, "x bath room"),
    (:bathroom, "x bath room floor"),
    (:parlour, "examine all the Ming"),
  )

  var game = on_either_day(room)
  expect game.respond(line) fails Refusal { reason: "Examine what? LOOK lists what's here." }
}

// Its photographs show the parlour at 9:40, the study at 10:20 and the hall at 11:15.
fn ming_case() -> Game { Game.new(cases.generate(12)) }

const first_photo = """
  Photograph 1 shows you in the parlour at 9:40.
    - You're carrying the mop. Your shoes are clean.
    - The parlour floor is clean.
    - The vase is smashed.
    - There is nothing in the piano.
    - There is nothing in the fireplace.
  """

test "the opening gives the photographs' times, and HELP the command" {
  expect screens.opening(cases.generate(12)).contains("taken tomorrow at 9:40, 10:20 and 11:15.")
  expect screens.help.contains("EXAMINE PHOTO")
}

test "opening a photograph binds it, and makes no clue of its details" {
  var game = ming_case()
  expect game.respond("x photo 1") == "{first_photo}\n* Noted, and now it has to come true."
  expect game.respond("notes") == first_photo and game.notes.clues.is_empty()
  expect game.respond("east").contains("shimmers about the parlour floor and the vase.")
}

test "the notes end with each opened photograph once, in order" {
  var game = ming_case()
  text = game.type_in(["x photo 3", "x photo 1", "x all", "x photo 1", "notes"])
  expect game.notes.photos.map(photo => photo.number) == [1, 3]
  expect text.contains("under the doormat.\n{first_photo}\nPhotograph 3 shows")
}

test "tomorrow I can look again at an opened photograph, but the rest stay sealed" {
  var game = ming_case()
  expect game.type_in(["x photo 1", "sleep", "x photo 1"]) == first_photo
  expect game.respond("x photo 2") fails Refusal { reason: "That photograph stays sealed." }
}

// In case 12, this leaves just the vase for the first photograph, at 9:20.
const fetch_mop: List<Str> = ["up", "take mop", "down", "east"]

test "the action that reaches a photograph's time says how it came out, and undo makes it due again" {
  var game = ming_case()
  dawn = game.type_in(["x photo 1", "sleep"])
  expect dawn.contains("evening.\n\n{first_photo}\n\nHALL") and not dawn.contains("free")
  _ = game.type_in(fetch_mop)
  expect game.respond("wait until 9:40")
    .ends_with("9:40.\n* Click. Photograph 1 didn't come out as you saw it.")
  expect not game.respond("sing").contains("*")
  expect game.respond("notes") == "Photograph 1 didn't come out as you saw it."
  expect game.type_in(["undo", "undo", "notes"]) == first_photo
  expect game.type_in(["wait until 9:38", "sing"])
    .contains("* Click. Photograph 1 came out just as you saw it.\n* Every clue holds")
  expect game.type_in(["drop mop", "notes"]) == "Photograph 1 came out just as you saw it."
}

test "one wait can pass several photographs, and only opened ones click" {
  var game = ming_case()
  expect game.type_in(["x photo 3", "x photo 1", "sleep", "wait until 11:30"]) == """
    You stand about, looking shrewd, until 11:30.
    * Click. Photograph 1 didn't come out as you saw it.
    * Click. Photograph 3 didn't come out as you saw it.
    """
}

test "a photograph that's taken on the way clicks at the end of the walk" {
  var game = ming_case()
  expect game.type_in(["x photo 1", "sleep", "garden", "wait until 9:35", "study"]) == """
    You walk into the kitchen.
    You walk into the hall.
    You walk into the study.
    Lying about just now: the ink.
    Exits: hall (east).
    * Click. Photograph 1 didn't come out as you saw it.
    """
  expect game.type_in(["undo", "notes"]) == first_photo
}

test "every clue isn't said to hold while a photograph is due, or has failed" {
  var game = ming_case()
  _ = game.type_in(["east", "x vase", "x photo 1", "sleep", "east"])
  _ = game.respond(each("look", "wait until 10:00"))
  expect game.respond("sing").ends_with("* Just as you saw it: the vase.")
}

// Returns the moments that a heading in the notes speaks of. One that sets no time by which it's
// done with speaks of the whole day.
fn moments_under(heading: Str, lived: Day) -> List<House> {
  last = vocabulary.words(heading).last() else panic("a heading has words")
  minutes = if last == "six" { some(hours.evening) } else { hours.parse(last) }
  time = minutes else return lived.diary.map(event => event.house)
  var moments: List<House> = [lived.house_at(hours.Time(time))]
  if heading.starts_with("True now") { moments.push(House {}) }
  moments
}

test "a case's own day meets every demand that the notes make at dawn" {
  for number in 1..=500 {
    case = cases.generate(number)
    var game = Game.new(case), moments = List<House>()
    for room in Room.all { _ = game.type_in([room.name, "x all"]) }
    for line in game.type_in(["x photo 1", "x photo 2", "x photo 3", "sleep", "notes"]).lines() {
      demand = line.strip_prefix("  - ") else {
        moments = moments_under(line, replay(case.script))
        continue
      }

      for house in moments {
        truths = [prose.inventory(house)] + Spot.all.map(spot => prose.detail(house, spot))
        expect (number, demand, truths.has(demand)) == (number, demand, true)
      }
    }
  }
}
