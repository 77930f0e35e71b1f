import ./actions { Refusal }
import ./helpers { replay, word_for }
import ./vocabulary

pub fn vase_case() -> Game {
  Game.new(Case { number: 1, incident: :breakage, script: [:go(:parlour), :hit(:vase, :poker)] })
}

// Its photographs show the parlour at 9:40, the study at 10:20 and the hall at 11:15.
fn ming_case() -> Game { Game.new(cases.generate(12)) }

// Returns the answer to the last line. The test fails if any line is refused.
fn Game.type_in(edit self, lines: [Str]) -> Text {
  var answer = ""
  for line in lines { answer = @respond(line) }
  answer
}

fn Game.examine_every_room(edit self) {
  for room in Room.all { _ = @type_in([room.name, "examine everything"]) }
}

// These three let misreadings.tests and camera.tests reach inside a game.

// Returns the clues that one line makes, when it's typed in a room on the first day.
pub fn clues_from(before: Game, room: Room, line: Str) -> List<Spot> {
  var game = Game { ..before, phase: :today(room) }
  _ = game.respond(line) catch _ { "" }
  game.notes.clues
}

pub fn answer_to(edit game: Game, action: Action) -> Text { game.obey(:act(action)) }

pub fn day_of(game: Game) -> read Day {
  :tomorrow(lived) = game.phase else panic("this is only asked on the second day")
  lived
}

// Whole cases

test "every case is solved by typing its own day, with everything examined" {
  set_time_limit(120s)
  for number in 1..=cases.count {
    case = cases.generate(number)
    var game = Game.new(case)
    game.examine_every_room()
    expect game.notes.clues.size == Spot.all.size
    _ = game.respond("sleep")
    for action in case.script { _ = game.respond(commands.spell(action)) }
    expect game.respond("finish").contains("No paradoxes. Every trace is found and caused.")
  }
}

test "every case is solved by typing its own day, with all three photographs opened as well" {
  set_time_limit(120s)
  for number in 1..=cases.count {
    case = cases.generate(number)
    var game = Game.new(case)
    game.examine_every_room()
    _ = game.type_in(["x photo 1", "x photo 2", "x photo 3", "sleep"])
    for action in case.script { _ = game.respond(commands.spell(action)) }
    expect game.respond("finish").ends_with(
      "You opened 3 of the 3 photographs.\nNo paradoxes. Every trace is found and caused, and the camera cannot lie. You are made Commissioner of Foregone Conclusions."
    )
  }
}

// Returns the moments that a heading in the notes speaks of. One that sets no time by which it's
// done with speaks of the whole day.
fn moments_under(heading: Str, lived: Day) -> List<House> {
  last = vocabulary.words(heading).last() else panic("a heading has words")
  minutes = if last == "six" { some(hours.evening) } else { hours.parse(last) }
  time = minutes else return lived.diary.map(event => event.house)
  var moments: List<House> = [lived.house_at(hours.Time(time))]
  if heading.starts_with("True now") { moments.push(House {}) }
  moments
}

test "a case's own day meets every demand that the notes make at dawn" {
  for number in 1..=500 {
    case = cases.generate(number)
    var game = Game.new(case), moments = List<House>()
    game.examine_every_room()
    for line in game.type_in(["x photo 1", "x photo 2", "x photo 3", "sleep", "notes"]).lines() {
      demand = line.strip_prefix("  - ") else {
        moments = moments_under(line, replay(case.script))
        continue
      }

      for house in moments {
        truths = [prose.inventory(house)] + Spot.all.map(spot => prose.detail(house, spot))
        expect (number, demand, truths.has(demand)) == (number, demand, true)
      }
    }
  }
}

// The first day

test "walking and looking about make no clues, and give none away" {
  var game = vase_case()
  for room in Room.all {
    text = game.type_in([room.name, "x cat", "notes", "look"])
    for spot in Spot.all {
      expect not text.contains(prose.detail(game.notes.foreseen, spot))
    }
  }

  expect game.notes.clues.is_empty()
  expect game.type_in(["sleep", "stop clock", "west", "sing", "finish"]).contains("No paradoxes")
}

test "a clue is examined from its own room" {
  var game = vase_case()
  expect game.respond("x vase") fails Refusal { .. }
  expect game.respond("east").contains("Tomorrow shimmers about the vase.")
  expect game.respond("x vase").starts_with("The vase is smashed.") and game.notes.clues == [:vase]
}

test "just the unexamined traces shimmer, and the hint says when there are none left" (
  number: cases.Number,
) {
  var game = Game.new(cases.generate(number))
  for spot in Spot.all.filter(spot => game.notes.foreseen.trace(spot) != House {}.trace(spot)) {
    expect game.respond("hint").starts_with("EXAMINE what shimmers")
    expect game.respond(spot.room.name).cut_text("Tomorrow shimmers about").1 is some(names)
      and names.contains(spot.noun)
    expect not (game.type_in(["x {spot.noun}", "look"]).cut_text("shimmers").1 else "").contains(
      spot.noun
    )
  }

  for room in Room.all { expect not game.respond(room.name).contains("shimmers") }
  expect game.respond("hint") == "Nothing shimmers any more. SLEEP when you're ready."
}

test "on the first day, every action but walking is refused" (action: Action, room: Room) {
  var game = Game { ..vase_case(), phase: :today(room) }
  if action is :go(goal) {
    expect game.obey(:act(action)) succeeds
    expect game.phase == :today(goal)
  } else {
    expect game.obey(:act(action)) fails Refusal { .. }
  }
}

// The second day

test "examining tomorrow shows the present, and binds nothing" {
  var game = vase_case()
  expect game.type_in(["sleep", "east", "x vase"]) == "The vase is whole."
  expect game.notes.clues.is_empty()
}

test "a refused line changes nothing, and tomorrow never changes the notebook" (
  number: cases.Number,
  lines: List<(vocabulary.Verb, manor.Item?, Spot?, Room?)>,
  is_tomorrow: Bool,
) {
  var game = Game.new(cases.generate(number))
  if is_tomorrow { _ = game.type_in(["x all", "sleep"]) }
  for (verb, item, spot, room) in lines {
    if game.is_over() { return }
    before = copy game
    line = "{word_for(verb)} {item?.name else ""} {spot?.noun else room?.name else ""}"
    _ = game.respond(line) catch _ { expect game == before }
    if before.phase is :tomorrow(_) { expect game.notes == before.notes }
  }
}

test "the game remarks on clues as they're made and spoiled" {
  var game = vase_case()
  expect game.type_in(["x clock", "east", "x vase", "sleep", "stop clock"])
    .contains("not how you saw the clock")
  expect game.type_in(["east", "sing"]).contains("Just as you saw it: the vase")
  expect game.respond("notes") == """
    True now, and has to be true at six:
      - The vase is smashed.
    Has to come true by six:
      - The clock is ticking.
    """
  expect game.type_in(["west", "wind clock"]).contains("Every clue holds")
}

test "a message counts whatever its capitals and punctuation, but not in other words or pigment" {
  (line, verdict): (Str, Str) = each(
    ("write BUY MILK with jam", "No paradoxes."),
    ("write \"Buy... milk!\" on the mirror in jam", "No paradoxes."),
    ("write buy more milk with jam", "1 paradox."),
    ("write buy milk with flour", "1 paradox."),
  )

  script: List<Action> = [
    :go(:kitchen),
    :pick_up(:jam),
    :go(:hall),
    :go(:bathroom),
    :write("BUY MILK", :jam),
  ]
  var game = Game.new(Case { number: 1, incident: :threat, script })
  _ = game.type_in(["up", "x mirror", "sleep", "s", "take jam", "take flour", "n", "up", line])
  expect game.respond("finish").contains(verdict)
}

test "undo takes back tomorrow's actions, but not today's clues" {
  var game = vase_case()
  expect game.type_in(["east", "x vase", "undo"]) fails Refusal { .. }
  expect game.type_in(["sleep", "undo"]) fails Refusal { .. }
  text = game.type_in(["east", "sing", "undo", "throw coal at vase", "finish"])
  expect text.contains("At 9:05: You throw the coal") and not text.contains("aria")
}

test "hints are about examined clues, and then warn of the cat" {
  var game = vase_case()
  expect game.type_in(["x all", "sleep", "hint"]).contains("the cat is loose in the kitchen")
  expect game.type_in(["stop clock", "hint"])
    .ends_with("The clock is ticking.\nWIND it, with the key.")
  expect game.type_in(["wind clock", "south", "take cat", "hint"]).contains("FINISH")
}

test "there's no advice to finish once the day is over" {
  var game = vase_case()
  text = game.type_in(["east", "x vase", "sleep", "east", "wait until 5:55", "sing"])
  expect text.contains("No paradoxes") and not text.contains("FINISH")
}

test "the day ends by itself at six" {
  var game = vase_case()
  expect game.type_in(["east", "x vase", "sleep", "wait until 5:58", "dance"])
    .contains("1 paradox.")
  expect game.is_over()
}

// Photographs

const first_photo = """
  Photograph 1 shows you in the parlour at 9:40.
    - You're carrying the mop. Your shoes are clean.
    - The parlour floor is clean.
    - The vase is smashed.
    - There is nothing in the piano.
    - There is nothing in the fireplace.
  """

test "the opening gives the photographs' times, and HELP the command" {
  expect screens.opening(cases.generate(12)).contains("taken tomorrow at 9:40, 10:20 and 11:15.")
  expect screens.help.contains("EXAMINE PHOTO")
}

test "opening a photograph binds it, and makes no clue of its details" {
  var game = ming_case()
  expect game.respond("x photo 1") == "{first_photo}\n* Noted, and now it has to come true."
  expect game.respond("notes") == first_photo and game.notes.clues.is_empty()
  expect game.respond("east").contains("shimmers about the parlour floor and the vase.")
}

test "the notes end with each opened photograph once, in order" {
  var game = ming_case()
  text = game.type_in(["x photo 3", "x photo 1", "x all", "x photo 1", "notes"])
  expect game.notes.photos.map(photo => photo.number) == [1, 3]
  expect text.contains("under the doormat.\n{first_photo}\nPhotograph 3 shows")
}

test "tomorrow I can look again at an opened photograph, but the rest stay sealed" {
  var game = ming_case()
  expect game.type_in(["x photo 1", "sleep", "x photo 1"]) == first_photo
  expect game.respond("x photo 2") fails Refusal { reason: "That photograph stays sealed." }
}

// In case 12, this leaves just the vase for the first photograph, at 9:20.
const fetch_mop: List<Str> = ["up", "take mop", "down", "east"]

test "the action that reaches a photograph's time says how it came out, and undo makes it due again" {
  var game = ming_case()
  dawn = game.type_in(["x photo 1", "sleep"])
  expect dawn.contains("evening.\n\n{first_photo}\n\nHALL") and not dawn.contains("free")
  _ = game.type_in(fetch_mop)
  expect game.respond("wait until 9:40")
    .ends_with("9:40.\n* Click. Photograph 1 didn't come out as you saw it.")
  expect not game.respond("sing").contains("*")
  expect game.respond("notes") == "Photograph 1 didn't come out as you saw it."
  expect game.type_in(["undo", "undo", "notes"]) == first_photo
  expect game.type_in(["wait until 9:38", "sing"])
    .contains("* Click. Photograph 1 came out just as you saw it.\n* Every clue holds")
  expect game.type_in(["drop mop", "notes"]) == "Photograph 1 came out just as you saw it."
}

test "one wait can pass several photographs, and only opened ones click" {
  var game = ming_case()
  expect game.type_in(["x photo 3", "x photo 1", "sleep", "wait until 11:30"]) == """
    You stand about, looking shrewd, until 11:30.
    * Click. Photograph 1 didn't come out as you saw it.
    * Click. Photograph 3 didn't come out as you saw it.
    """
}

test "a photograph that's taken on the way clicks at the end of the walk" {
  var game = ming_case()
  expect game.type_in(["x photo 1", "sleep", "garden", "wait until 9:35", "study"]) == """
    You walk into the kitchen.
    You walk into the hall.
    You walk into the study.
    Lying about just now: the ink.
    Exits: hall (east).
    * Click. Photograph 1 didn't come out as you saw it.
    """
  expect game.type_in(["undo", "notes"]) == first_photo
}

test "every clue isn't said to hold while a photograph is due, or has failed" {
  var game = ming_case()
  _ = game.type_in(["east", "x vase", "x photo 1", "sleep", "east"])
  _ = game.respond(each("look", "wait until 10:00"))
  expect game.respond("sing").ends_with("* Just as you saw it: the vase.")
}
