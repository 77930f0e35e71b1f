import ./vocabulary

// Returns the answer to the last line. The test fails if any line is refused.
fn Game.type_in(edit self, lines: [Str]) -> Text {
  var answer = ""
  for line in lines { answer = @respond(line) }
  answer
}

fn vase_case() -> Game {
  Game.new(Case { number: 1, incident: :breakage, script: [:go(:parlour), :hit(:vase, :poker)] })
}

test "every case is solved by typing its own day, with everything examined" {
  set_time_limit(120s)
  for number in 1..=cases.count {
    case = cases.generate(number)
    var game = Game.new(case)
    for room in Room.all { _ = game.type_in([room.name, "examine everything"]) }
    expect game.notes.clues.size == Spot.all.size
    _ = game.respond("sleep")
    for action in case.script { _ = game.respond(commands.spell(action)) }
    expect game.respond("finish").contains("No paradoxes. Every trace is found and caused.")
  }
}

test "walking and looking about make no clues, and give none away" {
  var game = vase_case()
  for room in Room.all {
    text = game.type_in([room.name, "x cat", "notes", "look"])
    for spot in Spot.all {
      expect not text.contains(prose.trace(spot, game.notes.foreseen.trace(spot)))
    }
  }

  expect game.notes.clues.is_empty()
  expect game.type_in(["sleep", "stop clock", "west", "sing", "finish"]).contains("No paradoxes")
}

test "a clue is examined from its own room" {
  var game = vase_case()
  expect game.respond("x vase") fails Refusal { .. }
  expect game.respond("east").contains("Tomorrow shimmers about the vase.")
  expect game.respond("x vase").starts_with("The vase is smashed.") and game.notes.clues == [:vase]
}

test "examining tomorrow shows the present, and binds nothing" {
  var game = vase_case()
  expect game.type_in(["sleep", "east", "x vase"]) == "The vase is whole."
  expect game.notes.clues.is_empty()
}

test "the game remarks on clues as they're made and spoiled" {
  var game = vase_case()
  expect game.type_in(["x clock", "east", "x vase", "sleep", "stop clock"])
    .contains("not how you saw the clock")
  expect game.type_in(["east", "sing"]).contains("Just as you saw it: the vase")
  expect game.respond("notes") == """
    True now, and has to stay so:
      - The vase is smashed.
    Has to come true by six:
      - The clock is ticking.
    """
  expect game.type_in(["west", "wind clock"]).contains("Every clue holds")
}

test "undo takes back tomorrow's actions, but not today's clues" {
  var game = vase_case()
  expect game.type_in(["east", "x vase", "undo"]) fails Refusal { .. }
  expect game.type_in(["sleep", "undo"]) fails Refusal { .. }
  text = game.type_in(["east", "sing", "undo", "throw coal at vase", "finish"])
  expect text.contains("At 9:05: You throw the coal") and not text.contains("aria")
}

test "hints are about examined clues, and then warn of the cat" {
  var game = vase_case()
  expect game.type_in(["x all", "sleep", "hint"]).contains("the cat is loose in the kitchen")
  expect game.type_in(["stop clock", "hint"])
    .ends_with("The clock is ticking.\nWIND it, with the key.")
  expect game.type_in(["wind clock", "south", "take cat", "hint"]).contains("FINISH")
}

test "the day ends by itself at six" {
  var game = vase_case()
  expect game.type_in(["east", "x vase", "sleep", "wait until 5:58", "dance"])
    .contains("1 paradox.")
  expect game.is_over()
}

test "a refused line changes nothing, and tomorrow never changes the notebook" (
  number: cases.Number,
  lines: List<(vocabulary.Verb, manor.Item?, Spot?, Room?)>,
  is_tomorrow: Bool,
) {
  var game = Game.new(cases.generate(number))
  if is_tomorrow { _ = game.type_in(["x all", "sleep"]) }
  for (verb, item, spot, room) in lines {
    if game.is_over() { return }
    before = copy game
    line = "{verb.phrases.cut('|').0} {item?.name else ""} {spot?.noun else room?.name else ""}"
    _ = game.respond(line) catch _ { expect game == before }
    if before.phase is :tomorrow(_) { expect game.notes == before.notes }
  }
}
