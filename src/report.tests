import random
import ./actions { Action }
import ./helpers { notes_on, photo_after, replay }
import ./rulebook { Model }

fn report_on(foretold: [Action], examined: [Spot], played: [Action]) -> Text {
  closing(notes_on(replay(foretold).house(), examined), replay(played))
}

test "the report tells what was really done, and not what the case had in mind" {
  text = report_on(
    [:stop_clock, :go(:bathroom), :step_in(:bath), :go(:hall), :go(:parlour), :hit(:vase, :poker)],
    [:parlour_floor, :vase, :clock, :window, :begonias],
    [:go(:kitchen), :go(:garden), :step_in(:pond), :hit(:begonias, none), :go(:parlour), :sing],
  )

  expect text == """
    The clues, explained:
    - There are wet footprints on the parlour floor.
        At 9:10: You wade into the pond with an air of authority. Your shoes are now wet.
        At 9:20: You walk into the parlour, leaving wet footprints.
    - The vase is smashed.
        At 9:25: You sing an aria, and attempt the top C, which is too much for the vase. Six centuries of Ming come to an end.

    True because you left well alone:
    - The window is whole.

    Paradoxes:
    - You saw: The clock has stopped at 9:00.
      But now: The clock is ticking.
        Nothing that you did changed it.
    - You saw: The begonias stand tall.
      But now: The begonias are flattened.
        At 9:15: You give the begonias a thoughtful kick. The begonias are flattened, and will not be going to the county show.

    Never examined, and so nobody's business:
    - Somebody has been eating the cake.

    You examined 5 details, and found 3 of tomorrow's 5 traces.
    2 paradoxes. Time has a ladder in it. The Yard will darn it, and stop the cost from your wages.
    """
}

test "a mess that was mopped up is explained by the mopping" {
  text = report_on([], [:bathroom_floor], [:go(:bathroom), :run_bath, :clean(:bathroom_floor)])
  expect text.contains("- The bathroom floor is clean.\n    At 9:10: You mop the bathroom floor")
  expect not text.contains("floods") and text.contains("No paradoxes")
}

test "the cat gets the credit for his own work" {
  expect report_on([], [:cake], [])
    .contains("At 12:00: The cat, whom you left at large in the kitchen")
}

// Takes those of the actions that are allowed, walking first to wherever each has to be done.
fn muddle_through(tries: [(manor.Room, Action)]) -> List<Action> {
  var lived = Day.new()
  for (room, action) in tries {
    for step in lived.house().here.route_to(room) {
      lived.act(:go(step)) catch _ {}
    }

    lived.act(action) catch _ {}
  }

  lived.actions()
}

test "each clue is in the report once, and is a paradox just if it reads differently" (
  foretold: List<(manor.Room, Action)>,
  played: List<(manor.Room, Action)>,
  examined: List<Spot>,
) {
  (script, deeds) = (muddle_through(foretold), muddle_through(played))
  text = report_on(script, examined, deeds)
  var paradox_count = 0
  for spot in Set.of(examined) {
    seen = prose.detail(replay(script).house(), spot)
    is_kept = seen == prose.detail(replay(deeds).house(), spot)
    expect text.count("- {seen}\n") == if is_kept { 1 } else { 0 }
    expect text.count("- You saw: {seen}\n") == if is_kept { 0 } else { 1 }
    if not is_kept { paradox_count += 1 }
  }

  expect text.count("- You saw: ") == paradox_count
  expect text.contains("\nNo paradoxes.") == (paradox_count == 0)
}

test "footprints are traced to shoes with the same stain" (tries: List<(manor.Room, Action)>) {
  lived = replay(muddle_through(tries))
  for spot in Spot.all {
    :footprints(stain) = lived.house().trace(spot) else continue
    expect lived.cause_of(spot) is some(at)
      and lived.soiling_before(at) is some(soiling)
      and lived.diary[soiling].house.soles?.stain == stain
  }
}

// Floods the kitchen, and then walks into it from the pond, with shoes that are wet already.
const pond_then_puddle: List<Action> = [
  :go(:bathroom),
  :pick_up(:jug),
  :go(:hall),
  :go(:kitchen),
  :daub(:jug, :kitchen_floor),
  :wipe_feet,
  :go(:garden),
  :step_in(:pond),
  :go(:kitchen),
]

test "footprints are blamed on the last thing to dirty the shoes, even with the same stain" {
  expect explained(replay(pond_then_puddle + [:go(:hall), :go(:study)]), :study_floor) == """
    There are wet footprints on the study floor.
        At 9:40: You walk into the kitchen, and straight through the spilt water.
        At 9:50: You walk into the study, leaving wet footprints, which use up the last of the water.
    """
}

test "a spill and footprints on one long walk are each told by their own room and time" {
  lived = replay([:go(:kitchen), :daub(:jam, :kitchen_floor), :go(:garden), :go(:study)])
  expect explained(lived, :study_floor) == """
    There are jammy footprints on the study floor.
        At 9:15: You walk into the kitchen, and straight through the spilt jam.
        At 9:25: You walk into the study, leaving jammy footprints, which use up the last of the jam.
    """
}

test "footprints that were danced out of a spill owe nothing to the shoes" {
  expect explained(replay(pond_then_puddle + [:dance]), :kitchen_floor) == """
    There are wet footprints on the kitchen floor.
        At 9:45: You tango through the spilt water until nothing is left of it but footprints.
    """
}

test "a trace that's made twice over is explained by the first time" {
  text = explained(replay([:set_clock(75), :set_clock(75)]), :clock)
  expect text.contains("At 9:00:") and text.count("At ") == 1
}

// Lives a busy day with some of it taken back, and compares the report on every spot with the
// model's.
fn expect_true_accounts(seed: u64) {
  var rng = random.new(seed), lived = Day.new(), models: List<Model> = [Model {}]
  for _ in 0..rng.below(200) {
    if rng.below(20) == 0 and lived.undo() { _ = models.pop() }
    action = helpers.whim(edit rng, lived.house())
    lived.act(action) catch _ { continue }
    var next = copy models[models.size - 1]
    next.act(action)
    models.push(next)
  }

  var model = copy models[models.size - 1]
  model.finish()
  lived.finish()
  text = closing(notes_on(House {}, Spot.all), lived)
  for spot, events in model.accounts {
    told = events.map(at => "    At {hours.text(lived.diary[at].time)}: {lived.diary[at].story}\n")
    expect text.contains("{prose.trace(spot, model.seen(spot))}\n{told.join("")}")
  }

  expect text.count("\n    At ") == model.accounts.values().sum(events => events.size)
}

test "the report on a thousand busy days tells the events that the rulebook blames, and no others" {
  set_time_limit(120s)
  for seed in 0..1000 { expect_true_accounts(u64(seed)) }
}

test "the report on any busy day tells the events that the rulebook blames" (seed: u64) {
  expect_true_accounts(seed)
}

test rank {
  0, 0, 6, 0 => :idle
  0, 1, 6, 0 => :constable
  0, 2, 6, 0 => :constable
  0, 3, 6, 0 => :inspector
  0, 5, 6, 0 => :inspector
  0, 6, 6, 0 => :chief
  0, 3, 7, 0 => :constable
  0, 4, 7, 0 => :inspector
  1, 0, 6, 0 => :fined
  1, 6, 6, 0 => :fined
  2, 6, 6, 0 => :fined
  3, 0, 6, 0 => :disgraced
  3, 6, 6, 0 => :disgraced
  0, 0, 6, 1 => :constable
  0, 0, 6, 3 => :constable
  0, 2, 6, 3 => :constable
  0, 5, 6, 3 => :inspector
  0, 6, 6, 2 => :chief
  0, 6, 6, 3 => :commissioner
  1, 6, 6, 3 => :fined
  3, 0, 6, 3 => :disgraced
}

// With the cat's lunch, this leaves four traces.
const rampage: List<Action> = [:stop_clock, :go(:study), :sing, :go(:hall), :go(:parlour), :sing]

test "the report ends with the tally and the rank, which counts traces and not details" {
  (examined, played, ending): (List<Spot>, List<Action>, Str) = each(
    (
      [],
      [],
      "0 details, and found 0 of tomorrow's 4 traces.\nNo paradoxes. You saw nothing, so nothing could go wrong. The Yard wonders why it sent you.",
    ),
    (
      [:pond, :bath, :mirror, :safe],
      rampage,
      "4 details, and found 0 of tomorrow's 4 traces.\nNo paradoxes. You saw nothing, so nothing could go wrong. The Yard wonders why it sent you.",
    ),
    (
      [:cake],
      [],
      "1 detail, and found 1 of tomorrow's 4 traces.\nNo paradoxes. Time holds, though you didn't lean on it much. You remain a Constable.",
    ),
    (
      [:cake, :clock],
      rampage,
      "2 details, and found 2 of tomorrow's 4 traces.\nNo paradoxes. Time holds. You name yourself as the culprit, and are promoted to Inspector.",
    ),
    (
      [:cake, :clock, :vase, :window],
      rampage,
      "4 details, and found 4 of tomorrow's 4 traces.\nNo paradoxes. Every trace is found and caused. You arrest yourself, and are made Chief Inspector of Foregone Conclusions.",
    ),
    (
      [:cake, :vase],
      [],
      "2 details, and found 2 of tomorrow's 4 traces.\n1 paradox. Time has a ladder in it. The Yard will darn it, and stop the cost from your wages.",
    ),
    (
      [:clock, :vase, :window],
      [],
      "3 details, and found 3 of tomorrow's 4 traces.\n3 paradoxes. Time gives way. It will be Tuesday until further notice, and your name is on the form.",
    ),
  )

  expect report_on(rampage, examined, played).ends_with("You examined {ending}")
}

test "a slow, messy day that leaves the same clues ends with the same verdict" {
  messy: List<Action> = [
    :go(:parlour),
    :daub(:coal, :parlour_floor),
    :throw(:poker, :vase),
    :go(:garden),
    :hit(:begonias, :gnome),
    :go(:kitchen),
    :eat_cake,
    :go(:hall),
    :wait_until(17 * 60),
    :set_clock(9 * 60),
  ]
  examined = [Spot.cake, :clock, :vase]
  (_, tidy_verdict) = report_on(rampage, examined, rampage).cut_text("You examined")
  (_, messy_verdict) = report_on(rampage, examined, messy).cut_text("You examined")
  expect tidy_verdict is some(words) and words.contains("promoted") and messy_verdict == words
}

test "a photograph is explained by what had happened by then, each event once and in order" {
  script: List<Action> = [:go(:garden), :step_in(:begonias), :put(:gnome, :pond), :dance]
  photo = photo_after(1, [Action.go(:parlour)] + script)
  lived = replay([Action.go(:kitchen)] + script + [:pick_up(:gnome), :daub(:flowerpot, :pond)])
  expect photo_explained(lived, photo) == """
    Photograph 1 shows you in the garden at 9:25.
        At 9:10: You march up and down in the begonias until they lie flat. Your shoes are now muddy.
        At 9:15: You put the gnome in the pond. The goldfish ask no questions.
        At 9:20: You dance a solitary foxtrot round the garden, leaving muddy footprints.
    """
}

test "a photograph in the middle of a long walk is explained by the room that it shows" {
  photo = photo_after(1, [:dance, :dance, :go(:kitchen)])
  expect photo_explained(replay([:go(:study), :go(:garden)]), photo) == """
    Photograph 1 shows you in the kitchen at 9:15.
        At 9:10: You walk into the kitchen.
    """
}

test "finishing is the last action before a photograph, and the cat is told of only from noon" {
  time = each(12 * 60 - 1, 12 * 60)
  text =
    photo_explained(replay([:go(:kitchen)]), photo_after(1, [:go(:kitchen), :wait_until(time)]))
  expect text.contains("\n    At 9:05: You stand about, looking shrewd, until 6:00.")
  expect text.contains("\n    At 12:00: The cat") == (time == 12 * 60)
}

test "each failed photograph is one paradox, after the others" {
  var notes = notes_on(replay([:stop_clock]).house(), [:clock])
  notes.open(photo_after(3, [:dance, :dance, :go(:study)]))
  notes.open(photo_after(2, [:pick_up(:key), :put(:hat, :doormat)]))
  notes.open(photo_after(1, [:dance]))
  expect closing(notes, replay([:sing])).starts_with("""
    The photographs, explained:
    - Photograph 1 shows you in the hall at 9:05.
        At 9:00: You sing an aria, and attempt the top C. Somewhere, a dog howls.

    Paradoxes:
    - You saw: The clock has stopped at 9:00.
      But now: The clock is ticking.
        Nothing that you did changed it.
    - Photograph 2 shows you in the hall at 9:10.
      You saw: You're carrying the key. Your shoes are clean.
      But then: You're carrying nothing but your notebook. Your shoes are clean.
      You saw: The hat is under the doormat.
      But then: There is nothing under the doormat.
    - Photograph 3 shows you in the study at 9:15.
      But you were in the hall.

    Never examined
    """)
  expect closing(notes, replay([:sing])).contains("\n3 paradoxes.")
}
