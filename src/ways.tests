import random
import ./cases
import ./day { Day }
import ./helpers { notes_on, replay }
import ./hints { for_tomorrow }
import ./house { Trace }
import ./player { day_after_typing, errand, see_to_cat, type_in, walk_to }

// Returns the advice about one clue, after some lines have been typed.
fn clue_advice(spot: Spot, wanted: Trace, lines: Str) -> Text {
  var foreseen = House {}
  foreseen.move(:ruby, :carried)
  if wanted is :holding(item) {
    foreseen.move(item, :inside(spot))
  } else {
    foreseen.mark(spot, wanted)
  }

  hint = for_tomorrow(notes_on(foreseen, [spot]), day_after_typing(lines))
  hint.trim_prefix("Still to come true: {prose.trace(spot, wanted)}\n")
}

test clue_advice {
  :vase, :ruined, ""                                     => "KICK it. Or THROW something hard at it."
  :vase, :ruined, "s, take cat, n, e, drop cat"          => "KICK it. Or THROW something hard at it. Or leave it to the cat, who's loose there."
  :vase, :ruined, "s, take cat, n, e, wait until noon, drop cat" => "KICK it. Or THROW something hard at it."
  :cake, :ruined, ""                                     => "KICK it. Or THROW something hard at it."
  :cake, :nibbled, ""                                    => "EAT some. Or leave it to the cat, who's loose there."
  :cake, :nibbled, "s, take cat"                         => "EAT some."
  :cake, :nibbled, "s, kick cake"                        => "There's no mending that, unless you UNDO your way back."
  :safe, :plain, ""                                      => "First OPEN the safe, with the key or the poker."
  :safe, :plain, "take key, w, open safe"                => "First TAKE the ruby, which is there now."
  :safe, :holding(:ink), "take key, w, open safe, take ruby" => "PUT it there. The ink is in the study."
  :pond, :holding(:ruby), ""                             => "First OPEN the safe, with the key or the poker."
  :pond, :holding(:hat), ""                              => "PUT it there. The hat is in the hall. Or THROW it there."
  :pond, :holding(:cat), ""                              => "PUT it there. The cat is in the kitchen."
  :hall_floor, :footprints(:water), ""                   => "SPILL some there, DANCE in it, and WIPE your FEET. The jug is in the bathroom. Or STEP IN the pond, and then walk straight in or DANCE there. Or STEP IN the bath, and then walk straight in or DANCE there."
  :study_floor, :footprints(:mud), ""                    => "SPILL some there, DANCE in it, and WIPE your FEET. The flowerpot is in the garden."
  :study_floor, :footprints(:ink), "w, spill ink"        => "DANCE in what's spilt there, and WIPE your FEET."
  :study_floor, :footprints(:jam), "w, spill ink"        => "First MOP up what's spilt there. The mop is in the bathroom."
  :study_floor, :spill(:soot), ""                        => "SPILL it there, and then WIPE your FEET if you don't want a trail. The coal is in the parlour."
  :study_floor, :plain, "w, spill ink"                   => "MOP it. The mop is in the bathroom."
  :portrait, :moustache(:jam), "s, take jam"             => "DRAW on it, or THROW and hope. You have the jam."
  :mirror, :writing("BOO", :ink), ""                     => "WRITE those very words on it. The ink is in the study."
  :clock, :stopped(10 * 60), "wait until 9:59"           => "WAIT UNTIL then in the hall, and STOP it. Or SET it with the key, which is cheating."
  :clock, :stopped(10 * 60), "wait until 9:50, w"        => "STOP it as soon as you can get to it. Or SET it with the key, which is cheating."
  :clock, :stopped(10 * 60), "wait until 9:51, w"        => "SET it with the key, which is cheating."
  :clock, :stopped(10 * 60), "stop clock"                => "SET it with the key, which is cheating."
  :clock, :stopped(6 * 60), ""                           => "SET it with the key, which is cheating."
  :clock, :plain, "stop clock"                           => "WIND it, with the key."
  :clock, :plain, "stop clock, s, take cat, n, drop cat" => "WIND it, with the key.\nMind the cat, who's loose in the hall, and will get at the clock at noon. TAKE him before then."
  :clock, :stopped(0), "s, take cat, n, drop cat"        => "SET it with the key, which is cheating. Or leave it to the cat, who's loose there."
  :clock, :stopped(60), "s, take cat, n, drop cat"       => "SET it with the key, which is cheating.\nMind the cat, who's loose in the hall, and will get at the clock at noon. TAKE him before then."
  :mirror, :writing("BOO", :ink), "s, take cat, n, u, drop cat" => "WRITE those very words on it. The ink is in the study.\nMind the cat, who's loose in the bathroom, and will get at the mirror at noon. TAKE him before then."
  :vase, :ruined, "wait until 5:55"                      => "KICK it. Or THROW something hard at it.\nIt's getting late. If there isn't time before six, UNDO your way back."
}

// Does as the hint says, like a player with no ideas of their own. This fails if a line is refused.
fn Day.follow(edit self, way: Way, spot: Spot, wanted: Trace) {
  (room, noun) = (spot.room, spot.noun)
  hands = if wanted is :stopped(dial) { hours.dial_text(dial) } else { "" }
  words = if wanted is :writing(message, _) { message } else { "" }
  match way {
    :undo => while @house().trace(spot) is :ruined | :nibbled { expect @undo() }
    :open_safe => {
      // The hint offers both tools, so half of the spots try each.
      tool = if Int(spot) % 2 == 0 { "key" } else { "poker" }
      errand(edit self, :study, "open the safe with the {tool}", tool)
    }
    :take_out(item) => errand(edit self, room, "take the {item.name}")
    :mop_first | :mop => errand(edit self, room, "mop the {noun}", "mop")
    :kick => errand(edit self, room, "kick the {noun}")
    :throw_something => errand(edit self, room, "throw the gnome at the {noun}", "gnome")
    :leave_to_cat => type_in(edit self, "wait until noon")
    :eat => errand(edit self, room, "eat the {noun}")
    :put(item) => errand(edit self, room, "put the {item.name} in the {noun}", item.name)
    :throw_in(item) => errand(edit self, room, "throw the {item.name} at the {noun}", item.name)
    :dance => {
      errand(edit self, room, "dance")
      type_in(edit self, "wipe my feet")
    }
    :spill_and_dance(stain) => {
      errand(edit self, room, "spill some {stain.name}", stain.name)
      type_in(edit self, "dance")
      type_in(edit self, "wipe my feet")
    }
    :walk_from(source) => {
      errand(edit self, source.room, "step in the {source.noun}")
      if source.room == room { type_in(edit self, "dance") } else { walk_to(edit self, room) }
    }
    :spill(stain) => {
      errand(edit self, room, "spill {stain.name}", stain.name)
      type_in(edit self, "wipe my feet")
    }
    :draw(stain) => {
      // The hint offers both verbs, so even minutes try one, and odd minutes the other.
      verb = if @house().now % 2 == 0 { "draw with" } else { "throw" }
      errand(edit self, room, "{verb} {stain.name} on the {noun}", stain.name)
    }
    :write(stain) =>
      errand(edit self, room, "write {words} on the mirror in {stain.name}", stain.name)
    :stop_on_arrival => errand(edit self, room, "stop the clock")
    :wait_and_stop => {
      errand(edit self, :hall, "wait until {hands}")
      type_in(edit self, "stop the clock")
    }
    :set_clock => errand(edit self, room, "set the clock to {hands}", "key")
    :wind_clock => errand(edit self, room, "wind the clock", "key")
  }
}

fn has_worked(way: Way, house: House, spot: Spot, wanted: Trace) -> Bool {
  match way {
    :undo => house.trace(spot) is not :ruined | :nibbled
    :open_safe => house.is_safe_unlocked
    :take_out(_) | :mop_first => house.trace(spot) == :plain
    else => house.trace(spot) == wanted
  }
}

fn is_past_mending(notes: Notebook, house: House, spot: Spot) -> Bool {
  house.trace(spot) is :ruined | :nibbled
    and notes.foreseen.trace(spot) != :ruined
    and notes.foreseen.trace(spot) != house.trace(spot)
}

fn Day.is_cats_work(self, spot: Spot) -> Bool {
  @cause_of(spot) is some(at) and @diary[at].origin is :unbidden
}

// A way may only go wrong through the cat or the hour, and then the hint has to have warned of it.
fn expect_it_works(notes: Notebook, lived: Day, spot: Spot, way: Way) {
  (wanted, warned) = (notes.foreseen.trace(spot), for_tomorrow(notes, lived))
  var tried = copy lived, was_refused = false
  tried.follow(way, spot, wanted) catch _ { was_refused = true }
  is_excused = (tried.is_over() and warned.contains("getting late"))
    or (tried.is_cats_work(spot)
      and (tried.house().trace(spot) == wanted or warned.contains("get at the {spot.noun}")))
  did_work = not was_refused and has_worked(way, tried.house(), spot, wanted)
  expect (spot, way, did_work or is_excused) == (spot, way, true)
  for clue in notes.clues.filter(clue => is_past_mending(notes, tried.house(), clue)) {
    expect is_past_mending(notes, lived.house(), clue)
      or (tried.is_cats_work(clue) and warned.contains("get at the {clue.noun}"))
  }
}

test "the longest errand can be run without a warning until ten past five" {
  notes = notes_on(
    replay([
      :go(:bathroom),
      :pick_up(:jug),
      :go(:hall),
      :go(:parlour),
      :go(:garden),
      :daub(:jug, :garden_path),
      :dance,
    ]).house(),
    [:garden_path],
  )
  var lived = Day.new()
  walk_to(edit lived, :garden)
  lived.act(:wait_until(each(17 * 60 + 10, 17 * 60 + 11, 17 * 60 + 15)))
  expect for_tomorrow(notes, lived).contains("getting late") == (lived.house().now > 17 * 60 + 10)
  expect_it_works(notes, lived, :garden_path, :spill_and_dance(:water))
}

// Makes up clues and half a day, and follows every way that's offered to every unmet clue.
fn follow_every_hint(seed: u64) -> List<Way> {
  var rng = random.new(seed), foretold = Day.new(), lived = Day.new(), followed = List<Way>()
  helpers.potter(edit rng, edit foretold, rng.below(150))
  foreseen = if rng.below(2) == 0 {
    cases.generate(1 + rng.below(cases.count)).evening()
  } else {
    foretold.house()
  }

  notes = notes_on(foreseen, rng.sample(Spot.all, rng.between(1, Spot.all.size)))
  helpers.potter(edit rng, edit lived, rng.below(helpers.pick(edit rng, [10, 50, 150])))
  for spot in notes.paradoxes(lived.house()) {
    for way in ways_to_cause(notes, lived.house(), spot) {
      expect_it_works(notes, lived, spot, way)
      followed.push(way)
    }
  }

  followed
}

test "on three thousand days, every hint can be followed, and ruins no other clue" {
  set_time_limit(120s)
  var kinds = Set<Text>()
  for seed in 0..3000 {
    for way in follow_every_hint(u64(seed)) { kinds.add("{way}".cut('(').0) }
  }

  expect kinds.size == 21  // Each kind of way came up.
}

test "on any day, every hint can be followed" (seed: u64) { _ = follow_every_hint(seed) }

// Plays a day by asking for one hint after another, and taking the first way that each offers.
fn paradoxes_after_hints(notes: Notebook) -> List<Spot> {
  var lived = Day.new()
  for _ in 0..100 {
    hint = for_tomorrow(notes, lived)
    if see_to_cat(edit lived, hint) { continue }
    spot = notes.paradoxes(lived.house())
        .first_where(spot => hint.contains(prose.detail(notes.foreseen, spot)))
      else break
    wanted = notes.foreseen.trace(spot)
    lived.follow(ways_to_cause(notes, lived.house(), spot)[0], spot, wanted) catch _ {
      // A line may only be refused because the cat has just done the job.
      expect lived.is_cats_work(spot) and lived.house().trace(spot) == wanted
    }
  }

  lived.finish()
  notes.paradoxes(lived.house())
}

test "the hints say how to keep the cat from the cake" {
  notes = notes_on(cases.generate(each(4, 8)).evening(), Spot.all)
  expect paradoxes_after_hints(notes) == []
}

test "every case is solved by following its hints, with everything examined" {
  set_time_limit(240s)
  for number in 1..=cases.count {
    notes = notes_on(cases.generate(number).evening(), Spot.all)
    expect (number, paradoxes_after_hints(notes)) == (number, [])
  }
}

test "a case is solved by following its hints, whatever was examined" (
  number: cases.Number,
  examined: List<Spot>,
) {
  expect paradoxes_after_hints(notes_on(cases.generate(number).evening(), examined)) == []
}
