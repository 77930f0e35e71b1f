import random
import ./day { Day }
import ./helpers { notes_on }
import ./hints { for_tomorrow }
import ./player { day_after_typing, errand, see_to_cat, type_in, walk_to }
import ./vocabulary

// Returns what the hint says of the cat, given a photograph of the end of one day, and another day.
// The only clue there can be is that the cake is untouched.
fn cat_advice(has_clue: Bool, foretold: Str, lines: Str) -> Text {
  var notes = notes_on(House {}, if has_clue { [:cake] } else { [] })
  notes.open(Photo { number: 3, scene: day_after_typing(foretold).house() })
  hint = for_tomorrow(notes, day_after_typing(lines))
  hint.cut_text("\nMind the cat, who's loose in the kitchen, and will get at the cake at noon. ").1
    else ""
}

test cat_advice {
  true, "wait until 11:50", ""                                      => "TAKE him before then. Leave that until photograph 3 has come out."
  true, "wait until 11:55", ""                                      => "Taking him would stop that, but may spoil a photograph."
  true, "wait until 11:50", "wait until 11:50"                      => "TAKE him before then."
  true, "wait until 1:00", "wait until 11:55"                       => "UNDO until there's time to TAKE him."
  false, "s, put cat in teapot, wait until noon", ""                => "TAKE him before then. He's needed for photograph 3."
  false, "s, take cat, e, put cat in pond, w, wait until noon", ""  => "Taking him would stop that, but may spoil a photograph."
  false, "s, take cat, wait until 1:00", "wait until 11:55"         => "UNDO until there's time to TAKE him."
  false, "s, put cat in teapot, wait until 11:59", ""               => ""
  false, "s, put cat in teapot, wait until 1:00", "s, take cat"     => ""
  false, "s, put cat in teapot, wait until 1:00", "wait until noon" => ""
  false, "s, put cat in teapot, n, wait until 1:00", ""             => ""
  false, "s, wait until noon", ""                                   => ""
}

test "wherever the cat and I are, and however late, the hints keep him from every clue" {
  var lived = Day.new()
  errand(edit lived, each(Room.all), "drop the cat", "cat")
  errand(edit lived, each(Room.all), "wait until 11:{each(39..60)}")
  notes = notes_on(House {}, Spot.all)
  while see_to_cat(edit lived, for_tomorrow(notes, lived)) {}
  lived.finish()
  expect notes.paradoxes(lived.house()) == []
}

test "wherever and whenever a photograph is due, the advice to take the cat never costs it" {
  var foretold = Day.new(), notes = notes_on(House {}, Spot.all)
  errand(edit foretold, each(Room.all), "drop the cat", "cat")
  walk_to(edit foretold, each(Room.all))
  var lived = copy foretold
  wait = "wait until 11:{each(39..60)}"
  type_in(edit foretold, wait)
  photo = Photo { number: 1, scene: foretold.house() }
  notes.open(photo)
  hint = for_tomorrow(notes, lived)
  expect hint.contains("Mind the cat")
  if not hint.contains("TAKE") { return }
  if hint.contains("until photograph 1 has come out") { type_in(edit lived, wait) }
  expect see_to_cat(edit lived, hint)
  lived.finish()
  expect photo.outcome(lived) == :right and notes.paradoxes(lived.house()) == []
}

// Takes three photographs of one day that's much taken up with the cat, opens some, and asks for a
// hint after each of its actions. Returns each piece of advice that says he's needed.
fn pose_with_the_cat(seed: u64) -> List<Text> {
  var rng = random.new(seed), days: List<Day> = [day_after_typing("s")]
  while days.size < 40 {
    var next = copy days[days.size - 1]
    spot = helpers.pick(edit rng, next.house().here.spots())
    room = helpers.pick(edit rng, Room.all)
    choices: List<actions.Action> = [:pick_up(:cat), :drop(:cat), :put(:cat, spot), :go(room)]
    next.act(helpers.pick(edit rng, choices)) catch _ { continue }
    days.push(next)
  }

  var notes = notes_on(House {}, Spot.all), given = List<Text>()
  for number in 1..=3 {
    scene = days[13 * number - rng.below(13)].house()
    if rng.below(4) > 0 { notes.open(Photo { number, scene }) }
  }

  for lived in days {
    hint = for_tomorrow(notes, lived)
    remedy = hint.cut_text(" at noon. ").1 else continue
    :loose(room) = lived.house().place_of(:cat) else panic("only a loose cat is warned of")
    due = notes.photos.filter(photo => photo.outcome(lived) == :due)
    of_cat = due.filter(photo => photo.sentences().any(line => vocabulary.words(line).has("cat")))
    if day.arrival_in(lived.house(), room) >= 12 * 60 {
      expect remedy == "UNDO until there's time to TAKE him."
    } else if of_cat.min_by(photo => photo.time()) is some(first) {
      expect remedy
        == if due.any(photo => photo.time() < first.time()) {
          "He's needed for photograph {first.number}, but taking him may spoil an earlier one."
        } else {
          "TAKE him before then. He's needed for photograph {first.number}."
        }

      given.push(remedy)
    } else {
      expect not remedy.contains("needed")
    }
  }

  given
}

test "the warning names the earliest due photograph that shows the cat, unless it's too late" {
  var kinds = Set<Text>()
  for seed in 0..500 { kinds.extend(pose_with_the_cat(u64(seed))) }
  expect kinds.size == 5  // Any photograph can be the next, and the last two can be a later one.
}
