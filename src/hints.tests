import random
import ./cases
import ./helpers { notes_on, replay }
import ./player { day_after_typing }

test "a hint about a floor comes after any other" {
  notes = notes_on(replay([:go(:study), :daub(:ink, :study_floor), :sing]).house(), [
    :study_floor,
    :window,
  ])
  expect for_tomorrow(notes, Day.new()).starts_with("Still to come true: The window is smashed.\n")
}

test "when the hint says to finish, finishing leaves no paradox" (seed: u64) {
  var rng = random.new(seed), lived = Day.new()
  helpers.potter(edit rng, edit lived, rng.below(80))
  notes = notes_on(lived.house(), Spot.all)
  hint = for_tomorrow(notes, lived)
  lived.finish()
  expect hint.starts_with("Every clue holds")
  if hint.contains("FINISH") { expect notes.paradoxes(lived.house()).is_empty() }
}

// Returns the hint when the first two photographs of case 12 are open.
fn photo_advice(lines: Str) -> Text {
  case = cases.generate(12)
  var notes = notes_on(case.evening(), [:portrait])
  for photo in case.photos()[..2] { notes.open(photo) }
  for_tomorrow(notes, day_after_typing(lines))
}

test photo_advice {
  ""                                 => "Photograph 1 is due at 9:40, in the parlour. Still to come true:\n  - You're carrying the mop. Your shoes are clean.\n  - The vase is smashed."
  "u, take mop, d, e, sing, w"       => "Photograph 1 is due at 9:40, in the parlour. The rest of it is true for now."
  "u, take mop, d, e, sing, wait 15, drop mop" => "Photograph 2 is due at 10:20, in the study. Still to come true:\n  - You're carrying the mop. Your shoes are clean."
  "wait until 9:40"                  => "Photograph 1 didn't come out as you saw it. UNDO your way back."
  "wait until 5:55"                  => "Photograph 1 didn't come out as you saw it. UNDO your way back."
  "u, take mop, d, e, sing, wait 60" => "Photograph 2 didn't come out as you saw it. UNDO your way back."
  "u, take mop, d, e, sing, wait 15, w, w, wait 30" => "Still to come true: The portrait has a moustache of soot.\nDRAW on it, or THROW and hope. The coal is in the parlour."
}
