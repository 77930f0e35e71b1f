// Chooses what a hint is about, advises on photographs, and puts the hint together. The advice on a
// clue comes from ways.stet, and the warning about the cat from cat.stet. All three draw on the
// notebook alone, and never on the case's own day.
import ./cat
import ./day { Day }
import ./hours
import ./house { House }
import ./manor { Spot }
import ./notebook { Notebook }
import ./photos { Photo }
import ./prose
import ./ways

pub fn for_today(notes: Notebook) -> Text {
  if not Spot.all.any(spot => notes.shimmers(spot)) {
    return "Nothing shimmers any more. SLEEP when you're ready."
  }

  "EXAMINE what shimmers, in each room. The more of tomorrow's traces you find, the better your report, and the busier your day."
}

// Unless a photograph has failed, a hint is one piece of advice and then any warnings.
pub fn for_tomorrow(notes: Notebook, lived: Day) -> Text {
  if notes.failed_photos(lived).first() is some(failed) and failed.news(lived) is some(news) {
    return "{news} UNDO your way back."
  }

  house = lived.house()
  cat_warning = cat.warning(notes, house)
  var time_warning: Text? = none
  var hint = if notes.photos_due(house).first() is some(photo) {
    for_photo(photo, house)
  } else if next_clue(notes, house) is some(spot) {
    time_warning = ways.time_warning(house)
    ways.advice(notes, house, spot)
  } else if cat_warning is none {
    all_clear(house)
  } else {
    "Every clue holds for now."
  }

  for warning in [cat_warning, time_warning] {
    if warning is some(text) { hint.add("\n{text}") }
  }

  hint
}

fn for_photo(photo: Photo, house: House) -> Text {
  due =
    "Photograph {photo.number} is due at {hours.text(photo.time())}, in the {photo.room().name}."
  untrue = photo.differences(house).map(((shown, _)) => shown)
  if untrue.is_empty() { return "{due} The rest of it is true for now." }
  "{due} Still to come true:{prose.bullets(untrue)}"
}

// Floors come last, since running other errands tends to tread on them.
fn next_clue(notes: Notebook, house: House) -> Spot? {
  notes.paradoxes(house).sorted_by(spot => spot.kind == :floor).first()
}

pub fn all_clear(house: House) -> Text {
  if cat.prowling_ground(house) is some(room) {
    return "Every clue holds for now, but the cat is loose in the {room.name}, and noon is still to come."
  }

  "Every clue holds. FINISH when you're ready."
}
