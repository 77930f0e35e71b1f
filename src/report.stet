// The closing report, which explains each clue by the day's diary and lists the paradoxes.
import ./day { Day, Event }
import ./hours
import ./house { House }
import ./manor { Spot }
import ./notebook { Notebook }
import ./photos { Photo }
import ./prose

pub fn closing(notes: Notebook, lived: Day) -> Text {
  house = lived.house()
  paradoxes = notes.paradoxes(house)
  kept = notes.clues.filter(spot => not paradoxes.has(spot))
  caused = kept.filter(spot => lived.cause_of(spot) is not none)
  unseen = Spot.all.filter(spot => not notes.clues.has(spot) and house.is_disturbed(spot))
  failed = notes.failed_photos(lived)
  right = notes.photos.filter(photo => photo.outcome(lived) == :right)

  [
    section(
      "The clues, explained",
      caused.sorted_by(spot => lived.cause_of(spot) else 0).map(spot => explained(lived, spot)),
    ),
    section(
      "True because you left well alone",
      kept.filter(spot => not caused.has(spot)).map(spot => prose.detail(house, spot)),
    ),
    section("The photographs, explained", right.map(photo => photo_explained(lived, photo))),
    section(
      "Paradoxes",
      paradoxes.map(spot => contradicted(notes, lived, spot))
        + failed.map(photo => photo_contradicted(lived, photo)),
    ),
    section(
      "Never examined, and so nobody's business",
      unseen.map(spot => prose.detail(house, spot)),
    ),
    verdict(notes, paradoxes.size + failed.size),
  ].join("")
}

fn section(heading: Str, entries: [Text]) -> Text {
  if entries.is_empty() { return "" }
  "{heading}:\n{entries.map(entry => "- {entry}\n").join("")}\n"
}

fn explained(lived: Day, spot: Spot) -> Text {
  prose.detail(lived.house(), spot) + history(lived, spot)
}

fn contradicted(notes: Notebook, lived: Day, spot: Spot) -> Text {
  "You saw: {prose.detail(notes.foreseen, spot)}\n  But now: {explained(lived, spot)}"
}

fn photo_explained(lived: Day, photo: Photo) -> Text {
  so_far = lived.until(photo.time())
  var events = photo.room().spots().flat_map(spot => causes(so_far, spot))
  if so_far.diary.find_last_where(event => event.origin is not :unbidden) is some(last) {
    events.push(last)
  }

  events.sort()
  events.dedup()
  photo.caption() + events.map(at => retold(so_far.diary[at])).join("")
}

fn photo_contradicted(lived: Day, photo: Photo) -> Text {
  house = lived.house_at(photo.time())
  var text = photo.caption()
  if house.here != photo.room() { return "{text}\n  But you were in the {house.here.name}." }
  for (shown, actual) in photo.differences(house) {
    text.add("\n  You saw: {shown}\n  But then: {actual}")
  }

  text
}

fn history(lived: Day, spot: Spot) -> Text {
  events = causes(lived, spot)
  if events.is_empty() { return "\n    Nothing that you did changed it." }
  events.map(at => retold(lived.diary[at])).join("")
}

// Returns the positions in the diary of the events that explain a spot. Footprints take two: the
// one that dirtied the shoes, and the one that trod.
fn causes(lived: Day, spot: Spot) -> List<Int> {
  at = lived.cause_of(spot) else return []
  if lived.house().trace(spot) is not :footprints(_) { return [at] }
  soiling = lived.soiling_before(at) else panic("footprints come from shoes that were dirtied")
  if soiling == at { [at] } else { [soiling, at] }
}

fn retold(event: Event) -> Text { "\n    At {hours.text(event.time)}: {event.story}" }

// This isn't told how the day went, so the time taken and the means used can't count.
fn verdict(notes: Notebook, paradox_count: Size) -> Text {
  traces = Spot.all.filter(spot => notes.foreseen.is_disturbed(spot))
  found = traces.count(spot => notes.clues.has(spot))
  opened = notes.photos.size
  var tally = "You examined {notes.clues.size.with_noun("detail", "details")}, and found {found} of tomorrow's {traces.size} traces."
  if opened > 0 {
    tally.add("\nYou opened {opened} of the {photos.count} photographs.")
  }

  outcome = if paradox_count == 0 {
    "No paradoxes"
  } else {
    paradox_count.with_noun("paradox", "paradoxes")
  }

  "{tally}\n{outcome}. {rank(paradox_count, found, traces.size, opened).standing}"
}

// These go from the worst to the best.
table Rank     | standing: Str {
  disgraced    | "Time gives way. It will be Tuesday until further notice, and your name is on the form."
  fined        | "Time has a ladder in it. The Yard will darn it, and stop the cost from your wages."
  idle         | "You saw nothing, so nothing could go wrong. The Yard wonders why it sent you."
  constable    | "Time holds, though you didn't lean on it much. You remain a Constable."
  inspector    | "Time holds. You name yourself as the culprit, and are promoted to Inspector."
  chief        | "Every trace is found and caused. You arrest yourself, and are made Chief Inspector of Foregone Conclusions."
  commissioner | "Every trace is found and caused, and the camera cannot lie. You are made Commissioner of Foregone Conclusions."
}

fn rank(paradox_count: Size, found: Size, total: Size, opened: Size) -> Rank {
  // The top two ranks are for a perfect game, and the photographs decide between them.
  claim (result is :chief | :commissioner) == (paradox_count == 0 and found == total and found > 0)
  claim if result is :chief | :commissioner { (result == :commissioner) == (opened == 3) }

  // A paradox is worse than any game without one.
  claim (Int(result) < Int(Rank.idle)) == (paradox_count > 0)

  if paradox_count > 2 { return :disgraced }
  if paradox_count > 0 { return :fined }
  if found == 0 {
    return if opened == 0 { :idle } else { :constable }
  }

  if found == total {
    return if opened == photos.count { :commissioner } else { :chief }
  }

  if found * 2 >= total { :inspector } else { :constable }
}

// Nobody loses rank by finding another trace, by mending a paradox, or by making another photograph
// come true.
pub proof fn doing_better_never_ranks_lower(
  paradoxes: Size,
  fewer: Size,
  found: Size,
  more: Size,
  total: Size,
  opened: Size,
  more_opened: Size,
) {
  require fewer <= paradoxes and found <= more <= total and opened <= more_opened <= photos.count

  claim Int(rank(paradoxes, found, total, opened)) <= Int(rank(fewer, more, total, more_opened))
}
