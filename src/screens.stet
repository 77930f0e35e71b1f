// What the game says when it isn't telling of an action.
import unicode
import ./cases { Case }
import ./day { Day }
import ./hints
import ./hours
import ./house { House }
import ./manor { Direction, Item, Room, Spot }
import ./notebook { Notebook }
import ./photos { Photo }
import ./prose

pub fn opening(case: Case) -> Text {
  times = case.photos().map(sealed => hours.text(sealed.time()))
  """
    TOMORROW'S FOOTPRINTS
    Case {case.number}: {case.incident.title}

    The telegram said SOMETHING DREADFUL WILL HAVE HAPPENED TO THE {unicode.upper(case.incident.spot.noun)} STOP COME YESTERDAY. So here you are at Foregone Manor, a day early, and the evidence has got here first.

    Whatever you EXAMINE today has to be true at six tomorrow evening, even if it's only that a thing is unharmed. Whatever you don't examine is free. When you've seen as much as you dare, SLEEP. (HELP lists the commands.)

    Three sealed photographs came with the telegram, taken tomorrow at {times[0]}, {times[1]} and {times[2]}. EXAMINE PHOTO 1, 2 or 3, and that moment has to come true as well.
    """
}

pub const dawn = """
  TOMORROW

  Nine o'clock. The house is spotless, the family is out until six, and no criminal has turned up. It dawns on you who is going to have to do it all.

  Each action takes five minutes. At noon the cat will wreck something wherever he's loose, and just now he's in the kitchen with the cake. NOTES shows what has to come true, HINT suggests how, and FINISH skips to the evening.
  """

pub const help = """
  Any time
    LOOK, EXAMINE CLOCK (or X CLOCK), X FLOOR, X ALL, X POKER
    GO TO KITCHEN, or NORTH, SOUTH, EAST, WEST, UP, DOWN
    MAP, NOTES, INVENTORY, HINT, HELP, QUIT
  Today
    EXAMINE PHOTO 1, 2 or 3 opens a photograph, which then has to come true
    SLEEP ends the investigation
  Tomorrow, for example
    TAKE KEY, DROP KEY, PUT HAT ON STATUE, OPEN SAFE
    KICK VASE, HIT WINDOW WITH POKER, THROW KIPPER AT CAKE
    SPILL FLOUR, DRAW ON PORTRAIT WITH INK, WRITE BOO ON MIRROR WITH JAM
    STEP IN POND, WIPE FEET, MOP FLOOR, RUN BATH
    STOP CLOCK, SET CLOCK TO 3:15, WIND CLOCK, WAIT UNTIL 10:30
    SING, DANCE, PLAY PIANO, EAT CAKE, FEED CAT
    UNDO takes back an action
    FINISH lets the day run out, and brings the report
  """

pub const map = """
             bathroom
                | (upstairs)
    study ---- hall ---- parlour
                |           |
             kitchen ---- garden
  """

// The shimmer says only where to look. It binds nothing, so the detective may walk on by.
pub fn room_today(here: Room, notes: Notebook) -> Text {
  shimmering = here.spots().filter(spot => notes.shimmers(spot))
  shimmer = if shimmering.is_empty() {
    ""
  } else {
    "\nTomorrow shimmers about {prose.listing(shimmering.map(spot => spot.noun))}."
  }

  room(House { here }) + shimmer
}

pub fn room(house: House) -> Text {
  "{unicode.upper(house.here.name)}\n{prose.room(house.here)}\n{surroundings(house)}"
}

pub fn surroundings(house: House) -> Text {
  exits =
    Direction.all.filter_map(way => house.here.beyond(way).map(next => "{next.name} ({way.name})"))
  loose = house.items_at(:loose(house.here))
  things = if loose.is_empty() { "" } else { "Lying about just now: {prose.names(loose)}.\n" }
  "{things}Exits: {exits.join(", ")}."
}

pub fn item(house: House, which: Item) -> Text {
  "{prose.item(which)}\nJust now: {prose.whereabouts(which, house.place_of(which))}"
}

pub fn photo(which: Photo) -> Text { which.caption() + prose.bullets(which.sentences()) }

const no_clues = "Your notebook is empty, so tomorrow is entirely free."

pub fn clues_today(notes: Notebook) -> Text {
  var lists = List<Text>()
  if not notes.clues.is_empty() {
    lists.push("At six tomorrow evening:{bullets(notes, notes.clues)}")
  }

  lists.append(notes.photos.map(opened => photo(opened)))
  if lists.is_empty() { no_clues } else { lists.join("\n") }
}

// What's left to do comes last, where it's nearest to the prompt.
pub fn clues_tomorrow(notes: Notebook, lived: Day) -> Text {
  unmet = notes.paradoxes(lived.house())
  met = notes.clues.filter(spot => not unmet.has(spot))
  var lists = List<Text>()
  if not met.is_empty() {
    lists.push("True now, and has to be true at six:{bullets(notes, met)}")
  }

  if not unmet.is_empty() {
    lists.push("Has to come true by six:{bullets(notes, unmet)}")
  }

  lists.append(notes.photos.map(opened => opened.news(lived) else photo(opened)))
  if lists.is_empty() { no_clues } else { lists.join("\n") }
}

fn bullets(notes: Notebook, spots: [Spot]) -> Text {
  prose.bullets(spots.map(spot => prose.detail(notes.foreseen, spot)))
}

// Remarks on the clues that an action has made true, or spoiled, and on the photographs whose time
// it has reached.
pub fn progress(notes: Notebook, before: House, lived: Day) -> Text {
  after = lived.house()
  (were, are) = (notes.paradoxes(before), notes.paradoxes(after))
  var text = ""
  for spot in notes.clues {
    if were.has(spot) and not are.has(spot) { text.add("\n* Just as you saw it: the {spot.noun}.") }
    if are.has(spot) and not were.has(spot) {
      text.add("\n* Time creaks. That's not how you saw the {spot.noun}.")
    }
  }

  were_due = notes.photos_due(before)
  for opened in were_due {
    if opened.news(lived) is some(news) { text.add("\n* Click. {news}") }
  }

  was_unmet = not were.is_empty() or not were_due.is_empty()
  is_met = are.is_empty() and notes.photos.all(opened => opened.outcome(lived) == :right)
  if was_unmet and is_met and after.now < hours.evening { text.add("\n* {hints.all_clear(after)}") }

  text
}
