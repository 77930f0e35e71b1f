// What the cat is going to do at noon, and the warning that a hint gives of it. The mischief itself
// is in damage.stet.
import ./actions
import ./day
import ./hours
import ./house { House }
import ./manor { Item, Room, Spot }
import ./notebook { Notebook }
import ./photos { Photo }

// Returns none unless he's set to spoil a clue or an opened photograph.
pub fn warning(notes: Notebook, house: House) -> Text? {
  var at_risk = notes.clues.filter(spot => will_spoil(notes.foreseen, house, spot))
  for photo in notes.photos.filter(photo => photo.time() >= hours.noon) {
    at_risk.append(photo.room().spots().filter(spot => will_spoil(photo.scene, house, spot)))
  }

  spot = try at_risk.first()
  remedy = remedy_wording(choose_remedy(notes, house, spot.room))
  "Mind the cat, who's loose in the {spot.room.name}, and will get at the {spot.noun} at noon. {remedy}"
}

fn will_spoil(foreseen: House, house: House, spot: Spot) -> Bool {
  wanted = foreseen.trace(spot)

  // A stopped clock is safe from him only until it's wound.
  if spot == :clock and wanted == :plain { return prowling_ground(house) == :hall }
  damage = after_mischief(house).trace(spot)
  damage != house.trace(spot) and damage != wanted and wanted != :ruined
}

// Returns the room where the cat will do his mischief, if that's still to come.
pub fn prowling_ground(house: House) -> Room? {
  if house.now < hours.noon and house.place_of(:cat) is :loose(room) { room } else { none }
}

// Returns the house as it will be once the cat has had his turn, if nothing else is done.
pub fn after_mischief(take house: House) -> House {
  if house.now < hours.noon {
    house.now = hours.noon
    _ = actions.let_cat_prowl(edit house)
  }

  house
}

// What to do about the cat.
type Remedy =
  | undo
  | take_now
  | take_for(photos.Number)
  | needed_later(photos.Number)
  | take_after(photos.Number)
  | take_at_a_risk

spec fn is_in_view(photo: Photo, item: Item) -> Bool {
  photo.scene.place_of(item) == :carried or any spot: Spot {
    spot.room == photo.scene.here and photo.scene.place_of(item) == :inside(spot)
  }
}

// Fetching or carrying the cat can spoil a photograph, so unless one shows him, that's only
// advised for after the last.
fn choose_remedy(notes: Notebook, house: House, room: Room) -> Remedy {
  // He's never to be left for later while a photograph that shows him is still to be taken.
  claim if result is :take_after(_) {
    every photo in notes.photos { photo.scene.now <= house.now or not is_in_view(photo, :cat) }
  }

  if day.arrival_in(house, room) >= hours.noon { return :undo }
  due = notes.photos_due(house)
  if due.find_where(photo => photo.shows(:cat)) is some(at) {
    return if at == 0 { :take_for(due[at].number) } else { :needed_later(due[at].number) }
  }

  last = due.last() else return :take_now
  if day.arrival_in(last.scene, room) >= hours.noon { return :take_at_a_risk }
  :take_after(last.number)
}

fn remedy_wording(remedy: Remedy) -> Text {
  match remedy {
    :undo => "UNDO until there's time to TAKE him."
    :take_now => "TAKE him before then."
    :take_for(number) => "TAKE him before then. He's needed for photograph {number}."
    :needed_later(number) =>
      "He's needed for photograph {number}, but taking him may spoil an earlier one."
    :take_after(number) =>
      "TAKE him before then. Leave that until photograph {number} has come out."
    :take_at_a_risk => "Taking him would stop that, but may spoil a photograph."
  }
}
