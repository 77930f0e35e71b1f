// Advice on bringing a clue about. It draws on the notebook alone, and never on the case's own day.
import ./hours
import ./house { House, Trace }
import ./manor { Item, Spot, Stain }
import ./notebook { Notebook }
import ./prose

pub const for_today = "EXAMINE what shimmers, in each room. The more of tomorrow's traces you find, the better your report, and the busier your day."

pub fn for_tomorrow(notes: Notebook, house: House) -> Text {
  // Floors come last, since running other errands tends to tread on them.
  unmet = notes.paradoxes(house).sorted_by(spot => spot.kind == :floor)
  spot = unmet.first() else return all_clear(house)
  wanted = notes.foreseen.trace(spot)
  "Still to come true: {prose.trace(spot, wanted)}\n{advice(house, spot, wanted)}"
}

pub fn all_clear(house: House) -> Text {
  if house.now < hours.noon and house.place_of(:cat) is :loose(room) {
    return "Every clue holds for now, but the cat is loose in the {room.name}, and noon is still to come."
  }

  "Every clue holds. FINISH when you're ready."
}

fn advice(house: House, spot: Spot, wanted: Trace) -> Text {
  match (wanted, house.trace(spot)) {
    (:ruined, _) => "Kick it, throw something at it, or leave it to the cat."
    (_, :ruined | :nibbled) => "There's no mending that, unless you UNDO your way back."
    (_, :holding(item)) => "First TAKE the {item.name}, which is there now."
    (:holding(item), _) =>
      "PUT it there, or THROW it. {prose.whereabouts(item, house.place_of(item))}"
    (:footprints(stain), :spill(spilt)) => if stain == spilt {
      "DANCE in what's spilt there."
    } else {
      "First MOP up what's spilt there."
    }
    (:footprints(stain), _) => "Dirty your shoes, and walk in or DANCE. They'll mark two floors. {soiling(stain)} {source(house, stain)}"
    (:spill(stain), _) =>
      "SPILL it there, and then WIPE your FEET if you don't want a trail. {source(house, stain)}"
    (:moustache(stain), _) => "DRAW on it, or THROW and hope. {source(house, stain)}"
    (:writing(_, stain), _) => "WRITE those very words on it. {source(house, stain)}"
    (:stopped(_), _) => "WAIT UNTIL then and STOP it, or cheat, and SET it with the key."
    (:nibbled, _) => "EAT some, or let the cat."
    (:plain, :stopped(_)) => "WIND it, with the key."
    (:plain, _) => "MOP it. {prose.whereabouts(:mop, house.place_of(:mop))}"
  }
}

table soiling(stain: Stain) -> Str {
  :water                 => "STEP IN the pond or the bath, or SPILL the jug."
  :mud                   => "STEP IN the begonias, or SPILL the flowerpot."
  :soot                  => "STEP IN the fireplace, or SPILL the coal."
  :flour or :ink or :jam => "SPILL some, and you're sure to step in it."
}

fn source(house: House, stain: Stain) -> Text {
  item = Item.all.first_where(item => item.stain == stain) else panic("each stain has its item")
  prose.whereabouts(item, house.place_of(item))
}

test "every stain comes from some item" { expect source(House {}, each(Stain.all)).size > 0 }
