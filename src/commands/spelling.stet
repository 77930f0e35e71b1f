// Turns an action back into a line that could be typed, as `--solution` prints it.
part of commands

pub fn spell(deed: Action) -> Text {
  match deed {
    :go(room) => "go to the {room.name}"
    :pick_up(item) => "take the {item.name}"
    :drop(item) => "drop the {item.name}"
    :put(item, spot) => "put the {item.name} {spot.preposition} the {spot.noun}"
    :unlock_safe(none) => "open the safe"
    :unlock_safe(some(tool)) => "open the safe with the {tool.name}"
    :step_in(spot) => "step in the {spot.noun}"
    :dance => "dance"
    :wipe_feet => "wipe my feet"
    :run_bath => "run the bath"
    :daub(item, :portrait) => "draw on the portrait with the {item.name}"
    :daub(item, spot) => "spread the {item.name} on the {spot.noun}"
    :write(message, item) => "write {message} on the mirror with the {item.name}"
    :clean(spot) => "mop the {spot.noun}"
    :hit(spot, some(item)) => "hit the {spot.noun} with the {item.name}"
    :hit(spot, none) => "kick the {spot.noun}"
    :throw(item, spot) => "throw the {item.name} at the {spot.noun}"
    :sing => "sing"
    :play_piano => "play the piano"
    :eat_cake => "eat the cake"
    :feed_cat => "give the cake to the cat"
    :stop_clock => "stop the clock"
    :set_clock(dial) => "set the clock to {hours.dial_text(dial)}"
    :wind_clock => "wind the clock"
    :wait_until(time) => "wait until {hours.text(time)}"
  }
}
