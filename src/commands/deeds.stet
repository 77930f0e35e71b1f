// Works out which walk or other action a line asks for, from its verb and what it mentions.
part of commands

fn go(said: [Text], here: Room) -> Action {
  found = mentions(said, here)
  var goals = copy found.rooms
  if found.spot is some(spot) {
    if spot.room == here {
      fail refusal("The {spot.noun} is right here. You can EXAMINE it, or even STEP IN it.")
    }

    goals.push(spot.room)
  }

  // In "go down to the garden", the way is only a manner of speaking.
  if found.points_away or goals.is_empty() {
    for way in found.ways {
      goals.push(here.beyond(way) else fail refusal("There's no way {way.name} from here."))
    }
  }

  if goals.is_empty() { fail refusal("Go where? Name a room or a direction.") }
  goal = goals.first_where(room => room != here) else here
  if goals.any(room => room != here and room != goal) {
    fail refusal("One room at a time, please.")
  }

  :go(goal)
}

fn read_action(verb: Verb, word: Str, said: [Text], house: House) -> Action {
  // This goes by the word, since the water in "fill the bath with water" is the jug too.
  if verb == :flood and said.has("jug") {
    fail refusal("The jug never runs dry. For a flood, RUN BATH.")
  }

  action(verb, word, mentions(said, house.here), house)
}

// `word` is the verb as it was typed, for asking what was left out.
fn action(verb: Verb, word: Str, found: Mentions, house: House) -> Action {
  if verb == :stroke { fail refusal("There, there. It doesn't advance the case.") }
  if found.has_everything { fail one_at_a_time() }
  if found.has_shoes and verb != :clean { fail refusal("Your shoes pick up what you STEP IN.") }
  found.need_here(house)

  // These actions hold no spot, so nothing later would notice that it's in another room.
  if (verb is :dance | :sing | :get or found.has_shoes) and found.spot is some(spot) {
    actions.need_room(house, spot.room)
  }

  match (verb, found.item(), found.spot) {
    (:dance, _, some(spot)) if found.bearings.last() == :on and spot.kind != :floor =>
      :step_in(spot)
    (:dance, _, _) => :dance
    (:sing, _, _) => :sing
    (_, none, none) if found.has_trifle => fail unclear(word)
    (:step, _, _) if found.bearings.any(bearing => bearing is :off | :past) =>
      fail refusal("You can STEP IN a thing, or leave it be. To leave the room, GO.")
    (:put | :pour | :draw, _, some(_)) if found.bearings.last() == :off =>
      fail refusal("To get something off or out, MOP it or TAKE it.")
    (:step, _, some(spot)) => :step_in(spot)
    (:step, some(item), none)
      if house.trace(house.here.floor) is :spill(stain) and item.stain == stain =>
        :step_in(house.here.floor)
    (:get, some(item), _) => :pick_up(item)
    (:get, none, some(spot)) => fail refusal("The {spot.noun} had better stay put.")
    (:put, some(item), some(spot)) => :put(item, spot)
    (:put, some(item), none) => :drop(item)
    (:open | :force, tool, some(:safe)) => :unlock_safe(tool)
    (:use, some(tool), some(:safe)) => :unlock_safe(tool)
    (:hit, weapon, some(spot)) => :hit(spot, weapon)
    (:hit, some(item), none) => fail refusal("The {item.name} has done nothing to deserve it.")
    (:throw, some(item), spot) => :throw(item, spot else house.here.floor)
    (:pour, some(item), spot) => :daub(item, spot else house.here.floor)
    (:draw, item, some(spot)) => :daub(item else pigment(house), spot)
    (:clean, none, _) if found.has_shoes => :wipe_feet
    (:clean, some(_), _) if found.has_shoes => fail refusal("Just WIPE FEET will do.")
    (:clean, some(:jug), some(spot)) if house.trace(spot) is :moustache(_) | :writing(_, _) =>
      :daub(:jug, spot)
    (:clean | :use, some(:mop), spot) | (:clean, none | some(:jug), spot) =>
      :clean(spot else house.here.floor)
    (:wind, none | some(:key), some(:clock)) | (:use, some(:key), some(:clock)) => :wind_clock
    (:use, some(item), some(spot)) if spot.kind == :nook => :put(item, spot)
    (:use, some(item), some(spot)) => if item.stain is none {
      :hit(spot, item)
    } else {
      :daub(item, spot)
    }
    (:play, none, none | some(:piano)) => :play_piano
    (:eat, none, some(:cake)) => :eat_cake
    (:eat, some(_), _) => fail refusal("Not on duty. You might make an exception for cake.")
    (:feed, some(:cat), none | some(:cake)) => :feed_cat
    (:flood, none | some(:jug), none | some(:bath)) => :run_bath
    (:stop, none | some(:key), some(:clock)) => :stop_clock
    (:stop, some(item), some(:clock)) if item.is_hard => :hit(:clock, item)
    else => fail unclear(word)
  }
}

fn unclear(word: Str) -> Refusal {
  refusal("I can't tell what you want to {word}, or how. HELP has examples.")
}
