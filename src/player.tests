// A player for the tests of hints, who lives a day by typing lines.
import ./commands
import ./day { Day }
import ./hours
import ./manor { Room }
import ./vocabulary

pub fn type_in(edit lived: Day, line: Str) {
  :act(action) = commands.parse(line, lived.house()) else panic("a hint only advises actions")
  lived.act(action)
}

pub fn day_after_typing(lines: Str) -> Day {
  var lived = Day.new()
  for line in lines.split(',').filter(line => not line.is_empty()) {
    type_in(edit lived, line) catch refusal { panic("{refusal.reason}") }
  }

  lived
}

// A player may type a walk as one line or room by room, so the diary's size serves as a coin toss.
pub fn walk_to(edit lived: Day, goal: Room) {
  if lived.diary.size % 2 == 0
      and lived.house().now < day.arrival_in(lived.house(), goal) <= hours.evening {
    type_in(edit lived, "go to the {goal.name}")
    return
  }

  for room in lived.house().here.route_to(goal) { type_in(edit lived, "go to the {room.name}") }
}

// Fetches the thing with this name, if any, and types a line in a room.
pub fn errand(edit lived: Day, room: Room, line: Str, thing: Str = "") {
  if vocabulary.noun(thing) is some(:item(item)) and lived.house().place_of(item) != :carried {
    if lived.house().place_of(item) is :loose(there) { walk_to(edit lived, there) }
    if lived.house().place_of(item) is :inside(nook) { walk_to(edit lived, nook.room) }
    type_in(edit lived, "take the {thing}")
  }

  walk_to(edit lived, room)
  type_in(edit lived, line)
}

// Does what the hint says about the cat, if it says anything, and returns whether it did.
pub fn see_to_cat(edit lived: Day, hint: Str) -> Bool {
  if hint.contains("UNDO until there's time to TAKE him") { return lived.undo() }
  :loose(room) = lived.house().place_of(:cat) else return false
  if not hint.contains("TAKE him") { return false }
  errand(edit lived, room, "take the cat")
  true
}
