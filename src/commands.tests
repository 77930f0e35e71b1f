// The tests of the parts, in commands/, use these helpers too.

fn in_room(room: Room, line: Str) -> Command { parse(line, House { here: room }) }

// Returns what a line is taken to ask for, or none if it's refused.
fn meaning(room: Room, line: Str) -> Command? {
  in_room(room, line) catch _ { return none }
}

// Returns why a line is refused, or "" if it isn't.
fn objection(room: Room, line: Str) -> Text {
  _ = in_room(room, line) catch refused { return refused.reason }
  ""
}

// Returns the house after a line is typed where nearly any action could be done, or none if the
// line is refused or isn't an action.
fn outcome(room: Room, line: Str) -> House? {
  var house = House { here: room }
  for item in Item.all {
    house.move(item, if item == :hat { :carried } else { :loose(room) })
  }

  house.mark(room.floor, :spill(:ink))
  house.dirty_shoes(:flour)
  :act(deed) = (parse(line, house) catch _ { return none }) else return none
  _ = actions.perform(edit house, deed) catch _ { return none }
  house
}

// Returns what goes on the mirror, or "" if the line is refused.
fn message_from(typed: Str) -> Text {
  if meaning(:study, "write {typed}") is some(:act(:write(message, _))) { message } else { "" }
}

// Any words at all can be a message.
const verbs_with_objects: List<Verb> = Verb.all.filter(verb => verb != :write)

test "the plain ways to end a day are understood" {
  expect in_room(:hall, each("sleep", "Bed!", "go to bed", "go to sleep")) == :sleep
  expect in_room(:hall, each("finish", "done", "end the day", "finish, please")) == :finish
  expect in_room(:hall, each("quit", "q")) == :quit
}

test "a line that's only half understood is refused" {
  line = each(
    "",
    "xyzzy",
    "go west",
    "take jam and flour",
    "feed the kipper to the cat",
    "stop clock at 3:15",
    "smash everything",
    "finish the cake",
    "write boo on the floor with jam",
    "wait until 10pm",
    "wait 1.5",
    "wait for 2:30",
    "wait 9223372036854775807 hours",
    "wait 99999999999999999999999",
    "set jam to 3",
    "clean the poker",
    "spill flour in the hall",
    "pour jam on my shoes",
    "examine all in the garden",
    "examine everything upstairs",
    "examine the floor to the north",
    "examine the cake in the hall",
    "open the teapot in the study",
    "dance on the hall floor",
    "sing to the mirror",
  )

  expect in_room(:kitchen, line) fails Refusal { .. }
}

// Each of these lines has more than one thing wrong with it.
test objection {
  :hall, "x xyzzy photo 1 bath room"   => "Which photograph: 1, 2 or 3?"
  :hall, "open xyzzy in the bath room" => "Examine what? LOOK lists what's here."
  :hall, "x clock xyzzy vase"          => "I don't know the word \"xyzzy\"."
  :hall, "x clock vase xyzzy"          => "One thing at a time, please."
  :hall, "x floor clock xyzzy"         => "One thing at a time, please."
  :hall, "x floor clock xyzzy off"     => "I don't know the word \"xyzzy\"."
  :hall, "x clock floor xyzzy"         => "I don't know the word \"xyzzy\"."
  :hall, "x clock key xyzzy"           => "I don't know the word \"xyzzy\"."
  :hall, "x mess at the vase and off"  => "One thing at a time, please."
  :hall, "x study mess on the vase"    => "One thing at a time, please."
  :hall, "x floor and the study"       => "One thing at a time, please."
  :hall, "x study floor upstairs"      => "For this room, just EXAMINE FLOOR or EXAMINE ALL. For another, GO there first."
  :hall, "set xyzzy clock to -3"       => "Try SET CLOCK TO 3:15."
  :hall, "set vase upstairs to 3"      => "Set what?"
  :hall, "wait -10 hours"              => "Try WAIT, WAIT 20 MINUTES or WAIT UNTIL 3:15."
  :hall, "fill xyzzy jug"              => "The jug never runs dry. For a flood, RUN BATH."
  :hall, "kick all my shoes upstairs"  => "One thing at a time, please."
  :hall, "stroke xyzzy"                => "I don't know the word \"xyzzy\"."
  :hall, "map clock vase xyzzy"        => "One thing at a time, please."
  :hall, "quit xyzzy"                  => "That can't be taken back. If you mean it, just type QUIT."
}

test "no line makes the parser panic" (verb: Verb, rest: Text, room: Room) {
  for phrase in verb.phrases.split('|') {
    _ = in_room(room, "{phrase} {rest}") catch _ { continue }
  }
}
