// The words that the game knows.
import unicode
import ./manor { Direction, Item, Room, Spot }

// A phrase has one word or two, and a bar separates one phrase from the next.
pub table Verb | phrases: Str {
  go           | "go|walk|enter|head|run"
  step         | "step|stand|sit|paddle|wade|climb|trample|tread|swim|bathe|get in|get into|jump in|jump into|jump on"
  look         | "look|l|look around|look round|look all"
  examine      | "examine|x|inspect|search|read|check|lift|investigate"
  get          | "take|get|grab|steal|pick|carry|remove|fetch"
  put          | "put|drop|hide|place|leave|set|stuff|insert|balance|return"
  open         | "open|unlock"
  force        | "force|crack"
  hit          | "hit|kick|smash|break|strike|punch|bash|squash|flatten|crush|push|knock|destroy"
  throw        | "throw|hurl|toss|fling|chuck"
  pour         | "pour|spill|spread|empty|tip|scatter|sprinkle|splash|smear|rub"
  draw         | "draw|paint|daub|deface|doodle"
  write        | "write|scrawl|scribble"
  clean        | "clean|mop|wipe|wash|scrub|sweep|rinse|erase"
  use          | "use"
  dance        | "dance|jump|stamp|hop|pace|tango"
  sing         | "sing|scream|shout|yell"
  play         | "play"
  eat          | "eat|bite|taste|nibble"
  feed         | "feed|give"
  stroke       | "stroke|pet|pat"
  flood        | "fill|flood|overflow|turn on|run bath|run a|run the"
  stop         | "stop"
  wind         | "wind|start|restart"
  wait         | "wait|z"
  inventory    | "inventory|inv|i"
  notes        | "notes|notebook|clues"
  map          | "map|m|exits"
  help         | "help|commands"
  hint         | "hint|hints|think"
  undo         | "undo|oops"
  sleep        | "sleep|bed|tomorrow"
  finish       | "finish|report|done|end"
  quit         | "quit|q"
}

// A trifle means nothing by itself, but may go with a name, as in "the lump of coal". A container
// is like one, but can only belong to an item.
pub type Noun =
  | item(Item)
  | spot(Spot)
  | room(Room)
  | way(Direction)
  | floor
  | shoes
  | everything
  | trifle
  | container

// How a preposition stands to the nouns after it. "And" ends the reach of the one before.
pub type Bearing = on | off | past | near

pub table bearing(word: Str) -> Bearing? {
  "in" or "into" or "inside" or "on" or "onto" or "through" => :on
  "from" or "off" or "out" => :off
  "over" or "around"       => :past
  "to" or "at" or "under" or "underneath" or "with" or "using" or "and" => :near
  else                     => none
}

const adjectives: List<Str> = [
  "rubber", "ming", "grandfather", "anniversary", "prize", "great", "wet", "muddy", "floury",
  "inky", "jammy", "sooty",
]

const fillers: List<Str> =
  ["the", "a", "an", "my", "some", "of", "room", "please", "song"] + adjectives

pub fn is_filler(word: Str) -> Bool { fillers.has(word) or bearing(word) is not none }

pub fn is_adjective(word: Str) -> Bool { adjectives.has(word) }

// These mean the floor, unless they're said to be on a fitting.
pub fn is_mess(word: Str) -> Bool { word is "footprints" | "prints" | "puddle" | "mess" }

// A photograph isn't a Noun, since it can only be examined.
pub fn is_photo(word: Str) -> Bool { word is "photo" | "photograph" }

// Other fillers, such as "room" and "song", could be something else to examine.
pub fn is_photo_filler(word: Str) -> Bool {
  word is "at" | "the" | "my" | "sealed" | "number" | "please"
}

// An accent, a vowel sign, or one of the two joiners that some scripts put beside those.
fn is_mark(char: Char) -> Bool {
  unicode.category(char) is :nonspacing_mark | :spacing_mark | :enclosing_mark
    or char is '\u{200c}' | '\u{200d}'
}

fn is_unseen_mark(char: Char) -> Bool { is_mark(char) and unicode.is_default_ignorable(char) }

// Splits a line into words in lower case, without punctuation. A time keeps its colon, and a letter
// its marks.
pub fn words(line: Str) -> List<Text> {
  chars = unicode.lower(line).char_list()
  var kept = "", is_in_letter = false
  for at, char in chars {
    is_among_digits =
      0 < at < chars.size - 1 and chars[at - 1].is_digit() and chars[at + 1].is_digit()
    is_in_letter = unicode.is_letter(char) or (is_in_letter and is_mark(char))
    if is_in_letter or char.is_digit() {
      kept.push_char(char)
    } else if char is ':' | '.' and is_among_digits {
      kept.push(':')
    } else if char is not '\'' | '’' and not is_mark(char) {
      kept.push(' ')
    }
  }

  // A mark that can't be seen would make a word unequal to one that reads the same.
  kept.words().map(word => "{unicode.trim_where(word, char => is_unseen_mark(char))}")
}

// Returns true if `words` would change a number's meaning, by dropping a minus sign or a point
// before it, or a numeral such as ½.
pub fn has_unreadable_number(line: Str) -> Bool {
  chars = line.char_list().filter(char => not may_follow_sign(char))
  for at, char in chars {
    if is_unreadable_numeral(char) { return true }
    if at + 1 < chars.size and chars[at + 1].is_digit() {
      is_among_digits = at > 0 and chars[at - 1].is_digit()
      if is_sign_or_point(char) and not (char == '.' and is_among_digits) { return true }
    }
  }

  false
}

fn is_unreadable_numeral(char: Char) -> Bool {
  not char.is_digit() and unicode.category(char) is :decimal_number | :letter_number | :other_number
}

fn is_sign_or_point(char: Char) -> Bool {
  is_minus = char is '\u{2212}' | '\u{2d7}' | '\u{207b}' | '\u{208b}' | '\u{2796}'
  is_point = char is '.' | '\u{b7}' | '\u{66b}' | '\u{2024}' | '\u{fe52}' | '\u{ff0e}'
  is_minus or is_point or unicode.category(char) == :dash_punctuation
}

// These don't part a sign from its number, as in "-(2)".
fn may_follow_sign(char: Char) -> Bool {
  char is '(' | '"' | '\'' | '’' or unicode.is_default_ignorable(char)
}

// Returns the verb that the words begin with, and how many of them it takes up.
pub fn leading_verb(said: [Text]) -> (Verb, Int)? {
  claim if result is some((_, size)) { 1 <= size <= said.size }

  for size in reverse 1..min(said.size, 2) + 1 {
    phrase = said[..size].join(" ")
    if Verb.all.first_where(verb => verb.phrases.split('|').has(phrase)) is some(verb) {
      return (verb, size)
    }
  }

  none
}

// Returns the thing whose name the words begin with, such as "the bathroom mirror" or "my flowerpot
// of mud", and how many of them it takes up.
pub fn leading_name(said: [Text]) -> (Noun, Int)? {
  at = try said.find_where(word => not is_modifier(word))
  head = try noun(said[at])
  tail_size = match said[at + 1..] {
    ["of", word, ..] if noun(word) == head => 2
    [word, ..] if noun(word) == :container => 1
    ["in", word, ..] if noun(word) is some(:room(_)) => 2
    ["in", "the", word, ..] if noun(word) is some(:room(_)) => 3
    else => 0
  }

  (head, at + 1 + tail_size)
}

fn is_modifier(word: Str) -> Bool {
  fillers.has(word) or noun(word) is some(:room(_) | :trifle | :container)
}

pub fn noun(word: Str) -> Noun? {
  if Item.from_name(word) is some(item) { return :item(item) }
  if Spot.from_name(word) is some(spot) { return :spot(spot) }
  if Room.from_name(word) is some(room) { return :room(room) }
  if Direction.from_name(word) is some(way) { return :way(way) }
  if is_mess(word) { return :floor }
  synonym(word)
}

table synonym(word: Str) -> Noun? {
  "n"                                   => :way(:north)
  "s"                                   => :way(:south)
  "e"                                   => :way(:east)
  "w"                                   => :way(:west)
  "u" or "upstairs"                     => :way(:up)
  "d" or "downstairs"                   => :way(:down)
  "parlor"                              => :room(:parlour)
  "outside"                             => :room(:garden)
  "floor" or "ground" or "tiles"        => :floor
  "shoes" or "feet" or "boots"          => :shoes
  "all" or "everything"                 => :everything
  "pendulum"                            => :spot(:clock)
  "mat"                                 => :spot(:doormat)
  "painting" or "picture" or "aunt" or "agatha" or "moustache" or "mustache" => :spot(:portrait)
  "chimney" or "hearth" or "flue"       => :spot(:fireplace)
  "message" or "writing"                => :spot(:mirror)
  "bathtub" or "tub" or "tap" or "taps" => :spot(:bath)
  "path"                                => :spot(:garden_path)
  "flowers" or "flowerbed" or "begonia" => :spot(:begonias)
  "colonel"                             => :spot(:statue)
  "water"                               => :item(:jug)
  "mud"                                 => :item(:flowerpot)
  "soot"                                => :item(:coal)
  "fish"                                => :item(:kipper)
  "admiral"                             => :item(:cat)
  "jewel" or "gem"                      => :item(:ruby)
  "bottle" or "jar" or "sack" or "bag"  => :container
  "lump" or "stone" or "top"            => :trifle
  "hands" or "me"                       => :trifle
  else                                  => none
}

expect words("  Don't WAIT, until 10.35! ") == ["dont", "wait", "until", "10:35"]
expect leading_verb(words("get into the bath")) == (:step, 2)
expect leading_verb(words("get the jam")) == (:get, 1)

test "no phrase belongs to two verbs" {
  verb = each(Verb.all)
  for phrase in verb.phrases.split('|') { expect leading_verb(words(phrase))?.0 == verb }
}

test "no filler is also a noun" {
  for word in fillers { expect noun(word) is none }
}
