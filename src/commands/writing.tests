import ../house { Message }

test "a message may have words that the game knows" {
  message = each("RHUBARB", "IT WAS THE DUCK", "BACK IN JAM", "NOT ON THE MIRROR", "ÉCLAIR")
  expect in_room(:hall, spell(:write(message, :ink))) == :act(:write(message, :ink))
}

test "the only pigment at hand needn't be named" {
  expect in_room(:study, "deface the painting") == :act(:daub(:ink, :portrait))
  expect in_room(:kitchen, "write hello") fails Refusal { .. }
}

test "the bathroom mirror isn't a part of the message" {
  expect in_room(:bathroom, "write sorry on the bathroom mirror with jam")
    == :act(:write("SORRY", :jam))
}

test "a message is the same however its mirror and pigment are named, and in any order" {
  message: Message = each("SORRY", "IT WAS THE DUCK", "MEET ME IN THE GARDEN", "THE CAT DID IT")
  surface = each("on mirror", "onto the bathroom mirror", "on the mirror in the bathroom")
  (tool, item): (Str, Item) = each(
    ("in ink", :ink),
    ("with my ink bottle", :ink),
    ("with the stone jar of jam", :jam),
    ("using a lump of coal", :coal),
    ("with some flour", :flour),
    ("with the flowerpot of mud", :flowerpot),
  )

  for line in [
    "write {message} {surface} {tool}",
    "write {message} {tool} {surface}",
    "write {surface} {tool}: {message}",
    "write {message} {tool}",
  ] {
    expect (line, meaning(:bathroom, line)) == (line, :act(:write(message, item)))
  }

  for other in ["on the bathroom floor", "on the ming vase", "on the mirror in the hall"] {
    expect meaning(:bathroom, "write {message} {other} {tool}") is none
  }
}

test "a message loses its punctuation, whatever is typed" (typed: Text) {
  expect in_room(:study, "write - You saw: it") == :act(:write("YOU SAW IT", :ink))
  if (in_room(:study, "write {typed}") catch _ { :look }) is :act(:write(message, _)) {
    expect not message.has('-') and not message.has('\n')
  }
}

// Bengali has a joiner between a letter and its sign, and Sinhala has one after the sign.
test message_from {
  "র\u{200d}\u{09cd}যাব"  => "র\u{200d}\u{09cd}যাব"
  "ශ්\u{200d}රී"            => "ශ්\u{200d}රී"
  "\u{200d}sorry\u{200d}" => "SORRY"
  "sorry ❤\u{fe0f}"       => "SORRY"
  "cafe\u{301}-au-lait"   => "CAFE\u{301} AU LAIT"
  "3.14"                  => "3:14"
}

test "the dot on a capital I doesn't split its word" {
  expect in_room(:study, "write İstanbul") == :act(:write("I\u{307}STANBUL", :ink))
}

test "every mark stays with its letter, splits no word, and is nothing by itself" {
  for code in 0..0x110000 {
    mark = Char.of(u32(code)) else continue
    if not unicode.category(mark).label.starts_with("M") { continue }
    for word in ["a{mark}b", "क{mark}{mark}त"] { expect message_from(word) == unicode.upper(word) }
    expect message_from("{mark} r2{mark}d2,{mark}don'{mark}t") == "R2D2 DONT"
    ending = if unicode.is_default_ignorable(mark) { "" } else { unicode.upper("{mark}") }
    expect message_from("boo{mark}!") == "BOO{ending}"
  }
}

test "no letter splits a word, whether it's typed whole or in parts" {
  set_time_limit(120s)
  for code in 0..0x110000 {
    letter = Char.of(u32(code)) else continue
    if not unicode.is_letter(letter) { continue }
    word = "x{letter}x{unicode.nfd("{letter}")}x"
    expect message_from(word) == unicode.upper(unicode.lower(word))
  }
}
