// What a line has to say to count as asking for something. Only claims use these, and they're kept
// apart from the code that they judge.
part of commands

spec fn says(said: [Text], noun: Noun) -> Bool {
  any word in said {
    not vocabulary.is_filler(word) and vocabulary.noun(word) == noun
  }
}

// The words name the spot, and no room but its own. If they only say "floor" or "all", which any
// room has, then they give no direction either.
spec fn point_to(said: [Text], spot: Spot) -> Bool {
  is_implied = says(said, :everything) or (spot.kind == :floor and says(said, :floor))
  (every room: Room {
    if says(said, :room(room)) { room == spot.room }
  })
    and (says(said, :spot(spot))
      or (is_implied and every way: Direction { not says(said, :way(way)) }))
}

// The words name no item, no shoes, and no detail but this one. A floor that's only called "floor"
// or "mess" is left to the tests.
spec fn name_nothing_but(said: [Text], spot: Spot) -> Bool {
  not says(said, :shoes)
    and (every item: Item { not says(said, :item(item)) })
    and every other: Spot {
      if says(said, :spot(other)) { other == spot }
    }
}

pub spec fn asks_to_examine(line: Str, spot: Spot) -> Bool {
  said = vocabulary.words(line)
  vocabulary.leading_verb(said) is some((verb, size))
    and verb is :examine | :look | :open
    and point_to(said[size..], spot)
    and name_nothing_but(said[size..], spot)
}

// The line has a verb for examining, and then just the word for a photograph and this number.
pub spec fn asks_for_photo(line: Str, number: photos.Number) -> Bool {
  said = vocabulary.words(line)
  vocabulary.leading_verb(said) is some((verb, _))
    and verb is :examine | :look | :open
    and name_just_photo(said[1..], number)
}

spec fn name_just_photo(said: [Text], number: photos.Number) -> Bool {
  said.filter(word => not vocabulary.is_photo_filler(word)) is [noun, digit]
    and noun is "photo" | "photograph"
    and digit == (if number == 1 { "1" } else if number == 2 { "2" } else { "3" })
}

spec fn speaks_only_of_ending(line: Str) -> Bool {
  said = vocabulary.words(line)
  vocabulary.leading_verb(said) is some((_, size))
    and every word in said[size..] { word is "please" | "the" | "day" | "to" | "bed" | "sleep" }
}

spec fn has_verb_for_ending(line: Str) -> Bool {
  said = vocabulary.words(line)
  vocabulary.leading_verb(said) is some((verb, size))
    and (verb is :sleep | :finish | :quit
      or (verb == :go and said[size..] is ["to", "bed" | "sleep"]))
}
