// Reads a line that writes a message on the mirror.
part of commands

// The message is whatever is left of "write MESSAGE on the mirror with the jam".
fn write(take said: List<Text>, house: House) -> Action {
  tool =
    mentions(take_phrase(edit said, ["with", "in", "using"], noun => noun is :item(_)), house.here)
  surface =
    mentions(take_phrase(edit said, ["on", "onto"], noun => noun is :spot(_) | :floor), house.here)
  if surface.spot is not none | some(:mirror) {
    fail refusal("Only the bathroom mirror takes writing.")
  }

  tool.need_here(house)
  surface.need_here(house)
  if said.is_empty() {
    fail refusal("Write what? Try WRITE HELLO ON MIRROR WITH JAM.")
  }

  :write(unicode.upper(said.join(" ")), tool.item() else pigment(house))
}

// Removes the last phrase such as "with the jar of jam" from the words, and returns it.
fn take_phrase(
  edit said: List<Text>,
  prepositions: [Str],
  is_wanted: fn(Noun) -> Bool,
) -> List<Text> {
  for start in reverse 0..said.size {
    if not prepositions.has(said[start]) { continue }
    if vocabulary.leading_name(said[start + 1..]) is some((noun, size)) and is_wanted(noun) {
      phrase = copy said[start..start + 1 + size]
      said.remove_range(start, start + 1 + size)
      return phrase
    }
  }

  []
}

// Chooses what to draw or write with, if there's only one thing that could be meant.
fn pigment(house: House) -> Item {
  usable = Item.all.filter(
    item => item.stain is some(stain) and stain != :water and house.is_at_hand(item)
  )
  [only] = usable else fail refusal("With what? Add WITH INK, or jam, coal, flour or mud.")
  only
}
