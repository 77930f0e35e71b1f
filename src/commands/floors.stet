// Which floor a line means, and whether that's a second detail. "The mess on the vase" is one
// detail, but "the floor under the vase" is two.
//
// The rule has two strengths. Any verb is refused for `has_floor_beside`, which is asked as each
// word is read, so it comes ahead of an unknown word later in the line. Examining binds for good,
// so it's also refused for `may_mean_floor_too`, once the whole line has been read.
part of commands

// A word for a room, a spot or a floor, and how it stands in the line.
data PlaceWord {
  noun: Noun,
  bearing: Bearing,
  clause: Int,   // Each "and" begins a new one.
  owner: Room?,  // The word just before names this room, as in "the hall floor".
  is_mess: Bool,
}

// A floor is that of the last room among these words, or else of this one.
fn floor_meant(words: [PlaceWord], here: Room) -> Spot {
  for word in reverse words {
    if word.noun is :room(room) { return room.floor }
  }

  here.floor
}

// A floor has been mentioned, and the next word names a fitting that it's only near.
fn Mentions.has_floor_beside(self, next: PlaceWord) -> Bool {
  @has_floor and next.is_fitting_nearby(@has_off)
}

// A mess is the fitting's own if it's on it, or is to come off it.
fn PlaceWord.is_fitting_nearby(self, has_off: Bool) -> Bool {
  @noun is :spot(spot) and spot.kind != :floor and @bearing != :on and not has_off
}

// `spot` is the one that the line was taken to name.
fn Mentions.may_mean_floor_too(self, spot: Spot, here: Room) -> Bool {
  if not @has_floor { return false }
  var is_past_spot = false
  for word in @places {
    if word.noun == :spot(spot) { is_past_spot = true }
    if word.noun != :floor { continue }

    // Only a mess can be on a fitting, and it has to come first, as in "the mess on the vase".
    if spot.kind != :floor and (is_past_spot or not word.is_mess) { return true }

    // It's another room's, as in "the hall floor in the study".
    if word.owner is some(room) and room != spot.room { return true }
  }

  // Each clause that has a floor has to come to the same spot by itself, which the first doesn't in
  // "the mess and in the piano".
  for clause in @places.chunks_by(word => word.clause) {
    floor_at = clause.find_where(word => word.noun == :floor) else continue
    if clause.any(word => word.noun == :spot(spot)) {
      has_off = @clauses_with_off.has(clause[0].clause)
      if clause[floor_at..].any(word => word.is_fitting_nearby(has_off)) { return true }
    } else if floor_meant(clause, here) != spot {
      return true
    }
  }

  false
}
