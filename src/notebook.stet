// The details and photographs that the detective has examined, and the judging of a day against
// them.
import ./day { Day }
import ./house { House, Trace }
import ./manor { Spot }
import ./photos { Photo }

// `foreseen` is the house as the case says tomorrow leaves it. A sealed photograph isn't kept here,
// so nothing that judges a day can see one.
pub type Notebook {
  pub readonly foreseen: House,
  pub readonly clues: List<Spot> = [],
  pub readonly photos: List<Photo> = [],
}

pub fn Notebook.new(take foreseen: House) -> Notebook {
  claim result.clues.is_empty() and identical(result.foreseen, old foreseen)
  claim result.photos.is_empty()

  Notebook { foreseen }
}

pub fn Notebook.examine(edit self, spot: Spot) -> Trace {
  // What's shown is what has to come true. That spot becomes a clue, and no other does.
  claim result == @foreseen.trace(spot) and identical(@foreseen, old @foreseen)
  claim identical(@photos, old @photos)
  claim every other: Spot {
    @clues.has(other) == (other == spot or (old @clues).has(other))
  }

  @clues.push_unique(spot)
  @foreseen.trace(spot)
}

pub fn Notebook.open(edit self, photo: Photo) {
  // That photograph is bound and no other, and none of its details becomes a clue.
  claim identical(self, Notebook { ..old self, photos: @photos })
  claim every other: Photo {
    @photos.has(other) == (other == photo or (old @photos).has(other))
  }

  @photos.push_unique(photo)
  @photos.sort_by(opened => opened.number)
}

// Returns the opened photographs whose time is still to come, in order.
pub fn Notebook.photos_due(self, house: House) -> List<Photo> {
  @photos.filter(photo => house.now < photo.time())
}

// Returns true if tomorrow changes the spot, and the detective hasn't yet seen how.
pub fn Notebook.shimmers(self, spot: Spot) -> Bool {
  @foreseen.is_disturbed(spot) and not @clues.has(spot)
}

// Returns the clues that the house doesn't bear out, in the order they were found.
pub fn Notebook.paradoxes(self, house: House) -> List<Spot> {
  claim every spot: Spot {
    result.has(spot) == (@clues.has(spot) and house.trace(spot) != @foreseen.trace(spot))
  }

  @clues.filter(spot => house.trace(spot) != @foreseen.trace(spot))
}

// Each of these is one more paradox.
pub fn Notebook.failed_photos(self, lived: Day) -> List<Photo> {
  claim every photo: Photo {
    result.has(photo) == (@photos.has(photo) and photo.outcome(lived) == :failed)
  }

  @photos.filter(photo => photo.outcome(lived) == :failed)
}

// Two days that agree on what was examined are judged alike, whatever else became of the house.
pub proof fn only_clues_count(notebook: Notebook, one: House, other: House) {
  require every spot in notebook.clues { one.trace(spot) == other.trace(spot) }

  claim notebook.paradoxes(one) == notebook.paradoxes(other)

  filter_same(
    notebook.clues,
    spot => one.trace(spot) != notebook.foreseen.trace(spot),
    spot => other.trace(spot) != notebook.foreseen.trace(spot),
  )
}
