// Photographs of moments in tomorrow, and the judging of a day against them.
import ./day { Day }
import ./hours { Time }
import ./house { House }
import ./manor { Item, Room, Spot }
import ./prose

pub const count = 3
pub type Number = Int where 1 <= it <= count

// `scene` is the whole house at that moment, though only the detective and one room are in view.
pub data Photo { number: Number, scene: House }

pub type Outcome = due | right | failed

pub fn Photo.time(self) -> Time { @scene.now }

pub fn Photo.room(self) -> Room { @scene.here }

// What's lying loose is never in the picture, and nor is what's hidden in another room.
pub fn Photo.shows(self, item: Item) -> Bool {
  match @scene.place_of(item) {
    :carried => true
    :inside(nook) => nook.room == @room()
    :loose(_) => false
  }
}

pub fn Photo.is_true_of(self, house: House) -> Bool {
  // Everything in view counts, and nothing else does.
  claim result
    == (house.here == @scene.here
      and house.soles?.stain == @scene.soles?.stain
      and (every item: Item {
        (house.place_of(item) == :carried) == (@scene.place_of(item) == :carried)
      })
      and every spot: Spot {
        if spot.room == @scene.here { house.trace(spot) == @scene.trace(spot) }
      })

  prove if every item: Item {
    (house.place_of(item) == :carried) == (@scene.place_of(item) == :carried)
  } {
    house.items_at(:carried) == @scene.items_at(:carried)
  } by {
    filter_same(
      Item.all,
      item => house.place_of(item) == :carried,
      item => @scene.place_of(item) == :carried,
    )
  }

  house.here == @room()
    and house.items_at(:carried) == @scene.items_at(:carried)
    and house.soles?.stain == @scene.soles?.stain
    and @room().spots().all(spot => house.trace(spot) == @scene.trace(spot))
}

// This is worked out from the diary each time, so an action that's taken back leaves nothing
// behind.
pub fn Photo.outcome(self, lived: Day) -> Outcome {
  claim (result == :due) == (lived.house().now < @scene.now)
  claim if result != :due {
    (result == :right) == @is_true_of(lived.house_at(@scene.now))
  }

  if lived.house().now < @time() { return :due }
  if @is_true_of(lived.house_at(@time())) { :right } else { :failed }
}

pub fn Photo.caption(self) -> Text {
  "Photograph {@number} shows you in the {@room().name} at {hours.text(@time())}."
}

// Says how it came out, once its time has come.
pub fn Photo.news(self, lived: Day) -> Text? {
  match @outcome(lived) {
    :due => none
    :right => "Photograph {@number} came out just as you saw it."
    :failed => "Photograph {@number} didn't come out as you saw it."
  }
}

pub fn Photo.sentences(self) -> List<Text> { describe(@scene, @room()) }

// Returns each sentence that isn't true of the house, with the one that's true instead.
pub fn Photo.differences(self, house: House) -> List<(Text, Text)> {
  var pairs = List<(Text, Text)>()
  actual = describe(house, @room())
  for at, shown in @sentences() {
    if shown != actual[at] { pairs.push((shown, actual[at])) }
  }

  pairs
}

fn describe(house: House, room: Room) -> List<Text> {
  [prose.inventory(house)] + room.spots().map(spot => prose.detail(house, spot))
}
