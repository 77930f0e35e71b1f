// One game, from the investigation to the report. It takes a line and returns the answer.
import ./actions { Action, refusal }
import ./cases { Case }
import ./commands { Command }
import ./day { Day }
import ./hints
import ./hours
import ./house { House }
import ./manor { Room, Spot }
import ./notebook { Notebook }
import ./photos { Photo }
import ./prose
import ./report
import ./screens

type Phase = today(Room) | tomorrow(Day) | closed

// `envelope` has all of the case's photographs, in order, whether or not they've been opened.
pub type Game { notes: Notebook, envelope: List<Photo>, phase: Phase }

pub fn Game.new(case: Case) -> Game {
  Game { notes: Notebook.new(case.evening()), envelope: case.photos(), phase: :today(:hall) }
}

pub fn Game.is_over(self) -> Bool { @phase is :closed }

// The house as the detective finds it now. Today's has none of tomorrow's traces in it.
fn Game.house(self) -> House {
  match @phase {
    :today(here) => House { here }
    :tomorrow(lived) => lived.house()
    :closed => panic("no command is taken once the game is over")
  }
}

pub fn Game.prompt(self) -> Text {
  house = @house()
  "[{if @phase is :today(_) { "today" } else { hours.text(house.now) }}, {house.here.name}]"
}

pub fn Game.look(self) -> Text {
  if @phase is :today(here) { screens.room_today(here, @notes) } else { screens.room(@house()) }
}

pub fn Game.respond(edit self, line: Str) -> Text {
  // A refused line costs nothing.
  claim if fails { identical(self, old self) }

  // A line makes clues only of what it names, in the room where it's typed, on the first day.
  claim every spot: Spot {
    if @notes.clues.has(spot) and not (old @notes.clues).has(spot) {
      old @phase == :today(spot.room) and commands.asks_to_examine(line, spot)
    }
  }

  // It opens a photograph only if it asks for just that one, on the first day.
  claim every photo: Photo {
    if @notes.photos.has(photo) and not (old @notes.photos).has(photo) {
      old @phase is :today(_) and any number in 1..photos.count + 1 {
        commands.asks_for_photo(line, number) and @envelope.get(number - 1) == photo
      }
    }
  }

  @obey(commands.parse(line, @house()))
}

fn Game.obey(edit self, command: Command) -> Text {
  claim if fails { identical(self, old self) }

  // Looking about and asking for help take no time, and move nothing.
  claim if command is not :act(_) | :undo | :sleep | :finish | :quit {
    identical(@phase, old @phase)
  }

  // What a clue demands never changes.
  claim identical(@notes.foreseen, old @notes.foreseen)

  // A detail becomes a clue just when it's examined, in its own room, on the first day. It stays
  // one.
  claim every spot: Spot {
    @notes.clues.has(spot)
      == ((old @notes.clues).has(spot)
        or (old @phase == :today(spot.room)
          and (command == :examine(spot) or command == :examine_all)))
  }

  // A photograph is bound just when it's examined on the first day, and for good.
  claim identical(@envelope, old @envelope)
  claim every photo: Photo {
    @notes.photos.has(photo)
      == ((old @notes.photos).has(photo)
        or (old @phase is :today(_)
          and command is :examine_photo(number)
          and @envelope.get(number - 1) == photo))
  }

  match command {
    :act(action) => @act(action)
    :look => @look()
    :examine(spot) => @examine([spot])
    :examine_all => @examine(@house().here.spots())
    :examine_item(item) => screens.item(@house(), item)
    :examine_photo(number) => @examine_photo(@envelope[number - 1])
    :inventory => prose.inventory(@house())
    :notes => @read_notes()
    :map => screens.map
    :help => screens.help
    :hint => if @phase is :tomorrow(lived) {
      hints.for_tomorrow(@notes, lived)
    } else {
      hints.for_today(@notes)
    }
    :undo => @undo()
    :sleep => @sleep()
    :finish => @finish()
    :quit => {
      @phase = :closed
      "You leave tomorrow to fend for itself."
    }
  }
}

fn Game.read_notes(self) -> Text {
  :tomorrow(lived) = @phase else return screens.clues_today(@notes)
  screens.clues_tomorrow(@notes, lived)
}

// Only today's examining makes clues. Tomorrow's just shows how things stand.
fn Game.examine(edit self, spots: [Spot]) -> Text {
  house = @house()
  for spot in spots { actions.need_room(house, spot.room) }
  if @phase is not :today(_) {
    return spots.map(spot => prose.detail(house, spot)).join("\n")
  }

  var text = ""
  for spot in spots { text.add("{prose.trace(spot, @notes.examine(spot))}\n") }
  "{text}* Noted, and now it has to come true. ({@notes.clues.size.with_noun("clue", "clues")})"
}

fn Game.examine_photo(edit self, photo: Photo) -> Text {
  if @phase is not :today(_) {
    if not @notes.photos.has(photo) { fail refusal("That photograph stays sealed.") }
    return screens.photo(photo)
  }

  @notes.open(photo)
  "{screens.photo(photo)}\n* Noted, and now it has to come true."
}

fn Game.act(edit self, action: Action) -> Text {
  if edit @phase is :tomorrow(lived) {
    text = live(edit lived, @notes, action)
    return if lived.is_over() { "{text}\n\n{@finish()}" } else { text }
  }

  :go(room) =
    action else fail refusal("Today you only look. There'll be time for that after you SLEEP.")
  @phase = :today(room)
  @look()
}

fn live(edit lived: Day, notes: Notebook, action: Action) -> Text {
  before = copy lived.house()
  known = lived.diary.size
  lived.act(action)
  var text = lived.diary[known..].map(event => event.story).join("\n")
  if action is :go(_) { text.add("\n{screens.surroundings(lived.house())}") }
  text + screens.progress(notes, before, lived)
}

fn Game.undo(edit self) -> Text {
  :tomorrow(lived) = edit @phase else fail refusal("What you've seen can't be unseen.")
  if not lived.undo() { fail refusal("You haven't done anything yet.") }
  "On reflection, you never did that. It's {hours.text(lived.house().now)} again."
}

fn Game.sleep(edit self) -> Text {
  if @phase is not :today(_) { fail refusal("Not on duty. To let the day run out, FINISH.") }
  @phase = :tomorrow(Day.new())
  "{screens.dawn}\n\n{@read_notes()}\n\n{@look()}"
}

fn Game.finish(edit self) -> Text {
  :tomorrow(lived) =
    edit @phase else fail refusal("There's tomorrow to get through first. SLEEP when you're ready.")
  lived.finish()
  text = report.closing(@notes, lived)
  @phase = :closed
  "Six o'clock. The family comes home, and you gather them in the parlour.\n\nTHE CLOSING REPORT\n\n{text}"
}
