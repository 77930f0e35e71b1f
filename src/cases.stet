// Makes up a case by playing a day under the same rules as the detective, and keeping its actions.
import random
import ./actions { Action }
import ./day { Day }
import ./house { House, Message }
import ./manor { Item, Room, Spot }
import ./photos { Photo }

// There are few enough cases for the tests to solve every one.
pub const count = 9999
pub type Number = Int where 1 <= it <= count, "has to be from 1 to 9999"

pub table Incident | spot: Spot | title: Str {
  theft            | :safe      | "The Affair of the Wandering Ruby"
  breakage         | :vase      | "The Last of the Mings"
  outrage          | :portrait  | "The Defacing of Great-Aunt Agatha"
  collapse         | :cake      | "The Fall of the Anniversary Cake"
  threat           | :mirror    | "The Writing on the Glass"
}

pub data Case { number: Number, incident: Incident, script: List<Action> }

// The only source of clues: the house as it's left by really playing the script.
pub fn Case.evening(self) -> House {
  var lived = Day.new()
  play(edit lived, @script)
  lived.finish()
  lived.house()
}

// The photographs are taken a quarter, a half and three quarters of the way through the script.
pub fn Case.photos(self) -> List<Photo> {
  var lived = Day.new(), taken = List<Photo>(), played = 0
  for number in 1..=photos.count {
    moment = number * @script.size / (photos.count + 1)
    play(edit lived, @script[played..moment])
    played = moment
    taken.push(Photo { number, scene: lived.house() })
  }

  taken
}

// A script is made by playing it, so only a bug could have it refused when it's played again.
fn play(edit lived: Day, script: [Action]) {
  for action in script {
    lived.act(action) catch refusal { panic("a case's script was refused: {refusal.reason}") }
  }
}

type Errand = incident | trail | spill | hide | smash | doodle | scrawl | stop_clock | move_cat

const side_errands = 5

const messages: List<Message> = [
  "RHUBARB", "BEWARE", "NOT THE BUTLER", "BUY MILK", "SORRY", "TOO LATE", "IT WAS THE DUCK",
  "BEHIND YOU",
]

pub fn generate(number: Number) -> Case {
  var rng = random.new(u64(number))
  incident = Incident.all[rng.below(Incident.all.size)]

  var errands: List<Errand> = [:incident, :trail]
  pool: List<Errand> = [
    :trail,
    :spill,
    :hide,
    :hide,
    :smash,
    :doodle,
    :scrawl,
    :stop_clock,
    :stop_clock,
    :move_cat,
  ]
  errands.append(rng.sample(pool, side_errands))
  rng.shuffle(edit errands)

  var culprit = Culprit { day: Day.new(), rng, incident }
  for errand in errands { culprit.run(errand) }

  // Every case has footprints, since the game is named after them, and a spill may cover the first.
  while not Spot.all.any(spot => culprit.day.house().trace(spot) is :footprints(_)) {
    culprit.leave_trail()
  }

  Case { number, incident, script: culprit.day.actions() }
}

type Culprit { day: Day, rng: random.Rng, incident: Incident }

fn Culprit.run(edit self, errand: Errand) {
  match errand {
    :incident => @commit_incident()
    :trail => @leave_trail()
    :spill => @use_on(@pick(Item.all.filter(item => item.stain is not none)), @pick(Room.all).floor)
    :hide => @hide(@pick(Item.all.filter(item => @day.house().place_of(item) is :loose(_))))
    :smash => {
      spot = @pick([Spot.vase, :window, :mirror, :cake, :begonias])
      if @is_free(spot) { @smash(spot) }
    }
    :doodle => if @is_free(:portrait) { @use_on(@pick_pigment(), :portrait) }
    :scrawl => if @is_free(:mirror) { @scrawl() }
    :stop_clock => @stop_clock()
    :move_cat => @move_cat()
  }
}

// A side errand leaves alone the scene of the incident, and whatever has been got at already.
fn Culprit.is_free(self, spot: Spot) -> Bool {
  spot != @incident.spot and @day.house().trace(spot) == :plain
}

fn Culprit.commit_incident(edit self) {
  match @incident {
    :theft => {
      @fetch(@pick([Item.key, :poker]))
      @walk_to(:study)
      @act(:unlock_safe(none))
      @hide(:ruby)
    }
    :breakage | :collapse => @smash(@incident.spot)
    :outrage => @use_on(@pick_pigment(), :portrait)
    :threat => @scrawl()
  }
}

fn Culprit.leave_trail(edit self) {
  source = @pick([Spot.pond, :pond, :bath, :fireplace, :begonias])
  @walk_to(source.room)
  @act(:step_in(source))
  @walk_to(@pick(Room.all.filter(room => room != source.room)))
}

fn Culprit.use_on(edit self, item: Item, spot: Spot) {
  @fetch(item)
  @walk_to(spot.room)
  @act(:daub(item, spot))
}

fn Culprit.hide(edit self, item: Item) {
  nook = @pick(Spot.all.filter(spot => spot.kind == :nook and spot != :safe and @is_free(spot)))
  @fetch(item)
  @walk_to(nook.room)
  @act(:put(item, nook))
}

fn Culprit.smash(edit self, spot: Spot) {
  weapon = @pick([Item.poker, :gnome, :mop, :coal])
  @fetch(weapon)
  @walk_to(spot.room)
  @act(@pick([Action.hit(spot, weapon), :throw(weapon, spot)]))
}

fn Culprit.scrawl(edit self) {
  pigment = @pick_pigment()
  @fetch(pigment)
  @walk_to(:bathroom)
  @act(:write(@pick(messages), pigment))
}

fn Culprit.stop_clock(edit self) {
  @walk_to(:hall)
  @act(:wait_until(@day.house().now + 5 * @rng.between(1, 12)))
  if @is_free(:clock) { @act(:stop_clock) }
}

// He's kept out of the bathroom, where he could break a mirror that has to bear a message.
fn Culprit.move_cat(edit self) {
  @fetch(:cat)
  @walk_to(@pick([Room.hall, :study, :parlour, :garden]))
  @act(:drop(:cat))
}

fn Culprit.pick_pigment(edit self) -> Item { @pick([Item.ink, :jam, :coal, :flour, :flowerpot]) }

fn Culprit.pick<T: Copy>(edit self, choices: [T]) -> T {
  @rng.choice(choices) else panic("an errand always has something to choose from")
}

fn Culprit.fetch(edit self, item: Item) {
  match @day.house().place_of(item) {
    :carried => return
    :loose(room) => @walk_to(room)
    :inside(nook) => @walk_to(nook.room)
  }

  @act(:pick_up(item))
}

fn Culprit.walk_to(edit self, goal: Room) {
  for room in @day.house().here.route_to(goal) { @act(:go(room)) }
}

fn Culprit.act(edit self, action: Action) {
  @day.act(action) catch refusal { panic("an errand was refused: {refusal.reason}") }
}
