// Plays whole games at random, and compares how their photographs come out with the rulebook.
import random
import ./actions { Action }
import ./cases { Case }
import ./day { Day }
import ./game { Game, answer_to, day_of }
import ./helpers { replay }
import ./hours
import ./rulebook { Model, Shot, View }

// A photograph as the rulebook has it.
data Wanted { number: Int, time: Int, view: View }

fn wanted_from(script: [Action], number: Int) -> Wanted {
  var model = Model {}
  for action in script[..number * script.size / 4] { model.act(action) }
  Wanted { number, time: model.now, view: model.view() }
}

fn Wanted.is_met(self, model: Model) -> Bool { model.shots.get(@time)?.view == @view }

// Makes up a case, opens some of its photographs, and follows its day with slips and undos. Returns
// how many of them came out right, and how many failed.
fn pose_for_photographs(seed: u64) -> (Int, Int) {
  var rng = random.new(seed), foretold = Day.new()
  foretold.act(:wait_until(rng.between(9 * 60 + 1, 12 * 60)))
  size = rng.between(4, 30)
  while foretold.actions().size < size { helpers.potter(edit rng, edit foretold, 1) }
  script = foretold.actions()
  opened = [1, 2, 3].filter(_ => rng.below(4) > 0).map(number => wanted_from(script, number))

  var game = Game.new(Case { number: 1, incident: :theft, script })
  for photo in opened.reversed() { _ = game.respond("x photo {photo.number}") }
  _ = game.respond("sleep")
  var model = Model { shutters: opened.map(photo => photo.time) }, past = List<Model>()
  for _ in 0..rng.below(2 * size) {
    if rng.below(10) == 0 and past.pop() is some(earlier) {
      _ = game.respond("undo")
      model = earlier
      continue
    }

    whim = helpers.whim(edit rng, day_of(game).house())
    action = if rng.below(8) == 0 { whim } else { script.get(past.size) else whim }
    if not model.allows(action) { continue }
    past.push(model)
    (start, text) = (model.now, answer_to(edit game, action))
    model.act(action)
    clicked = opened.filter(photo => start < photo.time <= model.now)
    expect text.lines().filter(line => line.contains("Click")).map(line => copy line)
      == clicked.map(photo => "* Click. {news_of(photo, model)}")
    is_clear = opened.all(photo => photo.is_met(model))
    expect text.contains("Every clue holds") == (is_clear and not clicked.is_empty())
    expect game.respond("hint").contains("Every clue holds") == is_clear
  }

  model.finish()
  expect_report_on(opened, model, game)
  right = opened.count(photo => photo.is_met(model))
  (right, opened.size - right)
}

fn news_of(photo: Wanted, model: Model) -> Text {
  verdict = if photo.is_met(model) { "came out just" } else { "didn't come out" }
  "Photograph {photo.number} {verdict} as you saw it."
}

fn expect_report_on(opened: [Wanted], model: Model, take game: Game) {
  diary = replay(day_of(game).actions()).diary
  text = game.respond("finish")
  var events_told = 0
  for photo in opened {
    Shot { view, account } = model.shots.get(photo.time) else panic("the whole day has gone by")
    caption = "- Photograph {photo.number} shows you in the {photo.view.room.name} at {hours.text(photo.time)}.\n"
    if view == photo.view {
      told = account.map(at => "    At {hours.text(diary[at].time)}: {diary[at].story}\n")
      expect text.contains(caption + told.join(""))
      events_told += told.size
    } else if view.room != photo.view.room {
      expect text.contains("{caption}  But you were in the {view.room.name}.\n")
    } else {
      expect text.contains("{caption}  You saw: ")
    }
  }

  failed = opened.count(photo => not photo.is_met(model))
  expect text.count("\n    At ") == events_told and text.count("- Photograph") == opened.size
  expect text.contains(if failed == 0 { "\nNo paradoxes." } else { "\n{failed} paradox" })
  expect not text.contains("Click")
}

test "on two thousand days, photographs come out and are explained as the rulebook says" {
  set_time_limit(120s)
  var right = 0, failed = 0
  for seed in 0..2000 {
    counts = pose_for_photographs(u64(seed))
    right += counts.0
    failed += counts.1
  }

  expect right > 1000 and failed > 1000
}

test "on any day, photographs come out as the rulebook says" (seed: u64) {
  _ = pose_for_photographs(seed)
}
