import ./rulebook { Model }

test "every case can be played, has its incident, and leaves plenty to find" {
  set_time_limit(120s)
  for number in 1..=count {
    case = generate(number)
    evening = case.evening()
    changed = Spot.all.filter(spot => evening.is_disturbed(spot))
    expect changed.has(case.incident.spot)
    expect changed.size >= 4
    expect (number, has_footprints(evening)) == (number, true)
  }
}

test "every case's clues are what the rulebook makes of its day" {
  set_time_limit(120s)
  for number in 1..=count {
    case = generate(number)
    var model = Model {}
    for action in case.script {
      expect model.allows(action)
      model.act(action)
    }

    model.finish()
    model.expect_like(case.evening())
  }
}

test "every case's photographs are what the rulebook makes of each quarter of its day" {
  set_time_limit(120s)
  for number in 1..=count {
    case = generate(number)
    (taken, lines) = (case.photos(), case.script.size)
    expect taken.map(photo => photo.number) == [1, 2, 3]
    expect 9 * 60 < taken[0].time() < taken[1].time() < taken[2].time() < 18 * 60
    var model = Model {}
    for at, action in case.script {
      if [lines / 4, lines / 2, 3 * lines / 4].find(at) is some(which) {
        model.expect_like(taken[which].scene)
      }

      model.act(action)
    }
  }
}

test "a case's number is all that decides it" (number: Number) {
  expect generate(number) == generate(number)
}

test "cases differ" {
  var evenings = List<House>()
  for number in 1..=100 { evenings.push_unique(generate(number).evening()) }
  expect evenings.size == 100
}

fn has_footprints(evening: House) -> Bool {
  Spot.all.any(spot => evening.trace(spot) is :footprints(_))
}

test "a case whose trail is covered up still has footprints" {
  expect has_footprints(generate(8981).evening())
}
