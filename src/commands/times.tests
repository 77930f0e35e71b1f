test "the clock's own key stops it" {
  expect outcome(:hall, "stop the clock with the key") is some(house)
    and house.trace(:clock) == :stopped(9 * 60)
  expect outcome(:hall, "put the hat on the clock at 3") is none
}

test "with any item, a line to stop the clock does so or is refused, and only the key sets it" {
  item = each(Item.all)
  if outcome(:hall, "stop the clock with the {item.name}") is some(house) {
    expect house.trace(:clock) == :stopped(9 * 60)
  }

  expect (meaning(:hall, "set the clock with the {item.name} to 3") is not none) == (item == :key)
  expect (meaning(:hall, "wind the clock with the {item.name}") is not none) == (item == :key)
}

test "a point between digits is a time, and a sign only matters where a number is read" {
  expect in_room(:hall, "wait until 10.35") == :act(:wait_until(10 * 60 + 35))
  expect meaning(:hall, each("wait until -10.35", "wait .10:35", "set clock to 3:15½")) is none
  expect in_room(:hall, "wait - 5 minutes") == :act(:wait_until(9 * 60 + 5))
  expect message_from("catch-22") == "CATCH 22"
}

// Returns ways to make a whole number negative, or a fraction.
fn unwhole(number: Str) -> List<Text> {
  var forms: List<Text> = [
    "1/{number}",
    "1\u{2044}{number}",
    "{number}¹/₂",
    "{number}.5",
    "{number}.\u{ff15}",
  ]
  for sign in [
    "-",
    "\u{2212}",
    "\u{2013}",
    "\u{2010}",
    "\u{ff0d}",
    "⁻",
    "➖\u{fe0f}",
    ".",
    "·",
    "\u{ff0e}",
  ] {
    for form in ["S#", "(S#)", "S(#)", "\"S#\"", "S'#'", ",S#", "S\u{200b}#"] {
      forms.push(form.replace("S", sign).replace("#", number))
    }
  }

  for code in 0..0x3000 {
    char = Char.of(u32(code)) else continue
    if char != '\u{2044}' and unicode.nfkd("{char}").contains("\u{2044}") {
      forms.append(["{char}", "{number}{char}", "{number} {char}", "{char}{number}"])
    }
  }

  forms
}

test "wherever a whole number will do, a fraction or a negative number is refused" {
  (lines, reason) = each(
    ("x photo #|open photograph number #, please", "Which photograph: 1, 2 or 3?"),
    (
      "wait #|z #.|wait for # minutes|wait # hours|wait until #|wait till # pm|wait until # o'clock",
      "Try WAIT, WAIT 20 MINUTES or WAIT UNTIL 3:15.",
    ),
    ("set the clock to #|set the hands with the key to #", ""),  // Any refusal will do.
  )

  forms = unwhole("2")
  for pattern in lines.split('|') {
    for whole in ["2", "(2)", "2."] { expect objection(:hall, pattern.replace("#", whole)) == "" }
    for form in forms {
      for line in [pattern.replace("#", form), pattern.replace(" #", "-2")] {
        given = objection(:hall, line)
        expect (line, if reason == "" { given != "" } else { given == reason }) == (line, true)
      }
    }
  }
}
