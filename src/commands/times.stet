// Reads the lines that give a time: waiting, and setting the clock. Each takes the line as it was
// typed as well as its words, since those have lost any minus sign or fraction.
part of commands

fn wait(line: Str, said: [Text], now: Time) -> Action {
  if vocabulary.has_unreadable_number(line) { fail unclear_wait() }
  match said.filter(word => word != "for").map(word => word[..]) {
    [] => :wait_until(min(now + day.minutes_per_action, hours.evening))
    ["until" | "till" | "til", word] => wait_until(word)
    ["until" | "till" | "til", word, "oclock"] => wait_until(word)
    ["until" | "till" | "til", word, half] if half == "am" or half == "pm" =>
      wait_until(word + half)
    [word] if word.has(':') and not said.has("for") => wait_until(word)
    [count] | [count, "minute" | "minutes" | "min" | "mins"] => wait_for(count, 1, now)
    [count, "hour" | "hours"] => wait_for(count, 60, now)
    else => fail unclear_wait()
  }
}

fn wait_until(word: Str) -> Action {
  minutes = hours.parse(word) else fail unclear_wait()
  :wait_until(Time.of(minutes) else fail outside_hours())
}

fn wait_for(count: Str, unit_minutes: Int, now: Time) -> Action {
  units = if count == "a" or count == "an" {
    1
  } else {
    count.parse_digits(10) else fail unclear_wait()
  }

  if units > (hours.evening - now) / unit_minutes { fail outside_hours() }
  :wait_until(now + units * unit_minutes)
}

fn unclear_wait() -> Refusal { refusal("Try WAIT, WAIT 20 MINUTES or WAIT UNTIL 3:15.") }

fn outside_hours() -> Refusal { refusal("The day runs from nine in the morning until six.") }

// Returns none if the words don't end with a time, since "set" is also a way to say "put".
fn set_clock(line: Str, said: [Text], house: House) -> Action? {
  if said.any(word => is_of_clock(word)) and vocabulary.has_unreadable_number(line) {
    fail refusal("Try SET CLOCK TO 3:15.")
  }

  time = try hours.parse(try said.last())
  found = mentions(said[..said.size - 1], house.here)
  is_clock = if found.spot is some(spot) { spot == :clock } else { said.has("hands") }
  if not is_clock or found.item() is not none | some(:key) { fail refusal("Set what?") }
  found.need_here(house)
  :set_clock(hours.dial_at(time))
}

fn is_of_clock(word: Str) -> Bool { word == "hands" or vocabulary.noun(word) == :spot(:clock) }
