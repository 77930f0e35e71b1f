// Times of day, in minutes since midnight, and what a clock's hands make of them.

pub const morning = 9 * 60
pub const noon = 12 * 60
pub const evening = 18 * 60
const half_day = 12 * 60

pub type Time = Int where morning <= it <= evening

// A position of the hands, in minutes past twelve. A clock doesn't know morning from afternoon.
pub type Dial = Int where 0 <= it < half_day

pub fn dial_at(minutes: Int) -> Dial { minutes.floor_mod(half_day) }

// Returns the time of day at which a going clock shows this, or none if that's before nine or after
// six.
pub fn time_shown(dial: Dial) -> Time? {
  Time.of(if dial < morning { dial + half_day } else { dial })
}

pub fn dial_text(dial: Dial) -> Text {
  hour = if dial < 60 { 12 } else { dial / 60 }
  "{hour}:{(dial % 60).zero_pad(2)}"
}

pub fn text(time: Time) -> Text { dial_text(dial_at(time)) }

// Reads a time such as "3", "3:15", "3:15pm", "15:15" or "noon", as minutes since midnight. A bare
// hour from 1 to 8 is taken to be after noon, since the day starts at nine.
pub fn parse(word: Str) -> Int? {
  if word == "noon" or word == "midday" { return noon }
  digits = word.strip_suffix("am") else word.strip_suffix("pm") else word
  (hour_digits, minute_digits) = digits.cut(':')
  hour = try hour_digits.parse_digits(10)
  if minute_digits is some(given) and given.size != 2 { return none }
  minute = try (minute_digits else "0").parse_digits(10)
  if hour > 23 or minute > 59 or (hour > 12 and word.ends_with("am")) { return none }
  is_after_noon =
    word.ends_with("pm") or (not word.ends_with("am") and (1 <= hour <= 8 or hour >= 12))
  hour % 12 * 60 + minute + if is_after_noon { half_day } else { 0 }
}

expect parse("15:15") == parse("3:15") and parse("3:15pm") == 15 * 60 + 15
expect parse("10pm") == 22 * 60 and parse("3am") == 3 * 60 and parse("12") == noon
expect parse("3:60") is none and parse("24") is none and parse("3:") is none
expect text(noon + 5) == "12:05"

test "every time of the day reads back as it's written" {
  time = each(morning..evening + 1)
  expect parse(text(time)) == time
  expect time_shown(dial_at(time)) == time
}

test "only what a clock could say is read as a time" {
  for hour in 0..=25 {
    for minutes in ["5", "05", "50", "59", "60", "005"] {
      for half in ["", "am", "pm"] {
        word = "{hour}:{minutes}{half}"
        is_time = hour < (if half == "am" { 13 } else { 24 }) and minutes is "05" | "50" | "59"
        read_back = parse(word).map(time => dial_text(dial_at(time)))
        expected = if is_time { "{(hour + 11) % 12 + 1}:{minutes}" } else { "" }
        expect (word, read_back else "") == (word, expected)
      }
    }
  }
}
