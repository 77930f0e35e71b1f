// Times of day, in minutes since midnight, and what a clock's hands make of them.

pub const morning = 9 * 60
pub const noon = 12 * 60
pub const evening = 18 * 60
const half_day = 12 * 60

pub type Time = Int where morning <= it <= evening

// A position of the hands, in minutes past twelve. A clock doesn't know morning from afternoon.
pub type Dial = Int where 0 <= it < half_day

pub fn dial_at(time: Time) -> Dial { time % half_day }

// Returns when the hands stand there during the day, if they ever do.
pub fn time_at(dial: Dial) -> Time? { Time.of(dial) else Time.of(dial + half_day) }

pub fn dial_text(dial: Dial) -> Text {
  hour = if dial < 60 { 12 } else { dial / 60 }
  "{hour}:{(dial % 60).zero_pad(2)}"
}

pub fn text(time: Time) -> Text { dial_text(dial_at(time)) }

// Reads a time such as "3", "3:15", "15:15" or "noon".
pub fn parse_dial(word: Str) -> Dial? {
  if word == "noon" or word == "midday" { return 0 }
  (hour_digits, minute_digits) = word.cut(':')
  hour = try hour_digits.parse_digits(10)
  minute = try (minute_digits else "0").parse_digits(10)
  if hour > 23 or minute > 59 { return none }
  Dial.of(hour % 12 * 60 + minute)
}

expect parse_dial("15:15") == parse_dial("3:15")
expect parse_dial("3:60") is none and parse_dial("24") is none and parse_dial("3:") is none
expect text(noon + 5) == "12:05"
expect time_at(7 * 60) is none

test "every time of the day reads back as it's written" {
  time = each(morning..evening + 1)
  expect parse_dial(text(time)) is some(dial) and time_at(dial) == time
}
