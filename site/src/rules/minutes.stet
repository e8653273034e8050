// Time is kept in whole minutes. An instant is a number of minutes since 1970 began in UTC, so a
// change of the office's clocks can't skip a minute or repeat one.

pub const hour = 60
pub const day = 24 * hour
pub const week = 7 * day
pub const year = 366 * day

pub const start_of_2000 = 10_957 * day
pub const start_of_2100 = 47_482 * day

pub type Instant = Int where start_of_2000 <= it < start_of_2100

// Writes a length in hours and never in days, since an office day and a calendar day differ.
pub fn length_text(length: Int) -> Text {
  (hours, rest) = (length / hour, length % hour)
  if hours == 0 { "{rest}m" } else if rest == 0 { "{hours}h" } else { "{hours}h {rest}m" }
}

// Reads a length such as "4h", "90m" or "1h 30m".
pub fn parse_length(typed: Str) -> Int? {
  text = typed.trim().lower_ascii()
  (hours, some(rest)) = text.cut('h') else return parse_count(try text.strip_suffix("m"))
  extra = if rest.is_blank() { 0 } else { try parse_count(try rest.strip_suffix("m")) }
  (try parse_count(hours)) * hour + extra
}

fn parse_count(text: Str) -> Int? { Int(try u32.of(try text.trim().parse_digits(10))) }

expect [0, 59, 60, 1501].map(length => length_text(length)) == ["0m", "59m", "1h", "25h 1m"]
expect parse_length(" 1H30 m ") == 90

test "a length reads back as it was written" (length: u32) {
  expect parse_length(length_text(length)) == Int(length)
}

test "a length needs whole numbers and their units" {
  typed = each("", "4", "h", "1.5h", "-2h", "1h 30", "2d", "99999999999999999999h")
  expect parse_length(typed) is none
}
