// One weekday's hours as a line of text, such as "09:00-12:30, 13:30-17:00".
import ./calendar { Shift, WallTime, Weekday }
import ./minutes { hour }

pub fn write(shifts: [Shift], weekday: Weekday) -> Text {
  shifts
    .filter(it => it.weekday == weekday)
    .map(it => "{time_text(it.opens)}-{time_text(it.closes)}")
    .join(", ")
}

fn time_text(time: WallTime) -> Text { "{(time / hour).zero_pad(2)}:{(time % hour).zero_pad(2)}" }

pub fn parse(text: Str, weekday: Weekday) -> List<Shift>? {
  var shifts = List<Shift>()
  if text.trim().equals_no_case_ascii("closed") { return shifts }
  for part in text.replace("–", "-").split(',') {
    if part.is_blank() { continue }
    (from, until) = part.cut('-')
    (opens, closes) = (try parse_time(from), try parse_time(try until))
    if opens >= closes { return none }
    shifts.push(Shift { weekday, opens, closes })
  }

  shifts.sorted_by(shift => shift.opens)
}

fn parse_time(text: Str) -> WallTime? {
  (hours, rest) = text.trim().cut(':')
  past = rest else "00"
  extra = try past.parse_digits(10)
  if hours.size > 2 or past.size != 2 or extra >= hour { return none }
  WallTime.of((try hours.parse_digits(10)) * hour + extra)
}

expect parse("13:30–24, 9 - 12", 2).map(shifts => write(shifts, 2)) == "09:00-12:00, 13:30-24:00"
expect parse(each("", "Closed"), 0)?.size == 0
expect parse(each("9-5", "9-9", "9", "9-24:01", "9:60-17", "9:5-17", "nine-five"), 0) is none
