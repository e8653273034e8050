import ./calendar { Spell }
import ./helpers { date, utc }

fn london() -> Office {
  holidays = [Holiday { date: date("2026-04-03"), name: "Good Friday" }]
  Office { zone_name: "Europe/London", shifts: nine_to_five(), holidays }
}

test "the office opens at nine on its own clock, before and after the clocks go forward" {
  hours = london().calendar()
  expect hours.spell_at(utc("2026-03-27 08:00"))
    == Spell { door: :closed, until: utc("2026-03-27 09:00") }
  expect hours.spell_at(utc("2026-03-30 08:00"))
    == Spell { door: :open, until: utc("2026-03-30 16:00") }
}

test "the office is closed from the closing minute, and at the weekend" {
  expect london().calendar().spell_at(utc(each("2026-03-27 17:00", "2026-03-28 12:00"))).door
    == :closed
}

test "a holiday runs from midnight to midnight in the office's zone" {
  spell = london().calendar().spell_at(utc("2026-04-02 23:00"))
  expect spell == Spell { door: :holiday("Good Friday"), until: utc("2026-04-03 23:00") }
}

test "a skipped time is refused, and a repeated one is the first" {
  wall = london().wall_clock()
  half_past_one = time.TimeOfDay.from_ms_since_midnight(90 * 60_000)
  expect wall.instant(LocalTime { date: date("2026-03-29"), time: half_past_one }) is none
  expect wall.instant(LocalTime { date: date("2026-10-25"), time: half_past_one })
    == utc("2026-10-25 00:30")
}

test "the calendar agrees with the time that's shown" (minute: Instant) {
  zone_name = each("UTC", "America/New_York", "Asia/Kathmandu", "Australia/Lord_Howe")
  place = Office { zone_name, shifts: nine_to_five() }
  local = place.wall_clock().local(minute)
  is_open = local.date.weekday() <= 5 and 9 <= local.time.hour < 17
  expect (place.calendar().spell_at(minute).door == :open) == is_open
}
