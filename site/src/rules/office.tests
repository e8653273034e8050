import ./calendar { Spell }
import ./helpers { date, utc }

fn london() -> Office {
  holidays = [Holiday { date: date("2026-04-03"), name: "Good Friday" }]
  Office { zone_name: "Europe/London", shifts: nine_to_five(), holidays }
}

test "the office opens at nine on its own clock, before and after the clocks go forward" {
  calendar = london().calendar()
  expect calendar.spell_at(utc("2026-03-27 08:00"))
    == Spell { door: :closed, until: utc("2026-03-27 09:00") }
  expect calendar.spell_at(utc("2026-03-30 08:00"))
    == Spell { door: :open, until: utc("2026-03-30 16:00") }
}

test "the office is closed from the closing minute, and at the weekend" {
  expect london().calendar().spell_at(utc(each("2026-03-27 17:00", "2026-03-28 12:00"))).door
    == :closed
}

test "a holiday runs from midnight to midnight in the office's zone" {
  spell = london().calendar().spell_at(utc("2026-04-02 23:00"))
  expect spell == Spell { door: :holiday("Good Friday"), until: utc("2026-04-03 23:00") }
}

test "a skipped time is refused, and a repeated one is the first" {
  wall = london().wall_clock()
  half_past_one = time.TimeOfDay.from_ms_since_midnight(90 * 60_000)
  expect wall.instant(LocalTime { date: date("2026-03-29"), time: half_past_one }) is none
  expect wall.instant(LocalTime { date: date("2026-10-25"), time: half_past_one })
    == utc("2026-10-25 00:30")
}

test "the calendar agrees with the time that's shown" (minute: Instant) {
  zone_name = each("UTC", "America/New_York", "Asia/Kathmandu", "Australia/Lord_Howe")
  place = Office { zone_name, shifts: nine_to_five() }
  local = place.wall_clock().local(minute)
  is_open = local.date.weekday() <= 5 and 9 <= local.time.hour < 17
  expect (place.calendar().spell_at(minute).door == :open) == is_open
}

test "a night shift is an hour shorter when the clocks go forward, and longer when they go back" {
  (saturday, length) = each(("2026-03-21", 120), ("2026-03-28", 60), ("2026-10-24", 180))
  calendar = Office { ..london(), shifts: [Shift { weekday: 6, opens: 0, closes: 120 }] }.calendar()
  noon = utc("{saturday} 12:00")
  expect List.filled_by(minutes.day, i => calendar.spell_at(noon + i).door).count(it => it == :open)
    == length
}

test "the calendar's offset is the wall clock's at every change, and as far as a deadline can be" {
  zone_name = each("Europe/London", "America/Sao_Paulo", "Australia/Lord_Howe", "Pacific/Apia")
  place = Office { zone_name, shifts: [] }
  wall = place.wall_clock()
  var from: Int = minutes.start_of_2000
  for era in place.calendar().eras {
    for minute in [from, (from + era.until) / 2, era.until - 1] {
      local = wall.local(minute)
      expect minute + era.offset
        == local.date.day_number() * 1440 + local.time.hour * 60 + local.time.minute
    }

    from = era.until
  }

  expect from >= minutes.start_of_2100 + 2 * minutes.year
}

test "a retyped time moves by as much as was typed, on either side of a change of the clocks" (
  number: u8,
  shown: u8,
  typed: u8,
) {
  zone_name = each("Europe/London", "America/Havana", "Australia/Lord_Howe", "Antarctica/Troll")
  wall = Office { zone_name, shifts: [] }.wall_clock()
  change = wall.eras()[Int(number) % 100].until
  (before, meant) = each((change + shown, change + typed), (change - 1 - shown, change - 1 - typed))
  expect wall.retyped(wall.local(meant), before) == Instant.of(meant)
}
