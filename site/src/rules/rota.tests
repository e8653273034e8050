import random
import time
import ./calendar { Era, Holiday }
import ./disputes
import ./minutes { day }

// The holidays are in no order, and may be doubled or in a row. The clocks change at any minute.
test "leaping over months finds the open minutes that going from door to door does" (seed: u64) {
  drawn = disputes.draw(seed)
  var calendars = copy drawn.calendars.value, rng = random.new(seed)
  from = drawn.history.opened_at + rng.below(3 * day)
  until = from + rng.below(120 * day)
  for _, edit calendar in calendars {
    for _ in 0..rng.below(40) {
      date = time.Date.from_day_number(from / day - 2 + rng.below(124))
      calendar.holidays.push(Holiday { date, name: "Fair" })
    }

    calendar.eras.insert(1, Era { until: from + rng.below(120 * day), offset: 30 * rng.below(9) })
  }

  rota = Rota(drawn.history, Frozen.of(calendars))
  var at = from, spells = List<(Int, Int)>()
  while at < until {
    duty = rota.duty_at(at)
    if duty.door == :open { spells.push((at, min(duty.until, until))) }
    at = duty.until
  }

  expect rota.count_open(from, until) == spells.sum(((opens, closes)) => closes - opens)
  var passed = 0
  for (opens, closes) in spells[..min(spells.size, 10)] {
    expect rota.open_minute_after(passed, from, until) == opens
    passed += closes - opens
    expect rota.open_minute_after(passed - 1, from, until) == closes - 1
  }
}
