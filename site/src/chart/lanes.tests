import ../rules/helpers { march, ticket_with }

test "the day on which the clocks go forward has 23 hours" {
  wall = office.Office { zone_name: "Europe/London", shifts: [] }.wall_clock()
  found = days(wall, march("28 12:00"), march("30 00:00"))
  expect found.map(it => "{it.value} {(it.until - it.from) / 60}")
    == ["Sat 28 12", "Sun 29 23", "Mon 30 1"]
}

test "a band lasts until its fact changes" {
  history = ticket_with([("02 10:00", :did(:assigned)), ("02 11:00", :set_urgency(:low))])
  found = trace_of(history, march("02 11:30"), it => it.urgency)
  expect found.map(it => "{it.value.name} {it.until - it.from}") == ["normal 120", "low 30"]
}
