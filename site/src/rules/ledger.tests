import ./helpers { at_home, march }
import ./office { main_office }

test "a round is split at its pauses, at closing time and at the miss" {
  var round =
    Round(:opened, march("06 14:00"), Target { allowance: 90, hours: :office }, main_office)
  round.run(at_home(), march("06 15:00"), [:customer])
  round.run(at_home(), march("06 16:00"), [:customer, :supplier])
  round.run(at_home(), march("09 09:45"), [])
  expect lines_of(round, at_home())
      .map(it => "{it.kind.name} {it.length()} {it.total}: {it.reason}")
    == [
      "paused 60 0: Waiting for the customer",
      "paused 60 0: Waiting for the customer and waiting for a supplier",
      "counted 60 60: Toward 1h 30m of office hours",
      "closed 3840 60: Outside office hours",
      "counted 30 90: Toward 1h 30m of office hours",
      "late 15 105: Toward 1h 30m of office hours",
    ]
  expect shares_of(lines_of(round, at_home())).map(share => share.length) == [90, 15, 120, 3840]
}

type Step = run(u8) | pause(u8, Hold) | retarget(Target?) | stop_for(u8)

test "the lines fill the round, and add up to its count" (first: Target, steps: List<Step>) {
  var round = Round(:opened, march("02 09:00"), first, main_office)
  for step in steps {
    match step {
      :run(length) => round.run(at_home(), round.now + 7 * Int(length), [])
      :pause(length, hold) => round.run(at_home(), round.now + length, [hold])
      :retarget(target) => round.retarget(target)
      :stop_for(length) => {
        round.end(:stopped(:did(:solved)))
        round.carry_on(at_home(), round.now + length)
      }
    }
  }

  var at: Int = round.started_at, total = 0
  for line in lines_of(round, at_home()) {
    if line.kind.counts { total += line.length() }
    expect line.from == at and line.until > at and line.total == total
    at = line.until
  }

  expect at == round.now and total == round.counted()
}

test "a line ends at each handover, even one that's taken back at once, but not at an idle one" {
  history = helpers.ticket_with([
    ("02 15:00", :handed_over(main_office)),
    ("02 15:30", :handed_over(1)),
    ("02 16:00", :handed_over(main_office)),
    ("02 16:00", :handed_over(1)),
  ])
  var round =
    Round(:opened, march("02 14:00"), Target { allowance: 600, hours: :office }, main_office)
  rota = Rota(history, helpers.three_calendars)
  round.run(rota, march("02 18:00"), [])
  expect lines_of(round, rota).map(it => "{it.kind.name} {it.length()} in {it.office}")
    == ["counted 90 in 0", "counted 30 in 1", "counted 120 in 1"]
}
