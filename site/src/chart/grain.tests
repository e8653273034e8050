import ../rules/helpers { at_home, march }
import ../rules/office { main_office }
import ../rules/promise { Target }
import ../rules/round { Round }

// A night is 16 of the axis's 1,000 hours, and a weekend is 64.
fn drawn_with(grain: F64) -> List<Text> {
  start = march("02 09:00")
  var round = Round(:opened, start, Target { allowance: 12 * 60, hours: :office }, main_office)
  round.run(at_home(), march("10 10:00"), [])
  round.run(at_home(), march("10 10:01"), [:customer])
  round.run(at_home(), march("10 11:00"), [])
  coarsened(ledger.lines_of(round, at_home()), Axis.to_scale(start, start + 60_000), grain)
    .map(it => "{it.kind.name} {length_text(it.length())}: {it.reason.cut(',').0}")
}

test "thin nights are drawn over, but not a wider weekend, the miss or the shortest pause" {
  expect drawn_with(2.0) == [
    "counted 28h: 12h of this time",
    "late 76h: 28h of this time",
    "closed 64h: Outside office hours",
    "late 25h: 9h of this time",
    "paused 1m: Waiting for the customer",
    "late 59m: Toward 12h of office hours",
  ]
}

expect drawn_with(1.5).size == 16 and drawn_with(1.5) == drawn_with(0.0)
