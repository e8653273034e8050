// The claims are about replays that return. These tests see that they do, and compare the ledgers
// and the deadlines too.
import ./calendar { Calendar }
import ./disputes
import ./ledger { Line }

fn counted_before(lines: [Line], minute: Int) -> List<Int> {
  lines
    .filter(it => it.from < minute and it.kind is :counted | :late | :set_aside)
    .flat_map(it => [it.from, min(it.until, minute), Int(it.office)])
}

test "a handover leaves every minute and miss before it as it was" (seed: u64, wait: u16, to: u8) {
  drawn = disputes.draw(seed)
  at = drawn.history.opened_at + Int(wait) % (drawn.until - drawn.history.opened_at + 1)
  var handed = copy drawn.history
  position = handed.events.count(it => it.at <= at)
  handed.events.insert(position, Event { at, change: :handed_over(to % 3) })

  before = account_of(drawn.history, drawn.terms, drawn.calendars, at)
  after = account_of(handed, drawn.terms, drawn.calendars, at)
  expect counted_before(after.lines(handed, drawn.calendars), at)
    == counted_before(before.lines(drawn.history, drawn.calendars), at)

  in_the_end = account_of(handed, drawn.terms, drawn.calendars, drawn.until)
  for i, tally in before.tallies {
    expect tally.round.miss is none or in_the_end.tallies[i].round.miss == tally.round.miss
  }
}

test "closing an office changes nothing for a ticket that was never there" (seed: u64) {
  drawn = disputes.draw(seed)
  var calendars = copy drawn.calendars
  for id in 0..3 {
    if not drawn.history.names(id) { calendars[id] = Calendar { shifts: [] } }
  }

  before = account_of(drawn.history, drawn.terms, drawn.calendars, drawn.until)
  after = account_of(drawn.history, drawn.terms, calendars, drawn.until)
  expect after.tallies.map(it => (it.verdict(), it.deadline, it.lines(drawn.history, calendars)))
    == before.tallies.map(
      it => (it.verdict(), it.deadline, it.lines(drawn.history, drawn.calendars))
    )
}
