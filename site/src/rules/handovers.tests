// The claims are about replays that return. These tests see that they do, and compare the ledgers
// and the deadlines too.
import ./calendar { Calendar }
import ./disputes
import ./ledger { Line }

fn counted_before(lines: [Line], minute: Int) -> List<Int> {
  lines
    .filter(it => it.from < minute and it.kind is :counted | :late | :set_aside)
    .flat_map(it => [it.from, min(it.until, minute), Int(it.office)])
}

test "a handover leaves every minute and miss before it as it was" (seed: u64, wait: u16, to: u8) {
  drawn = disputes.draw(seed)
  at = drawn.history.opened_at + Int(wait) % (drawn.until - drawn.history.opened_at + 1)
  var handed = copy drawn.history
  position = handed.events.count(it => it.at <= at)
  handed.events.insert(position, Event { at, change: :handed_over(to % 3) })

  before = account_of(drawn.rota(), drawn.terms, at)
  after = account_of(Rota(handed, drawn.calendars), drawn.terms, at)
  expect counted_before(after.lines(), at) == counted_before(before.lines(), at)

  in_the_end = account_of(Rota(handed, drawn.calendars), drawn.terms, drawn.until)
  for i, tally in before.tallies {
    expect tally.round.miss is none or in_the_end.tallies[i].round.miss == tally.round.miss
  }
}

test "closing an office changes nothing for a ticket that was never there" (seed: u64) {
  drawn = disputes.draw(seed)
  var calendars = copy drawn.calendars.value
  for id in 0..3 {
    if not drawn.history.names(id) { calendars[id] = Calendar { shifts: [] } }
  }

  before = account_of(drawn.rota(), drawn.terms, drawn.until)
  after = account_of(Rota(drawn.history, Frozen.of(calendars)), drawn.terms, drawn.until)
  expect after.ledgers().map(it => (it.tally.verdict(), it.tally.deadline, it.lines))
    == before.ledgers().map(it => (it.tally.verdict(), it.tally.deadline, it.lines))
}
