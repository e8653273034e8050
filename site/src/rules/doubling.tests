// The claim is about replays that return. This sees that they do.
import ./disputes

test "a second record of a hold's start or end, up to the next event, changes no round" (
  seed: u64,
  wait: u8,
) {
  drawn = disputes.draw(seed)
  events = drawn.history.events
  once = account_of(drawn.rota(), drawn.terms, drawn.until)
  for i, event in events {
    if event.change is not :did(:hold_began | :hold_ended) { continue }
    var doubled = copy drawn.history
    at = min(event.at + wait, events.get(i + 1)?.at else Int.max_value())
    doubled.events.insert(i + 1, Event { ..event, at })
    twice = account_of(Rota(doubled, drawn.calendars), drawn.terms, drawn.until)
    expect twice.tallies.map(it => (it.verdict(), it.round.counted(), it.deadline))
      == once.tallies.map(it => (it.verdict(), it.round.counted(), it.deadline))
    expect twice.ledgers().map(it => it.lines) == once.ledgers().map(it => it.lines)
  }
}
