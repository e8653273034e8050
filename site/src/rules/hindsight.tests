// The claims are about replays that return. These tests see that they do.
import ./disputes
import ./ticket { Change }

test "a miss shows from the next minute on, whatever follows it" (
  seed: u64,
  changes: List<Change>,
  wait: u8,
) {
  drawn = disputes.draw(seed)
  for i, tally in account_of(drawn.history, drawn.terms, drawn.hours, drawn.until).tallies {
    miss = tally.round.miss else continue
    var edited = copy drawn.history
    edited.events.retain(event => event.at <= miss.at)
    for step, change in changes { edited.events.push(Event { at: miss.at + 1 + step, change }) }
    found = account_of(edited, drawn.terms, drawn.hours, miss.at + 1 + wait)
    expect found.tallies[i].round.miss == miss and found.verdict() == :missed
  }
}
