// The claims are about replays that return. This sees that they do.
import ./disputes

test "extra time changes no round's count, breaks no promise, and brings no deadline forward" (
  seed: u64,
) {
  drawn = disputes.draw_with_pauses(seed)
  blank = Promise { ..drawn.terms, least_after_pause: none }
  found = account_of(drawn.rota(), drawn.terms, drawn.until)
  without = account_of(drawn.rota(), blank, drawn.until)
  expect found.tallies.map(it => it.round.counted())
    == without.tallies.map(it => it.round.counted())
  for i, plain in without.tallies {
    expect plain.round.extras.is_empty()
    expect found.tallies[i].verdict() == plain.verdict() or plain.verdict() == :missed
    if found.tallies[i].deadline is some(due) and plain.deadline is some(plain_due) {
      expect due >= plain_due
    }
  }
}
