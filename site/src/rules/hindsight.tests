// The claims are about replays that return. These tests see that they do.
import ./disputes
import ./helpers { in_three_offices, utc }
import ./office
import ./sample
import ./ticket { Change }

test "a miss shows from the next minute on, whatever follows it" (
  seed: u64,
  changes: List<Change>,
  wait: u8,
) {
  drawn = disputes.draw(seed)
  for i, tally in account_of(drawn.rota(), drawn.terms, drawn.until).tallies {
    miss = tally.round.miss else continue
    var edited = copy drawn.history
    edited.events.retain(event => event.at <= miss.at)
    for step, change in changes {
      edited.events.push(Event { at: miss.at + 1 + step, change: in_three_offices(change) })
    }

    found = account_of(Rota(edited, drawn.calendars), drawn.terms, miss.at + 1 + wait)
    expect found.tallies[i].round.miss == miss and found.verdict() == :missed
  }
}

test "a pause that's saved just after a deadline leaves the miss, and one in time prevents it" {
  (time, verdict) = each(("08:21", "Missed"), ("08:20", "Kept"))
  pause = Event { at: utc("2026-03-31 {time}"), change: :did(:hold_began) }
  saved = after_saving(sample.easter(), "1038", pause, none)
  expect review_all(saved, office.calendars_of(saved.offices()))[2].accounts[2].verdict().label
    == verdict
}
