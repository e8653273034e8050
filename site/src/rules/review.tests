import ./disputes
import ./office
import ./sample

fn summary(found: Account) -> Text {
  tally = found.deciding() else return "-"
  "{found.verdict().label} {tally.count_text()}"
}

test "the sample's verdicts are those worked out by hand" {
  book = sample.easter()
  reviews = review_all(book, office.calendars_of(book.offices()))
  expect reviews.map(it => "{it.ticket.reference}: {it.accounts.map(summary).join(", ")}") == [
    "1042: Kept 3h 30m of 4h, Kept 5h 15m of 6h, Missed 9h 30m of 8h",
    "1035: Kept 45m of 1h, -, Kept 4h 30m of 24h",
    "1038: Kept 45m of 2h, Kept 1h of 6h, Missed 10h 40m of 8h",
    "1040: Kept 20m of 1h, -, Kept 14h of 16h",
    "1044: Kept 1h 30m of 4h, Kept 2h of 6h, Missed 18h 30m of 16h",
    "1046: Missed 2h 45m of 1h, -, Kept 6h 20m of 24h",
    "1047: Kept 45m of 4h, -, Paused 2h 15m of 16h",
    "1048: Running 5h 40m of 8h, -, No target 0m counted",
  ]

  score = score_of(book.promises[0], reviews)
  expect (score.kept, score.missed, score.open) == (6, 1, 1) and score.percent_kept() == 85
}

test "an open ticket is replayed for two years at most" {
  var book = sample.easter()
  book.as_of = minutes.start_of_2100 - 1
  open = review_all(book, office.calendars_of(book.offices()))[7]
  expect open.until == open.ticket.opened_at + 2 * minutes.year
}

test "ending a replay early changes no verdict, however late in its year the events are" (
  seed: u64,
) {
  set_time_limit(120s)
  drawn = disputes.draw(seed)
  var history = copy drawn.history
  delay = history.opened_at + minutes.year - history.last_event_at()
  for edit event in history.events { event.at += delay }

  present = history.opened_at + 3 * minutes.year
  found = review_of(history, [drawn.terms], drawn.hours, present).accounts[0]
  expected = account_of(history, drawn.terms, drawn.hours, present)
  expect found.tallies.map(it => (it.verdict(), it.round.miss))
    == expected.tallies.map(it => (it.verdict(), it.round.miss))
}
