import ./disputes
import ./office
import ./sample
import ./verdict_csv
import ./wording

fn summary(found: Account) -> Text {
  tally = found.deciding() else return "-"
  "{found.verdict().label} {wording.count_text(tally)}"
}

test "the sample's verdicts are those worked out by hand" {
  book = sample.easter()
  reviews = review_all(book, office.calendars_of(book.offices()))
  expect reviews.map(it => "{it.ticket().reference}: {it.accounts.map(summary).join(", ")}") == [
    "1042: Kept 3h 30m of 4h, Kept 5h 15m of 6h, Missed 9h 30m of 8h",
    "1035: Kept 45m of 1h, -, Kept 4h 30m of 24h",
    "1038: Kept 45m of 2h, Kept 1h of 6h, Missed 10h 40m of 8h",
    "1040: Kept 20m of 1h, -, Kept 14h of 16h",
    "1044: Kept 1h 30m of 4h, Kept 2h of 6h, Missed 18h 30m of 16h",
    "1046: Missed 2h 45m of 1h, -, Kept 6h 20m of 24h",
    "1047: Kept 45m of 4h, -, Paused 2h 15m of 16h",
    "1048: Running 5h 40m of 8h, -, No target 0m counted",
  ]

  score = score_of(book.promises[0], reviews)
  expect (score.kept, score.missed, score.open) == (6, 1, 1) and score.percent_kept() == 85
}

test "an open ticket is replayed for two years at most" {
  var book = sample.easter()
  book.as_of = minutes.start_of_2100 - 1
  open = review_all(book, office.calendars_of(book.offices()))[7]
  expect open.until == open.ticket().opened_at + 2 * minutes.year
}

test "ending a replay early changes no verdict, however late in its year the events are" (
  seed: u64,
) {
  set_time_limit(120s)
  drawn = disputes.draw(seed)
  var history = copy drawn.history
  delay = history.opened_at + minutes.year - history.last_event_at()
  for edit event in history.events { event.at += delay }

  present = history.opened_at + 3 * minutes.year
  found = review_of(history, [drawn.terms], drawn.calendars, present).accounts[0]
  expected = account_of(Rota(history, drawn.calendars), drawn.terms, present)
  expect found.tallies.map(it => (it.verdict(), it.round.miss))
    == expected.tallies.map(it => (it.verdict(), it.round.miss))
}

test "the download of the sample's verdicts has exactly the expected rows" {
  book = sample.easter()
  reviews = review_all(book, office.calendars_of(book.offices()))
  expect verdict_csv.write(reviews, book.office.wall_clock()).replace("\r\n", "\n") == """
    ticket,promise,round,verdict,started,deadline,minutes_counted,target
    1042,First reply,1,Kept,2026-04-02 15:10,2026-04-07 11:10,210,4h of office hours
    1042,Next reply,1,Kept,2026-04-04 11:30,2026-04-07 15:00,100,6h of office hours
    1042,Next reply,2,Kept,2026-04-07 15:00,2026-04-08 13:00,315,6h of office hours
    1042,Resolution,1,Missed,2026-04-02 15:10,2026-04-08 14:30,570,8h of office hours
    1035,First reply,1,Kept,2026-03-29 00:40,2026-03-29 02:40,45,1h around the clock
    1035,Resolution,1,Kept,2026-03-29 00:40,2026-03-30 01:40,270,24h around the clock
    1038,First reply,1,Kept,2026-03-30 09:20,2026-03-30 11:20,45,2h of office hours
    1038,Next reply,1,Kept,2026-04-01 14:00,2026-04-02 12:00,60,6h of office hours
    1038,Resolution,1,Missed,2026-03-30 09:20,2026-03-31 09:20,640,8h of office hours
    1040,First reply,1,Kept,2026-03-31 16:00,2026-03-31 17:00,20,1h around the clock
    1040,Resolution,1,Kept,2026-03-31 16:00,2026-04-02 16:00,840,16h of office hours
    1044,First reply,1,Kept,2026-04-07 09:30,2026-04-07 13:30,90,4h of office hours
    1044,Next reply,1,Kept,2026-04-09 10:00,2026-04-09 16:00,120,6h of office hours
    1044,Resolution,1,Missed,2026-04-07 09:30,2026-04-09 13:30,1110,16h of office hours
    1046,First reply,1,Missed,2026-04-08 13:00,2026-04-08 15:30,165,1h around the clock
    1046,Resolution,1,Kept,2026-04-08 13:00,2026-04-09 13:00,380,24h around the clock
    1047,First reply,1,Kept,2026-04-09 09:15,2026-04-09 13:15,45,4h of office hours
    1047,Resolution,1,Paused,2026-04-09 09:15,,135,16h of office hours
    1048,First reply,1,Running,2026-04-09 14:20,2026-04-10 14:20,340,8h of office hours
    1048,Resolution,1,No target,2026-04-09 14:20,,0,

    """
}
