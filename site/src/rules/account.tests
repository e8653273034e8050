import ./disputes
import ./helpers { utc_office, utc_wall }
import ./morning { assigned, at_noon, paused_twice }
import ./slow_model
import ./ticket { Change }
import ./wording { count_text, deadline_text, statement }

fn headline(history: [(Str, Change)]) -> Text {
  found = at_noon(history)
  tally = found.deciding() else return found.verdict().label
  "{found.verdict().label}, {count_text(tally)}. {deadline_text(tally, utc_wall())}"
}

expect headline([]) == "Not started"
expect headline([assigned]) == "Running, 45m of 1h. Due Mon 2 Mar 12:15"

expect headline([assigned, ("02 11:20", :did(:sent_to_supplier))])
  == "Paused, 5m of 1h. Due Mon 2 Mar 12:55 if resumed now"

expect headline([assigned, ("02 11:20", :did(:agent_replied))])
  == "Kept, 5m of 1h. Was due Mon 2 Mar 12:15"

expect headline([assigned, ("02 11:20", :set_urgency(:low))])
  == "No target, 5m counted. No clause fits this ticket"

test "a missed round decides the verdict, though a later one was kept" {
  history: List<(Str, Change)> = [
    ("02 09:00", :did(:assigned)),
    ("02 10:01", :did(:agent_replied)),
    assigned,
    ("02 11:20", :did(:agent_replied)),
  ]

  expect headline(history) == "Missed, 1h 1m of 1h. Broken Mon 2 Mar 10:00"
}

test "of two missed rounds, the first decides" {
  expect headline([("02 09:00", :did(:assigned)), ("02 10:10", :did(:customer_wrote))])
    == "Missed, 1h 10m of 1h. Broken Mon 2 Mar 10:00"
}

test "a round that's missed and then paused is still missed" {
  expect headline([("02 09:00", :did(:assigned)), ("02 10:01", :did(:sent_to_supplier))])
    == "Missed, 1h 1m of 1h. Broken Mon 2 Mar 10:00"
}

test "a restart neither keeps a promise nor undoes a miss" {
  (restarted_at, verdict) = each(("02 11:00", Verdict.restarted), ("02 11:01", Verdict.missed))
  found = at_noon([("02 10:00", :did(:assigned)), (restarted_at, :did(:customer_wrote))])
  expect found.tallies.map(tally => tally.verdict()) == [verdict, :running]
  expect not statement(found, [utc_office]).contains("kept")
}

test "the deadline that a paused round is shown is the one that it has on resuming" {
  least = each(1, 10, 11, 600)
  paused = at_noon(paused_twice[..2], least_after_pause: least).tallies[0]
  resumed =
    at_noon(paused_twice[..2] + [("02 12:00", :did(:supplier_answered))], least_after_pause: least)
  expect count_text(paused) == "50m of 1h" and paused.deadline == resumed.tallies[0].deadline
}

test "the offices' shares add up to the count, and each is the minutes that it counted" (
  seed: u64,
) {
  drawn = disputes.draw(seed)
  found = account_of(drawn.rota(), drawn.terms, drawn.until)
  for i, slow in slow_model.slow_replay(drawn.history, drawn.terms, drawn.calendars, drawn.until) {
    var expected = Map<Size, Int>()
    for minute in slow.minutes() {
      expected.get_or_insert(minute.office, 0) += if minute.kind is :counted | :late {
        1
      } else {
        0
      }
    }

    shares = ledger.counts_by_office(found.ledger(i + 1).lines)
    expect shares == expected and shares.values().sum() == found.tallies[i].round.counted()
  }
}
