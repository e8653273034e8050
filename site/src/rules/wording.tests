import ./account { account_of }
import ./disputes
import ./helpers { ticket_with, utc, utc_wall }
import ./morning { assigned, at_noon, paused_twice }
import ./promise { Clause, Promise, Target }
import ./review { Review }
import ./rota { Rota }
import ./ticket { Action, Event, Ticket }
import ./verdict_csv

const offices: List<Office> =
  List.filled_by(3, id => Office { id, name: "Desk {id}", zone_name: "UTC", shifts: [] })

// These two are for a ticket that stays in the only office.
fn statement_of(found: Account) -> Text { statement(found, offices[..1]) }
fn story_of(found: Account) -> Text { story(found.ledger(1), utc_wall(), offices[..1]) }

test "the statement explains a miss that the last count doesn't show" {
  found =
    at_noon([assigned, ("02 11:30", :set_urgency(:high)), ("02 11:40", :set_urgency(:normal))])
  expect statement_of(found).lines() == [
    "Ticket 1, Reply: Missed, as of Mon 2 Mar 2026, 12:00",
    "Times are in UTC.",
    "",
    "The clock started on Mon 2 Mar 11:15 (assigned), and hadn't stopped by Mon 2 Mar 12:00. "
      + "The promise was broken on Mon 2 Mar 11:30, when its target became 10m of office hours, "
      + "and more than that had already counted. The later change of target doesn't undo that.",
    "- Mon 2 Mar 11:15 to Mon 2 Mar 11:30: 15m, counted. Toward 1h of office hours.",
    "- Mon 2 Mar 11:30 to Mon 2 Mar 11:40: 10m, counted late. Toward 10m of office hours.",
    "- Mon 2 Mar 11:40 to Mon 2 Mar 12:00: 20m, counted late. Toward 1h of office hours.",
    "In all: 45m of 1h.",
  ]
}

test "the statement gives each extra, and each line has the target of its own minutes" {
  found = at_noon(paused_twice, least_after_pause: 30)
  expect statement_of(found).lines()[3..] == [
    "The clock started on Mon 2 Mar 10:00 (assigned), and hadn't stopped by Mon 2 Mar 12:00. "
      + "After a pause, an extra 20m was given on Mon 2 Mar 11:00. "
      + "After a pause, an extra 20m was given on Mon 2 Mar 11:20. "
      + "The promise was broken on Mon 2 Mar 11:50, when its 1h 40m of office hours ran out.",
    "- Mon 2 Mar 10:00 to Mon 2 Mar 10:50: 50m, counted. Toward 1h of office hours.",
    "- Mon 2 Mar 10:50 to Mon 2 Mar 11:00: 10m, paused. Waiting for a supplier.",
    "- Mon 2 Mar 11:00 to Mon 2 Mar 11:20: 20m, counted. Toward 1h 20m of office hours.",
    "- Mon 2 Mar 11:20 to Mon 2 Mar 11:50: 30m, counted. Toward 1h 40m of office hours.",
    "- Mon 2 Mar 11:50 to Mon 2 Mar 12:00: 10m, counted late. Toward 1h 40m of office hours.",
    "In all: 1h 50m of 1h 40m.",
  ]
}

test "a new target that's overrun is given with the extra time on top" {
  found = at_noon(paused_twice + [("02 11:30", :set_urgency(:high))], least_after_pause: 30)
  expect story_of(found).ends_with(
    "when its target became 50m of office hours, and more than that had already counted."
  )
}

test "extra time can take a target past the longest that a clause may have" {
  found = at_noon(paused_twice, least_after_pause: 60_000)
  expect count_text(found.tallies[0]) == "1h 50m of 1001h 10m"
  expect story_of(found).contains("Of its 1001h 10m of office hours, 999h 20m")
}

test "a round's story, and the copy, give just the deadline that the download has" (seed: u64) {
  drawn = disputes.draw(seed)
  wall = utc_wall()
  found = account_of(drawn.rota(), drawn.terms, drawn.until)
  reviewed = Review { rota: found.rota, until: drawn.until, accounts: [found] }
  rows = verdict_csv.write([reviewed], wall).lines()
  for tally in found.tallies {
    cell = rows[tally.number].split(',').list()[5]
    told = story(found.ledger(tally.number), wall, offices)
    lead_in = if tally.verdict() == :missed { "broken on " } else { "due on " }
    if cell.is_empty() {
      expect not told.contains(lead_in)
    } else {
      expect told.contains("{lead_in}{wall.text(utc(cell))}")
    }

    expect statement(found, offices).contains(told)
  }
}

// The clocks go back by half an hour on Lord Howe, by two in Troll, and across midnight in Sao
// Paulo.
test "a time that's sent out has its offset just when another minute reads the same" (
  number: u8,
  lead: u8,
  gaps: (u8, u8, u8),
) {
  set_time_limit(120s)
  zone_name = each("Europe/London", "America/Sao_Paulo", "Australia/Lord_Howe", "Antarctica/Troll")
  place = Office { zone_name, shifts: [] }
  (wall, calendars) = (place.wall_clock(), office.calendars_of([place]))
  change = calendars[0].eras[number % 30].until
  var history = Ticket { ..ticket_with([]), opened_at: change - lead }
  for (gap, action) in [(gaps.0, Action.sent_to_supplier), (gaps.1, Action.supplier_answered)] {
    history.events.push(Event { at: history.last_event_at() + gap % 90, change: :did(action) })
  }

  terms = Promise {
    id: 1,
    name: "Reply",
    starts_on: [:opened],
    pauses_while: [:supplier],
    least_after_pause: 60,
    clauses: [Clause { id: 1, target: Target { allowance: 60, hours: :around_the_clock } }],
  }

  until = history.last_event_at() + gaps.2 % 90
  found = account_of(Rota(history, calendars), terms, until)
  (tally, copied) = (found.tallies[0], statement(found, [place]))
  expect copied.contains("as of {unambiguous(wall, "%a %-d %b %Y, %H:%M", until)}\n")

  // Once each time is struck out as it should be written, no time and no offset is left.
  var rest: Text = copied.cut('\n').1 else ""
  times = found.ledger(1).lines.map(it => it.from)
    + tally.round.extras.map(it => it.at)
    + [until, tally.deadline else until]
  for minute in times {
    rest = rest.replace(unambiguous(wall, "%a %-d %b %H:%M", minute), "@")
  }

  expect rest.split('@').list()[1..].all(after => after[0] is ' ' | ',' | '.' | ':')
  expect rest.split(':').list()[1..].all(after => after[0] == ' ')

  download = verdict_csv.write([Review { rota: found.rota, until, accounts: [found] }], wall)
  expect download.lines()[1].split(',').list()[4..6].join(",")
    == [history.opened_at, tally.deadline else until]
      .map(it => unambiguous(wall, "%F %H:%M", it))
      .join(",")
}

fn unambiguous(wall: WallClock, pattern: Str, minute: Int) -> Text {
  plain = wall.format(pattern, minute)
  has_twin = [-120, -60, -30, 30, 60, 120].any(gap => wall.format(pattern, minute + gap) == plain)
  if has_twin { plain + wall.format("%z", minute) } else { plain }
}
