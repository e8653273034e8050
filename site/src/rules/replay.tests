import ./account
import ./calendar { Holiday }
import ./disputes
import ./helpers { date, in_three_offices, march, three_calendars, ticket_with }
import ./ledger
import ./promise { Allowance, Clause, Target }
import ./round { Cause }
import ./slow_model
import ./ticket { Action, Change, Hold }

fn resolution() -> Promise {
  Promise {
    id: 1,
    name: "Resolution",
    starts_on: [:opened, :did(:reopened)],
    pauses_while: [:customer, :supplier],
    stops_on: [:did(:solved)],
    clauses: [
      Clause {
        id: 1,
        urgencies: [:urgent],
        target: Target { allowance: 600, hours: :around_the_clock },
      },
      Clause { id: 2, urgencies: [:high], target: Target { allowance: 60, hours: :office } },
      Clause { id: 3, urgencies: [:normal], target: Target { allowance: 240, hours: :office } },
    ],
  }
}

// The count of each round at the end of the Monday.
fn counts(history: [(Str, Change)], terms: Promise) -> List<Int> {
  replay(Rota(ticket_with(history), three_calendars), terms, march("02 17:00")).rounds
    .map(it => it.counted())
}

test "overlapping pauses take their minutes off once" {
  history: List<(Str, Change)> = [
    ("02 10:00", :did(:asked_customer)),
    ("02 11:00", :did(:sent_to_supplier)),
    ("02 12:00", :did(:customer_wrote)),
    ("02 13:00", :did(:supplier_answered)),
  ]

  expect counts(history, resolution()) == [300]
  expect counts(history, Promise { ..resolution(), pauses_while: [:supplier] }) == [360]
}

test "each hold pauses a promise that names it, and no other" {
  (hold, begins, ends) = each(
    (Hold.customer, Action.asked_customer, Action.customer_wrote),
    (Hold.supplier, Action.sent_to_supplier, Action.supplier_answered),
    (Hold.agreed, Action.hold_began, Action.hold_ended),
    (Hold.solved, Action.solved, Action.reopened),
  )
  history: List<(Str, Change)> = [("02 10:00", :did(begins)), ("02 12:00", :did(ends))]
  naming = Promise { ..resolution(), stops_on: [], pauses_while: [hold] }
  expect counts(history, naming) == [360]
  expect counts(history, Promise { ..naming, pauses_while: Hold.all.filter(it => it != hold) })
    == [480]
}

test "a reopening begins a new round, carries on, or restarts, as the promise says" {
  history: List<(Str, Change)> = [("02 10:00", :did(:solved)), ("02 15:00", :did(:reopened))]
  carrying = Promise { ..resolution(), carries_on: true }
  expect counts(history, resolution()) == [60, 120]
  expect counts(history, carrying) == [180]
  expect counts(history, Promise { ..carrying, restarts_on: [:did(:reopened)] }) == [60, 120]
  expect counts(history, Promise { ..carrying, starts_on: [:opened] }) == [60]
}

test "a rise in urgency restarts a running clock, but doesn't wake a stopped one" {
  restarting = Promise { ..resolution(), restarts_on: [:urgency_raised] }
  expect counts([("02 11:00", :set_urgency(:high))], restarting) == [120, 360]
  expect counts([("02 10:00", :did(:solved)), ("02 11:00", :set_urgency(:high))], restarting)
    == [60]
}

// Generated histories have gaps of up to a day and a half, so they cross nights and weekends.
data Step { tens_of_minutes: u8, change: Change }

fn ticket_from(steps: [Step]) -> Ticket {
  var made = ticket_with([])
  for step in steps[..min(steps.size, 30)] {
    at = made.last_event_at() + 10 * Int(step.tens_of_minutes)
    made.events.push(Event { at, change: in_three_offices(step.change) })
  }

  made
}

data Options {
  starts: Trigger,
  stops: Trigger,
  restarts: Trigger,
  carries_on: Bool,
  follows_urgency: Bool,
  least_after_pause: Allowance?,
}

fn promise_from(options: Options) -> Promise {
  usual = resolution()
  Promise {
    ..usual,
    starts_on: usual.starts_on + [options.starts],
    stops_on: usual.stops_on + [options.stops],
    restarts_on: [options.restarts],
    carries_on: options.carries_on,
    follows_urgency: options.follows_urgency,
    least_after_pause: options.least_after_pause,
  }
}

// Compares all that the page shows of a clock: its rounds, their verdicts and deadlines, and each
// minute's office and reason.
fn expect_agreement(history: Ticket, terms: Promise, calendars: Calendars, until: Int) {
  found = account.account_of(Rota(history, calendars), terms, until)
  expected = slow_model.slow_replay(history, terms, calendars, until)
  expect found.tallies.map(it => it.verdict()) == expected.map(it => it.verdict())
  for i, slow in expected {
    round = found.tallies[i].round
    expect (round.started_by, Int(round.started_at), round.ending)
      == (slow.started_by, slow.started_at, slow.ending)
    expect (round.target, round.counted(), round.miss) == (slow.target, slow.counted(), slow.miss)
    expect round.extras.flat_map(it => List.filled(it.length, it.at)) == slow.spare_minutes
    limit = round.now + 3 * minutes.day
    deadline = found.tallies[i].deadline
    expect slow.deadline(terms, calendars, limit)
      == if (deadline else limit) < limit { deadline } else { none }

    diary = slow.minutes()
    lines = found.ledger(i + 1).lines
    expect lines.sum(line => line.length()) == diary.size
    for line in lines {
      alike = diary[line.from - slow.started_at..line.until - slow.started_at]
      expect (line.kind, line.office) == (alike[0].kind, alike[0].office)
        and alike.all(minute => minute == alike[0])
      expect Hold.all.filter(it => line.reason.lower_ascii().contains(it.phrase)) == alike[0].pauses
    }
  }
}

test "a replay agrees with counting one minute at a time" (steps: List<Step>, options: Options) {
  set_time_limit(120s)
  history = ticket_from(steps)
  var calendars = copy three_calendars.value
  calendars[0].holidays.push(Holiday { date: date("2026-03-04"), name: "Fair" })
  expect_agreement(
    history,
    promise_from(options),
    Frozen.of(calendars),
    history.last_event_at() + 300,
  )
}

test "a replay of any promise in any office, up to any minute, agrees with the slow model" (
  seed: u64,
) {
  set_time_limit(120s)
  drawn = disputes.draw(seed)
  expect_agreement(drawn.history, drawn.terms, drawn.calendars, drawn.until)
}

test "the drawn disputes reach every verdict, every kind of minute and every pause" {
  set_time_limit(120s)
  var verdicts = Set<account.Verdict>(), kinds = Set<ledger.Kind>(), pauses = Set<Hold>()
  for seed in 0..1000 {
    drawn = disputes.draw(u64(seed))
    found = account.account_of(drawn.rota(), drawn.terms, drawn.until)
    verdicts.add(found.verdict())
    for tally in found.tallies {
      verdicts.add(tally.verdict())
      for line in found.ledger(tally.number).lines { kinds.add(line.kind) }
      for hold in tally.pauses { pauses.add(hold) }
    }
  }

  expect verdicts == Set.of(account.Verdict.all)
  expect kinds == Set.of(ledger.Kind.all) and pauses == Set.of(Hold.all)
}

test "a miss in part of a history is in the whole of it" (
  before: List<Step>,
  after: List<Step>,
  options: Options,
) {
  (part, whole) = (ticket_from(before), ticket_from(before + after))
  earlier = replay(Rota(part, three_calendars), promise_from(options), part.last_event_at())
  later = replay(Rota(whole, three_calendars), promise_from(options), whole.last_event_at())
  for i, round in earlier.rounds {
    expect round.miss is none or later.rounds[i].miss == round.miss
  }
}

test "a round that a handover ends was due by the hours of the office that gave the ticket up" {
  terms = each(
    Promise { ..resolution(), starts_on: [:did(:assigned)], stops_on: [:handed_over] },
    Promise { ..resolution(), starts_on: [:did(:assigned)], restarts_on: [:handed_over] },
  )
  history = ticket_with([("02 15:00", :did(:assigned)), ("02 16:00", :handed_over(1))])
  found = account.account_of(Rota(history, three_calendars), terms, march("02 16:30"))
  expect found.tallies[0].deadline == march("03 11:00")
}

test "a miss by a change of target is the office's that had the ticket at that event" {
  raised: (Str, Change) = ("02 11:00", :set_urgency(:high))
  handed: (Str, Change) = ("02 11:00", :handed_over(1))
  (history, office) = each(([raised, handed], 0), ([handed, raised], 1))
  found = replay(Rota(ticket_with(history), three_calendars), resolution(), march("02 12:00"))
  expect found.rounds[0].miss?.office == office
}

// A normal ticket has 4h, so this leaves it 10m.
const asked: (Str, Change) = ("02 12:50", :did(:asked_customer))
const answered: (Str, Change) = ("02 14:00", :did(:customer_wrote))

fn leaving_an_hour() -> Promise { Promise { ..resolution(), least_after_pause: 60 } }

// The extra time of each round at the end of the Monday.
fn extras(history: [(Str, Change)], terms: Promise = leaving_an_hour()) -> List<Int> {
  replay(Rota(ticket_with(history), three_calendars), terms, march("02 17:00")).rounds
    .map(it => it.extra)
}

test "a pause's end leaves just the promise's length, however short the pause" {
  (time, extra) = each(("02 11:59", 0), ("02 12:00", 0), ("02 12:01", 1), ("02 13:00", 60))
  expect extras([(time, :did(:asked_customer)), (time, :did(:customer_wrote))]) == [extra]
}

test "a round that's already missed gets no extra time, and stays missed" {
  history =
    ticket_with([("02 13:01", :did(:asked_customer)), answered, ("02 14:10", :did(:solved))])
  round = replay(Rota(history, three_calendars), leaving_an_hour(), march("02 17:00")).rounds[0]
  expect round.extras.is_empty() and round.miss?.at == march("02 13:00")
}

test "no extra time comes of an event that stops, restarts or starts the clock" {
  usual = leaving_an_hour()
  wrote: List<Trigger> = [:did(:customer_wrote)]
  expect extras([asked, answered]) == [50]
  expect extras([asked, answered], Promise { ..usual, stops_on: wrote }) == [0]
  expect extras([asked, answered], Promise { ..usual, restarts_on: wrote }) == [0, 0]
  expect extras([asked, answered], Promise { ..usual, starts_on: wrote, least_after_pause: 600 })
    == [0]
}

test "a reopening ends a pause only if solving didn't stop the clock" {
  history: List<(Str, Change)> = [("02 12:50", :did(:solved)), ("02 14:00", :did(:reopened))]
  pausing = Promise { ..leaving_an_hour(), pauses_while: [:solved], carries_on: true }
  expect extras(history, pausing) == [0]
  expect extras(history, Promise { ..pausing, stops_on: [] }) == [50]
}

test "no extra time is given while no clause fits, but what was given is kept" {
  (lowered, raised) = (Change.set_urgency(:low), Change.set_urgency(:normal))
  expect extras([asked, ("02 13:00", lowered), answered, ("02 14:00", raised)]) == [0]
  expect extras([asked, answered, ("02 14:05", lowered), ("02 14:10", raised)]) == [50]
}

test "extra time stays with a round that carries on, and a new round has none" {
  history = [asked, answered, ("02 14:30", :did(:solved)), ("02 15:00", :did(:reopened))]
  expect extras(history) == [50, 0]
  expect extras(history, Promise { ..leaving_an_hour(), carries_on: true }) == [50]
}

test "a tighter target is overrun only once the extra time on top of it is too" {
  terms = Promise { ..resolution(), least_after_pause: 400 }
  (time, cause) = each(("02 19:00", Cause.target_changed), ("02 15:00", Cause.ran_out))
  history = ticket_with([
    ("02 09:00", :did(:asked_customer)),
    ("02 11:20", :did(:customer_wrote)),
    (time, :set_urgency(:high)),
  ])
  miss = replay(Rota(history, three_calendars), terms, march("02 20:00")).rounds[0].miss
  expect miss?.at == march(time) and miss?.cause == cause
}

// Random events seldom end a pause with time running short, so these histories are mostly pauses.
test "a replay with many pauses agrees with counting one minute at a time" (seed: u64) {
  set_time_limit(120s)
  drawn = disputes.draw_with_pauses(seed)
  expect_agreement(drawn.history, drawn.terms, drawn.calendars, drawn.until)
}

test "disputes drawn with pauses often give extra time, repeatedly and to rounds of every verdict" {
  var verdicts = Set<account.Verdict>(), repeats = 0
  for seed in 0..300 {
    drawn = disputes.draw_with_pauses(u64(seed))
    for tally in account.account_of(drawn.rota(), drawn.terms, drawn.until).tallies {
      if tally.round.extra > 0 { verdicts.add(tally.verdict()) }
      if tally.round.extras.size > 1 { repeats += 1 }
    }
  }

  expect verdicts == Set.of(account.Verdict.all.filter(it => it != :not_started)) and repeats >= 20
}
