import ./calendar { Holiday }
import ./helpers { date, march, ticket_with, weekdays }
import ./promise { Clause, Target }
import ./ticket { Action, Change, Hold }

fn resolution() -> Promise {
  Promise {
    id: 1,
    name: "Resolution",
    starts_on: [:opened, :did(:reopened)],
    pauses_while: [:customer, :supplier],
    stops_on: [:did(:solved)],
    clauses: [
      Clause {
        id: 1,
        urgencies: [:urgent],
        target: Target { allowance: 600, hours: :around_the_clock },
      },
      Clause { id: 2, urgencies: [:high], target: Target { allowance: 60, hours: :office } },
      Clause { id: 3, urgencies: [:normal], target: Target { allowance: 240, hours: :office } },
    ],
  }
}

// The count of each round at the end of the Monday.
fn counts(history: [(Str, Change)], terms: Promise) -> List<Int> {
  replay(ticket_with(history), terms, weekdays(), march("02 17:00")).rounds.map(it => it.counted())
}

test "overlapping pauses take their minutes off once" {
  history: List<(Str, Change)> = [
    ("02 10:00", :did(:asked_customer)),
    ("02 11:00", :did(:sent_to_supplier)),
    ("02 12:00", :did(:customer_wrote)),
    ("02 13:00", :did(:supplier_answered)),
  ]

  expect counts(history, resolution()) == [300]
  expect counts(history, Promise { ..resolution(), pauses_while: [:supplier] }) == [360]
}

test "each hold pauses a promise that names it, and no other" {
  (hold, begins, ends) = each(
    (Hold.customer, Action.asked_customer, Action.customer_wrote),
    (Hold.supplier, Action.sent_to_supplier, Action.supplier_answered),
    (Hold.agreed, Action.hold_began, Action.hold_ended),
    (Hold.solved, Action.solved, Action.reopened),
  )
  history: List<(Str, Change)> = [("02 10:00", :did(begins)), ("02 12:00", :did(ends))]
  naming = Promise { ..resolution(), stops_on: [], pauses_while: [hold] }
  expect counts(history, naming) == [360]
  expect counts(history, Promise { ..naming, pauses_while: Hold.all.filter(it => it != hold) })
    == [480]
}

test "a reopening begins a new round, carries on, or restarts, as the promise says" {
  history: List<(Str, Change)> = [("02 10:00", :did(:solved)), ("02 15:00", :did(:reopened))]
  carrying = Promise { ..resolution(), carries_on: true }
  expect counts(history, resolution()) == [60, 120]
  expect counts(history, carrying) == [180]
  expect counts(history, Promise { ..carrying, restarts_on: [:did(:reopened)] }) == [60, 120]
  expect counts(history, Promise { ..carrying, starts_on: [:opened] }) == [60]
}

test "a rise in urgency restarts a running clock, but doesn't wake a stopped one" {
  restarting = Promise { ..resolution(), restarts_on: [:urgency_raised] }
  expect counts([("02 11:00", :set_urgency(:high))], restarting) == [120, 360]
  expect counts([("02 10:00", :did(:solved)), ("02 11:00", :set_urgency(:high))], restarting)
    == [60]
}

// Generated histories have gaps of up to a day and a half, so they cross nights and weekends.
data Step { tens_of_minutes: u8, change: Change }

fn ticket_from(steps: [Step]) -> Ticket {
  var made = ticket_with([])
  for step in steps[..min(steps.size, 30)] {
    at = made.last_event_at() + 10 * Int(step.tens_of_minutes)
    made.events.push(Event { at, change: step.change })
  }

  made
}

data Options {
  starts: Trigger,
  stops: Trigger,
  restarts: Trigger,
  carries_on: Bool,
  follows_urgency: Bool,
}

fn promise_from(options: Options) -> Promise {
  usual = resolution()
  Promise {
    ..usual,
    starts_on: usual.starts_on + [options.starts],
    stops_on: usual.stops_on + [options.stops],
    restarts_on: [options.restarts],
    carries_on: options.carries_on,
    follows_urgency: options.follows_urgency,
  }
}

// The slow model looks at every minute by itself, and has its own idea of the office's hours.
data SlowRound { target: Target?, all: Int = 0, in_hours: Int = 0, missed_at: Int? = none }

fn SlowRound.counted(self) -> Int {
  if @target?.hours == :office { @in_hours } else { @all }
}

fn SlowRound.judge(edit self, minute: Int) {
  if @missed_at is none and @target is some(target) and @counted() > target.allowance {
    @missed_at = minute
  }
}

fn slow_replay(history: Ticket, terms: Promise, until: Int) -> List<SlowRound> {
  monday = march("02 00:00")
  var rounds = List<SlowRound>(), is_running = true, next = 0
  var standing = Standing { urgency: history.urgency }
  var current = SlowRound { target: terms.target_for(history.plan, history.urgency) }
  for minute in history.opened_at..=until {
    while history.events.get(next) is some(event) and event.at == minute {
      next += 1
      trigger = standing.apply(event.change) else continue
      target = terms.target_for(history.plan, standing.urgency)
      wakes = not is_running and terms.starts_on.has(trigger)
      restarts = terms.restarts_on.has(trigger) and (is_running or trigger == :did(:reopened))
      is_running = if is_running { not terms.stops_on.has(trigger) } else { wakes or restarts }
      if not is_running { continue }
      if restarts or (wakes and not terms.carries_on) {
        rounds.push(replace(edit current, SlowRound { target }))
      }

      if terms.follows_urgency { current.target = target }
      current.judge(minute)
    }

    if minute == until or not is_running or current.target is none { continue }
    if standing.holds.has(:customer) or standing.holds.has(:supplier) { continue }
    (days, hour) = ((minute - monday) / 1440, (minute - monday) / 60 % 24)
    is_open = days % 7 < 5 and days != 2 and 9 <= hour < 17
    if is_open { current.in_hours += 1 }
    if is_open or current.target?.hours == :around_the_clock { current.all += 1 }
    current.judge(minute)
  }

  rounds + [current]
}

test "a replay agrees with counting one minute at a time" (steps: List<Step>, options: Options) {
  set_time_limit(120s)
  (history, terms) = (ticket_from(steps), promise_from(options))
  hours = Calendar { ..weekdays(), holidays: [Holiday { date: date("2026-03-04"), name: "Fair" }] }
  until = history.last_event_at() + 300
  rounds = replay(history, terms, hours, until).rounds
  expected = slow_replay(history, terms, until).map(it => (it.counted(), it.missed_at))
  expect rounds.map(it => (it.counted(), it.miss?.at)) == expected
}

test "a miss in part of a history is in the whole of it" (
  before: List<Step>,
  after: List<Step>,
  options: Options,
) {
  (part, whole) = (ticket_from(before), ticket_from(before + after))
  earlier = replay(part, promise_from(options), weekdays(), part.last_event_at())
  later = replay(whole, promise_from(options), weekdays(), whole.last_event_at())
  for i, round in earlier.rounds {
    expect round.miss is none or later.rounds[i].miss == round.miss
  }
}
