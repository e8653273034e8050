// Draws a whole dispute from a seed: a ticket, a promise, three offices and a time to judge it at.
// Nearly every time is on the half hour, so events, deadlines and closing times often coincide.
import random
import time
import ./calendar { Calendar, Calendars, Era, Holiday, Shift }
import ./helpers { march }
import ./office { OfficeId }
import ./rota { Rota }
import ./promise { Clause, Hours, Promise, Target }
import ./ticket { Change, Event, Hold, Ticket, Urgency }

pub data Dispute { history: Ticket, terms: Promise, calendars: Calendars, until: Int }

pub fn Dispute.rota(self) -> Rota { Rota(@history, @calendars) }

type Dice { rng: random.Rng }

const other_changes: List<Change> = ticket.changes(0).filter(it => it is not :handed_over(_))
const plans: List<Text> = ["Team", "TEAM", "Gold"]

pub fn draw(seed: u64) -> Dispute {
  var dice = Dice { rng: random.new(seed) }
  history = dice.history()
  end = history.last_event_at() + dice.length(48)
  until = if dice.is_one_in(3) {
    history.opened_at + dice.length((end - history.opened_at) / 30)
  } else {
    end
  }

  var calendars = Map<OfficeId, Calendar>()
  for office in 0..3 { calendars[office] = dice.calendar(history.opened_at) }
  Dispute { history, terms: dice.terms(), calendars: Frozen.of(calendars), until }
}

// The promise has long rounds that pause for the customer, and a length to leave afterward. Most of
// the events begin or end that pause.
pub fn draw_with_pauses(seed: u64) -> Dispute {
  var drawn = draw(seed), dice = Dice { rng: random.new(~seed) }
  for i in 1..drawn.history.events.size by 3 {
    drawn.history.events[i - 1].change = :did(:asked_customer)
    drawn.history.events[i].change = :did(:customer_wrote)
  }

  if not drawn.terms.pauses_while.has(:customer) { drawn.terms.pauses_while.push(:customer) }
  if not drawn.terms.starts_on.has(:opened) { drawn.terms.starts_on.push(:opened) }
  drawn.terms.stops_on.truncate(1 + dice.rng.below(2))
  drawn.terms.restarts_on.truncate(dice.rng.below(2))
  drawn.terms.least_after_pause = max(1, dice.length(32))
  drawn
}

fn Dice.history(edit self) -> Ticket {
  opened_at = march("02 00:00") + @length(7 * 48)
  var events = List<Event>(), at = opened_at
  is_shared = @is_one_in(2)
  for _ in 0..@rng.below(if is_shared { 37 } else { 25 }) {
    longest = @one_of([1, 4, 4, 30])
    at += @length(longest)
    is_handover = is_shared and @is_one_in(3)
    change: Change = if is_handover { :handed_over(@rng.below(3)) } else { @one_of(other_changes) }
    events.push(Event { at, change })
  }

  Ticket {
    reference: "1",
    plan: @one_of(plans),
    urgency: @one_of(Urgency.all),
    office: @rng.below(3),
    opened_at,
    events,
  }
}

fn Dice.terms(edit self) -> Promise {
  var clauses = List<Clause>()
  for id in 0..@rng.below(6) {
    target = Target { allowance: max(1, @length(16)), hours: @one_of(Hours.all) }
    clauses.push(Clause {
      id,
      plans: @some_of(plans, 4),
      urgencies: @some_of(Urgency.all, 3),
      target,
    })
  }

  Promise {
    id: 1,
    name: "Drawn",
    starts_on: @some_of(ticket.triggers, 3),
    pauses_while: @some_of(Hold.all, 2),
    stops_on: @some_of(ticket.triggers, 6),
    restarts_on: @some_of(ticket.triggers, 8),
    carries_on: @is_one_in(2),
    follows_urgency: not @is_one_in(4),
    least_after_pause: if @is_one_in(3) { none } else { max(1, @length(16)) },
    clauses,
  }
}

// Shifts may overlap, and the clocks change within three days of `from`.
fn Dice.calendar(edit self, from: Int) -> Calendar {
  var calendar = Calendar { shifts: [] }
  for _ in 0..@rng.below(16) {
    opens = @length(36)
    calendar.shifts.push(Shift {
      weekday: @rng.below(7),
      opens,
      closes: min(opens + 30 + @length(24), 1440),
    })
  }

  date = time.Date.from_day_number(from / 1440 + @rng.below(6))
  calendar.holidays.push(Holiday { date, name: "Fair" })
  offset = @one_of([0, -300, 345, 780])
  calendar.eras.push(Era { until: from + @length(3 * 48), offset })
  calendar.eras.push(Era { until: Int.max_value(), offset: offset + @one_of([60, -60]) })
  calendar
}

fn Dice.length(edit self, most_half_hours: Int) -> Int {
  30 * @rng.below(most_half_hours + 1) + if @is_one_in(16) { 1 } else { 0 }
}

fn Dice.is_one_in(edit self, odds: Int) -> Bool { @rng.below(odds) == 0 }

fn Dice.one_of<T: Copy + Owned>(edit self, choices: [T]) -> T { choices[@rng.below(choices.size)] }

fn Dice.some_of<T: Copy + Owned>(edit self, choices: [T], odds: Int) -> List<T> {
  var chosen = List<T>()
  for choice in choices {
    if @is_one_in(odds) { chosen.push(choice) }
  }

  chosen
}
