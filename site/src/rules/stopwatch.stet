// What a promise's clock shows at each minute, worked out from the minute before. Only proofs use
// this. Every replay is proved to agree with it, which is what lets two replays be compared.
import ./calendar { Calendars }
import ./office { OfficeId }
import ./promise { Promise, Target }
import ./reading { Reading }
import ./ticket { Change, Event, Hold, Ticket, Trigger, Urgency }

part proofs/stopwatch

// There's a reading for each round so far.
pub spec data Stopwatch {
  urgency: Urgency,
  office: OfficeId,
  holds: List<Hold> = [],
  readings: List<Reading> = [],
}

// As it stands once the events of this minute have happened.
pub spec fn at(history: Ticket, terms: Promise, calendars: Calendars, minute: Int) -> Stopwatch {
  decreases (minute - history.opened_at, 1)

  as_begins(history, terms, calendars, minute)
    .hear_all(terms, history.plan, history.events_at(minute))
}

// As it stands before them.
pub spec fn as_begins(
  history: Ticket,
  terms: Promise,
  calendars: Calendars,
  minute: Int,
) -> Stopwatch {
  decreases (minute - history.opened_at, 0)

  if minute <= history.opened_at {
    return Stopwatch { urgency: history.urgency, office: history.office }.react(
      terms, history.plan, :opened, history.opened_at, false,
    )
  }

  at(history, terms, calendars, minute - 1).after(history, terms, calendars, minute - 1, minute)
}

pub spec fn Stopwatch.is_paused(self, terms: Promise) -> Bool {
  any hold in terms.pauses_while { @holds.has(hold) }
}

// Time passes with no event.
pub spec fn Stopwatch.after(
  self,
  history: Ticket,
  terms: Promise,
  calendars: Calendars,
  from: Int,
  until: Int,
) -> Stopwatch {
  latest = @readings.last() else return self
  @with_latest(latest.after(history, calendars, from, until, @is_paused(terms)))
}

pub spec fn Stopwatch.hear_all(self, terms: Promise, plan: Str, events: [Event]) -> Stopwatch {
  last = events.last() else return self
  @hear_all(terms, plan, events[..events.size - 1]).hear(terms, plan, last)
}

pub spec fn Stopwatch.hear(self, terms: Promise, plan: Str, event: Event) -> Stopwatch {
  match event.change {
    :set_urgency(urgency) => {
      if urgency == @urgency { return self }
      trigger: Trigger = if Int(urgency) > Int(@urgency) {
        :urgency_raised
      } else {
        :urgency_lowered
      }

      Stopwatch { ..self, urgency }.react(terms, plan, trigger, event.at, false)
    }
    :handed_over(next) => {
      if next == @office { return self }
      Stopwatch { ..self, office: next }.react(terms, plan, :handed_over, event.at, false)
    }
    :did(action) => {
      if action == :reopened and not @holds.has(:solved) { return self }
      if action == :hold_began and @holds.has(:agreed) { return self }
      if action == :hold_ended and not @holds.has(:agreed) { return self }
      holds = Hold.all.filter(
        hold => action == hold.beginning() or (@holds.has(hold) and not hold.is_ended_by(action))
      )
      changed = Stopwatch { ..self, holds }
      ends_pause = @is_paused(terms) and not changed.is_paused(terms)
      changed.react(terms, plan, :did(action), event.at, ends_pause)
    }
  }
}

pub spec fn Stopwatch.react(
  self,
  terms: Promise,
  plan: Str,
  trigger: Trigger,
  minute: Int,
  ends_pause: Bool,
) -> Stopwatch {
  fresh = Reading { started_at: minute, target: terms.target_for(plan, @urgency), office: @office }
  latest = @readings.last()
    else return if terms.starts_on.has(trigger) { @with_next(fresh) } else { self }
  if latest.ending is none {
    if terms.stops_on.has(trigger) {
      return @with_latest(Reading { ..latest, ending: :stopped(trigger) })
    }

    if terms.restarts_on.has(trigger) {
      return @with_latest(Reading { ..latest, ending: :restarted(trigger) }).with_next(fresh)
    }
  } else {
    if trigger == :did(:reopened) and terms.restarts_on.has(trigger) { return @with_next(fresh) }
    if not terms.starts_on.has(trigger) { return self }
    if not terms.carries_on { return @with_next(fresh) }
  }

  var running = Reading { ..latest, ending: none, office: @office }
  if terms.follows_urgency {
    running = Reading { ..running, target: fresh.target }.judged(minute, :target_changed, @office)
  }

  if ends_pause and latest.ending is none and terms.least_after_pause is some(least) {
    running = running.topped_up(least)
  }

  @with_latest(running)
}

spec fn Stopwatch.with_latest(self, latest: Reading) -> Stopwatch {
  require @readings.size > 0

  var changed = self
  changed.readings[@readings.size - 1] = latest
  changed
}

spec fn Stopwatch.with_next(self, next: Reading) -> Stopwatch {
  Stopwatch { ..self, readings: @readings + [next] }
}

// A replay is partway through a minute: it has come to `now`, and taken in `count` events.
pub spec fn Stopwatch.has_heard(
  self,
  history: Ticket,
  terms: Promise,
  calendars: Calendars,
  now: Int,
  count: Int,
) -> Bool {
  history.opened_at <= now
    and 0 <= count <= history.events.size
    and (every i, event in history.events {
      if i < count { event.at <= now } else { now <= event.at }
    })
    and self == as_begins(history, terms, calendars, now)
      .hear_all(terms, history.plan, ticket.in_minute(history.events[..count], now))
}
