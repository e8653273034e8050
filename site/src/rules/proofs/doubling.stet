// The hold stays as the first record left it, so the stopwatch ignores the second.
part of doubling

// The stopwatch partway through the minute `now`, when it has taken in `count` events.
spec fn partway(
  history: Ticket,
  terms: Promise,
  calendars: Calendars,
  now: Int,
  count: Int,
) -> Stopwatch {
  require 0 <= count <= history.events.size

  stopwatch.as_begins(history, terms, calendars, now)
    .hear_all(terms, history.plan, in_minute(history.events[..count], now))
}

proof fn the_hold_stays(
  history: Ticket,
  terms: Promise,
  calendars: Calendars,
  first: Int,
  position: Int,
  again: Event,
) {
  require history.is_in_order(), repeats(history.events, first, position, again)
  claim partway(history, terms, calendars, history.events[position - 1].at, position).holds
      .has(:agreed)
    == (again.change == :did(:hold_began))

  decreases position

  if first < position - 1 {
    the_hold_stays(history, terms, calendars, first, position - 1, again)
    now = history.events[position - 2].at
    watch = partway(history, terms, calendars, now, position - 1)
    stopwatch.reaches_next_event(watch, history, terms, calendars, now, position - 1)
  }
}

proof fn a_repeat_is_idle(
  history: Ticket,
  doubled: Ticket,
  terms: Promise,
  calendars: Calendars,
  first: Int,
  position: Int,
  again: Event,
) {
  require history.is_in_order(), doubled.is_in_order()
  require repeats(history.events, first, position, again),
    is_with(doubled, history, position, again)

  spec before = partway(history, terms, calendars, again.at, position)
  claim before.hear(terms, history.plan, again) == before

  the_hold_stays(history, terms, calendars, first, position, again)
  now = history.events[position - 1].at
  watch = partway(history, terms, calendars, now, position)
  stopwatch.waits(watch, history, terms, calendars, now, position, again.at)
}

proof fn the_rest_is_heard_alike(
  watch: Stopwatch,
  terms: Promise,
  plan: Str,
  one: [Event],
  other: [Event],
  rest: [Event],
) {
  require watch.hear_all(terms, plan, one) == watch.hear_all(terms, plan, other)
  claim watch.hear_all(terms, plan, one + rest) == watch.hear_all(terms, plan, other + rest)

  if rest.size > 0 {
    the_rest_is_heard_alike(watch, terms, plan, one, other, rest[..rest.size - 1])
  }
}

proof fn the_rest_moves_alike(
  first: OfficeId,
  one: [Event],
  other: [Event],
  rest: [Event],
  minute: Int,
) {
  require office_after(first, one, minute) == office_after(first, other, minute)
  claim office_after(first, one + rest, minute) == office_after(first, other + rest, minute)

  if rest.size > 0 {
    the_rest_moves_alike(first, one, other, rest[..rest.size - 1], minute)
  }
}

proof fn an_idle_event_leaves_no_trace(
  history: Ticket,
  longer: Ticket,
  terms: Promise,
  calendars: Calendars,
  position: Int,
  idle: Event,
  minute: Int,
) {
  require is_with(longer, history, position, idle)

  spec before = partway(history, terms, calendars, idle.at, position)

  require before.hear(terms, history.plan, idle) == before
  require every other: Int {
    office_after(history.office, history.events[..position] + [idle], other)
      == office_after(history.office, history.events[..position], other)
  }

  claim stopwatch.at(longer, terms, calendars, minute)
    == stopwatch.at(history, terms, calendars, minute)

  decreases minute - history.opened_at

  if minute > history.opened_at {
    an_idle_event_leaves_no_trace(history, longer, terms, calendars, position, idle, minute - 1)
    (head, tail) = (history.events[..position], history.events[position..])
    the_rest_moves_alike(history.office, head, head + [idle], tail, minute - 1)

    // So the minute that has just passed was the same office's.
    prove longer.office_at(minute - 1) == history.office_at(minute - 1)
  }

  prove stopwatch.as_begins(longer, terms, calendars, minute)
    == stopwatch.as_begins(history, terms, calendars, minute)
  if minute == idle.at {
    begun = stopwatch.as_begins(history, terms, calendars, minute)
    earlier = in_minute(history.events[..position], minute)
    later = in_minute(history.events[position..], minute)
    the_rest_is_heard_alike(begun, terms, history.plan, earlier, earlier + [idle], later)
    prove history.events_at(minute) == earlier + later
    prove longer.events_at(minute) == earlier + [idle] + later
  }
}

pub proof fn the_office_is_followed(
  history: Ticket,
  terms: Promise,
  calendars: Calendars,
  now: Int,
  count: Int,
) {
  require history.is_in_order(), history.opened_at <= now, 0 <= count <= history.events.size
  require every i, event in history.events {
    if i < count { event.at <= now } else { now <= event.at }
  }

  claim partway(history, terms, calendars, now, count).office
    == office_after(history.office, history.events[..count], now)

  decreases count

  if count == 0 {
    start = partway(history, terms, calendars, history.opened_at, 0)
    stopwatch.waits(start, history, terms, calendars, history.opened_at, 0, now)
  } else {
    at = history.events[count - 1].at
    the_office_is_followed(history, terms, calendars, at, count - 1)
    stopwatch.reaches_next_event(
      partway(history, terms, calendars, at, count - 1),
      history,
      terms,
      calendars,
      at,
      count - 1,
    )
    stopwatch.waits(
      partway(history, terms, calendars, at, count),
      history,
      terms,
      calendars,
      at,
      count,
      now,
    )
    ticket.none_since(history.office, history.events[..count], at, now)
  }
}
