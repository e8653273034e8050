// The stopwatch never looks ahead, and none of its steps takes a miss away.
part of hindsight

spec fn has_miss(watch: Stopwatch, position: Int, miss: Miss) -> Bool {
  0 <= position < watch.readings.size and watch.readings[position].miss == miss
}

proof fn shows_its_misses(
  found: Account,
  watch: Stopwatch,
  terms: Promise,
  position: Int,
  miss: Miss,
) {
  require found.shows(watch, terms)
  claim shows_miss(found, position, miss) == has_miss(watch, position, miss)
}

spec fn keeps(earlier: Stopwatch, later: Stopwatch) -> Bool {
  every i, reading in earlier.readings {
    if reading.miss is some(miss) { has_miss(later, i, miss) }
  }
}

// No miss has gone, and any new one is dated `minute`.
spec fn is_step(earlier: Stopwatch, later: Stopwatch, minute: Int) -> Bool {
  keeps(earlier, later) and every i, reading in later.readings {
    if reading.miss is some(miss) { miss.at == minute or has_miss(earlier, i, miss) }
  }
}

// A stop, a restart or a new target leaves every miss where it was.
proof fn an_event_is_a_step(watch: Stopwatch, terms: Promise, plan: Str, event: Event) {
  claim is_step(watch, watch.hear(terms, plan, event), event.at)
}

proof fn events_are_a_step(
  watch: Stopwatch,
  terms: Promise,
  plan: Str,
  events: [Event],
  minute: Int,
) {
  require every event in events { event.at == minute }
  claim is_step(watch, watch.hear_all(terms, plan, events), minute)

  if events.last() is some(last) {
    events_are_a_step(watch, terms, plan, events[..events.size - 1], minute)

    // Nor does the last event take a miss away.
    an_event_is_a_step(watch.hear_all(terms, plan, events[..events.size - 1]), terms, plan, last)
  }
}

proof fn more_events_keep(
  watch: Stopwatch,
  terms: Promise,
  plan: Str,
  events: [Event],
  count: Int,
) {
  require 0 <= count <= events.size
  claim keeps(watch.hear_all(terms, plan, events[..count]), watch.hear_all(terms, plan, events))

  if count < events.size and events.last() is some(last) {
    more_events_keep(watch, terms, plan, events[..events.size - 1], count)

    // Nor does the last event take a miss away.
    an_event_is_a_step(watch.hear_all(terms, plan, events[..events.size - 1]), terms, plan, last)
  }
}

proof fn a_minute_is_two_steps(history: Ticket, terms: Promise, calendars: Calendars, minute: Int) {
  spec watch = stopwatch.at(history, terms, calendars, minute)
  spec begun = stopwatch.as_begins(history, terms, calendars, minute)

  require history.opened_at <= minute

  claim is_step(begun, watch, minute)
  claim if minute > history.opened_at {
    is_step(stopwatch.at(history, terms, calendars, minute - 1), begun, minute - 1)
  }

  events_are_a_step(begun, terms, history.plan, history.events_at(minute), minute)
}

proof fn time_keeps(history: Ticket, terms: Promise, calendars: Calendars, from: Int, until: Int) {
  require history.opened_at <= from <= until
  claim keeps(
    stopwatch.at(history, terms, calendars, from),
    stopwatch.at(history, terms, calendars, until),
  )

  decreases until - from

  if from < until {
    time_keeps(history, terms, calendars, from, until - 1)
    a_minute_is_two_steps(history, terms, calendars, until)
  }
}

proof fn offices_agree(first: Ticket, second: Ticket, minute: Int) {
  require first.is_in_order(), second.is_in_order(), agree_before(first, second, minute)
  claim first.office_at(minute - 1) == second.office_at(minute - 1)

  decreases minute - first.opened_at

  if minute > first.opened_at {
    offices_agree(first, second, minute - 1)
    ticket.office_by_minute(first, minute - 1)

    // The second ticket has the same events in that minute, and so goes to the same office.
    ticket.office_by_minute(second, minute - 1)
  }
}

pub proof fn never_looks_ahead(
  first: Ticket,
  second: Ticket,
  terms: Promise,
  calendars: Calendars,
  minute: Int,
) {
  require first.is_in_order(), second.is_in_order(), agree_before(first, second, minute)
  claim stopwatch.as_begins(first, terms, calendars, minute)
    == stopwatch.as_begins(second, terms, calendars, minute)

  decreases minute - first.opened_at

  offices_agree(first, second, minute)
  if minute > first.opened_at {
    never_looks_ahead(first, second, terms, calendars, minute - 1)
  }
}

proof fn misses_stay(
  history: Ticket,
  longer: Ticket,
  terms: Promise,
  calendars: Calendars,
  until: Int,
  later: Int,
  added: [Event],
) {
  require history.is_in_order(), longer.is_in_order()
  require history.opened_at <= until <= later, agree_before(history, longer, until)
  require longer.events_at(until) == history.events_at(until) + added
  claim keeps(
    stopwatch.at(history, terms, calendars, until),
    stopwatch.at(longer, terms, calendars, later),
  )

  never_looks_ahead(history, longer, terms, calendars, until)
  begun = stopwatch.as_begins(history, terms, calendars, until)
  more_events_keep(
    begun,
    terms,
    history.plan,
    longer.events_at(until),
    history.events_at(until).size,
  )
  time_keeps(longer, terms, calendars, until, later)
}

// A miss is never backdated: it's there as soon as its minute is over.
proof fn a_miss_shows_at_once(
  history: Ticket,
  terms: Promise,
  calendars: Calendars,
  until: Int,
  position: Int,
  miss: Miss,
) {
  require history.opened_at <= until
  require has_miss(stopwatch.at(history, terms, calendars, until), position, miss)
  claim history.opened_at <= miss.at <= until
  claim if miss.at < until {
    has_miss(stopwatch.as_begins(history, terms, calendars, miss.at + 1), position, miss)
  }

  decreases until - history.opened_at

  a_minute_is_two_steps(history, terms, calendars, until)
  if until > history.opened_at
      and has_miss(stopwatch.at(history, terms, calendars, until - 1), position, miss) {
    a_miss_shows_at_once(history, terms, calendars, until - 1, position, miss)
  }
}

proof fn a_miss_is_settled(
  history: Ticket,
  edited: Ticket,
  terms: Promise,
  calendars: Calendars,
  until: Int,
  other_until: Int,
  position: Int,
  miss: Miss,
) {
  require history.is_in_order(), edited.is_in_order()
  require history.opened_at <= until, miss.at < other_until or until <= other_until
  require agree_before(history, edited, miss.at + 1)
  require has_miss(stopwatch.at(history, terms, calendars, until), position, miss)
  claim has_miss(stopwatch.at(edited, terms, calendars, other_until), position, miss)

  a_miss_shows_at_once(history, terms, calendars, until, position, miss)
  if miss.at == until {
    misses_stay(history, edited, terms, calendars, until, other_until, [])
  } else {
    never_looks_ahead(history, edited, terms, calendars, miss.at + 1)
    a_minute_is_two_steps(edited, terms, calendars, miss.at + 1)
    time_keeps(edited, terms, calendars, miss.at + 1, other_until)
  }
}

pub proof fn has_the_same_earlier_misses(
  history: Ticket,
  edited: Ticket,
  terms: Promise,
  calendars: Calendars,
  until: Int,
  position: Int,
  miss: Miss,
) {
  require history.is_in_order(), edited.is_in_order(), history.opened_at <= until
  require agree_before(history, edited, miss.at + 1)
  claim if Rota(history, calendars) returns rota
      and account_of(rota, terms, until) returns before
      and Rota(edited, calendars) returns edited_rota
      and account_of(edited_rota, terms, until) returns after {
    shows_miss(after, position, miss) == shows_miss(before, position, miss)
  }

  if has_miss(stopwatch.at(history, terms, calendars, until), position, miss) {
    a_miss_is_settled(history, edited, terms, calendars, until, until, position, miss)
  }

  if has_miss(stopwatch.at(edited, terms, calendars, until), position, miss) {
    a_miss_is_settled(edited, history, terms, calendars, until, until, position, miss)
  }
}
