// A stopwatch with the length and one without it differ only in their extra time and their misses.
part of extra_time

spec fn is_like(given: Reading, plain: Reading) -> Bool {
  plain == Reading { ..given, extra: 0, miss: plain.miss }
    and given.extra >= 0
    and (given.miss is none or plain.miss is not none)
}

spec fn are_in_step(given: Stopwatch, plain: Stopwatch) -> Bool {
  (given.urgency, given.office) == (plain.urgency, plain.office)
    and given.holds == plain.holds
    and given.readings.size == plain.readings.size
    and every i, it in given.readings { is_like(it, plain.readings[i]) }
}

proof fn a_trigger_keeps_step(
  given: Stopwatch,
  plain: Stopwatch,
  terms: Promise,
  blank: Promise,
  plan: Str,
  trigger: Trigger,
  minute: Int,
  ends_pause: Bool,
) {
  require are_in_step(given, plain), is_blanked(blank, terms)
  claim are_in_step(
    given.react(terms, plan, trigger, minute, ends_pause),
    plain.react(blank, plan, trigger, minute, ends_pause),
  )
}

proof fn an_event_keeps_step(
  given: Stopwatch,
  plain: Stopwatch,
  terms: Promise,
  blank: Promise,
  plan: Str,
  event: Event,
) {
  require are_in_step(given, plain), is_blanked(blank, terms)
  claim are_in_step(given.hear(terms, plan, event), plain.hear(blank, plan, event))

  heard = given.hear(terms, plan, event)
  changed = Stopwatch { ..heard, readings: given.readings }
  changed_plain = Stopwatch { ..heard, readings: plain.readings }
  prove every trigger: Trigger {
    every ends_pause: Bool {
      are_in_step(
        changed.react(terms, plan, trigger, event.at, ends_pause),
        changed_plain.react(blank, plan, trigger, event.at, ends_pause),
      )
    }
  } by {
    a_trigger_keeps_step(changed, changed_plain, terms, blank, plan, trigger, event.at, ends_pause)
  }
}

proof fn events_keep_step(
  given: Stopwatch,
  plain: Stopwatch,
  terms: Promise,
  blank: Promise,
  plan: Str,
  events: [Event],
) {
  require are_in_step(given, plain), is_blanked(blank, terms)
  claim are_in_step(given.hear_all(terms, plan, events), plain.hear_all(blank, plan, events))

  if events.last() is some(last) {
    rest = events[..events.size - 1]
    events_keep_step(given, plain, terms, blank, plan, rest)
    an_event_keeps_step(
      given.hear_all(terms, plan, rest),
      plain.hear_all(blank, plan, rest),
      terms,
      blank,
      plan,
      last,
    )
  }
}

proof fn the_two_keep_step(
  history: Ticket,
  terms: Promise,
  blank: Promise,
  calendars: Calendars,
  minute: Int,
) {
  require is_blanked(blank, terms)
  claim are_in_step(
    stopwatch.at(history, terms, calendars, minute),
    stopwatch.at(history, blank, calendars, minute),
  )

  decreases minute - history.opened_at

  if minute > history.opened_at {
    the_two_keep_step(history, terms, blank, calendars, minute - 1)
  }

  events_keep_step(
    stopwatch.as_begins(history, terms, calendars, minute),
    stopwatch.as_begins(history, blank, calendars, minute),
    terms,
    blank,
    history.plan,
    history.events_at(minute),
  )
}
