// The stopwatch follows the ticket from office to office, and looks at no other office's hours.
part of handovers

// Only the latest round can be running, and then it's where the ticket is.
spec fn is_with_ticket(watch: Stopwatch) -> Bool {
  every i, it in watch.readings {
    if it.ending is none { i == watch.readings.size - 1 and it.office == watch.office }
  }
}

proof fn an_event_keeps_up(watch: Stopwatch, terms: Promise, plan: Str, event: Event) {
  spec next = watch.hear(terms, plan, event)

  require is_with_ticket(watch)

  claim is_with_ticket(next)
  claim next.office == if event.change is :handed_over(to) { to } else { watch.office }
}

proof fn events_keep_up(watch: Stopwatch, terms: Promise, plan: Str, events: [Event], minute: Int) {
  spec next = watch.hear_all(terms, plan, events)

  require is_with_ticket(watch), every event in events { event.at == minute }

  claim is_with_ticket(next) and next.office == ticket.office_after(watch.office, events, minute)

  if events.last() is some(last) {
    events_keep_up(watch, terms, plan, events[..events.size - 1], minute)
    an_event_keeps_up(watch.hear_all(terms, plan, events[..events.size - 1]), terms, plan, last)
  }
}

proof fn the_stopwatch_keeps_up(
  history: Ticket,
  terms: Promise,
  calendars: Calendars,
  minute: Int,
) {
  spec watch = stopwatch.at(history, terms, calendars, minute)

  require history.is_in_order(), history.opened_at <= minute

  claim is_with_ticket(watch) and watch.office == history.office_at(minute)

  decreases minute - history.opened_at

  if minute > history.opened_at {
    the_stopwatch_keeps_up(history, terms, calendars, minute - 1)
  }

  ticket.office_by_minute(history, minute)
  begun = stopwatch.as_begins(history, terms, calendars, minute)
  events_keep_up(begun, terms, history.plan, history.events_at(minute), minute)
}

proof fn is_never_there(first: OfficeId, events: [Event], id: OfficeId, minute: Int) {
  require first != id, every event in events { event.change != :handed_over(id) }
  claim ticket.office_after(first, events, minute) != id
}

proof fn other_hours_are_unseen(
  history: Ticket,
  terms: Promise,
  calendars: Calendars,
  new_calendars: Calendars,
  id: OfficeId,
  minute: Int,
) {
  require not history.names(id)
  require every other: OfficeId {
    other == id or calendars.get(other) == new_calendars.get(other)
  }

  claim stopwatch.at(history, terms, calendars, minute)
    == stopwatch.at(history, terms, new_calendars, minute)

  decreases minute - history.opened_at

  if minute > history.opened_at {
    other_hours_are_unseen(history, terms, calendars, new_calendars, id, minute - 1)
    is_never_there(history.office, history.events, id, minute - 1)
  }
}

proof fn show_alike(one: Account, other: Account, watch: Stopwatch, terms: Promise) {
  require one.shows(watch, terms), other.shows(watch, terms)
  claim are_alike(one, other)
}
