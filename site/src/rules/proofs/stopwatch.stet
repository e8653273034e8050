// Why a replay may jump from one event to the next, where the stopwatch visits every minute.
part of stopwatch

proof fn quiet_minutes(
  history: Ticket,
  terms: Promise,
  calendars: Calendars,
  from: Int,
  until: Int,
) {
  require history.opened_at <= from < until
  require every event in history.events { event.at <= from or until <= event.at }
  claim as_begins(history, terms, calendars, until)
    == at(history, terms, calendars, from).after(history, terms, calendars, from, until)

  decreases until - from

  if from < until - 1 { quiet_minutes(history, terms, calendars, from, until - 1) }
}

pub proof fn waits(
  watch: Stopwatch,
  history: Ticket,
  terms: Promise,
  calendars: Calendars,
  now: Int,
  count: Int,
  until: Int,
) {
  require watch.has_heard(history, terms, calendars, now, count), now <= until
  require every i in count..history.events.size { until <= history.events[i].at }
  claim watch.after(history, terms, calendars, now, until)
    .has_heard(history, terms, calendars, until, count)

  if now < until { quiet_minutes(history, terms, calendars, now, until) }
}

pub proof fn reaches_next_event(
  watch: Stopwatch,
  history: Ticket,
  terms: Promise,
  calendars: Calendars,
  now: Int,
  count: Int,
) {
  require history.is_in_order(),
    watch.has_heard(history, terms, calendars, now, count),
    count < history.events.size

  spec event = history.events[count]
  claim watch.after(history, terms, calendars, now, event.at)
    .hear(terms, history.plan, event)
    .has_heard(history, terms, calendars, event.at, count + 1)

  waits(watch, history, terms, calendars, now, count, event.at)
}

pub proof fn reaches_end(
  watch: Stopwatch,
  history: Ticket,
  terms: Promise,
  calendars: Calendars,
  now: Int,
  count: Int,
  until: Int,
) {
  require history.is_in_order(),
    watch.has_heard(history, terms, calendars, now, count),
    now <= until
  require count == history.events.size or until < history.events[count].at
  claim watch.after(history, terms, calendars, now, until) == at(history, terms, calendars, until)

  waits(watch, history, terms, calendars, now, count, until)
}

pub proof fn stays_stopped(
  history: Ticket,
  terms: Promise,
  calendars: Calendars,
  from: Int,
  until: Int,
) {
  require history.opened_at <= from < until
  require every event in history.events { event.at <= from }
  claim if every it in at(history, terms, calendars, until).readings { it.ending is not none } {
    at(history, terms, calendars, from) == at(history, terms, calendars, until)
  }
}
