// Why a replay may jump from one event to the next, where the stopwatch visits every minute.
part of stopwatch

proof fn quiet_minutes(history: Ticket, terms: Promise, office: Calendar, from: Int, until: Int) {
  require history.opened_at <= from < until
  require every event in history.events { event.at <= from or until <= event.at }
  claim as_begins(history, terms, office, until)
    == at(history, terms, office, from).after(terms, office, from, until)

  decreases until - from

  if from < until - 1 { quiet_minutes(history, terms, office, from, until - 1) }
}

pub proof fn waits(
  watch: Stopwatch,
  history: Ticket,
  terms: Promise,
  office: Calendar,
  now: Int,
  count: Int,
  until: Int,
) {
  require watch.has_heard(history, terms, office, now, count), now <= until
  require every i in count..history.events.size { until <= history.events[i].at }
  claim watch.after(terms, office, now, until).has_heard(history, terms, office, until, count)

  if now < until { quiet_minutes(history, terms, office, now, until) }
}

pub proof fn reaches_next_event(
  watch: Stopwatch,
  history: Ticket,
  terms: Promise,
  office: Calendar,
  now: Int,
  count: Int,
) {
  require history.is_in_order(),
    watch.has_heard(history, terms, office, now, count),
    count < history.events.size

  spec event = history.events[count]
  claim watch.after(terms, office, now, event.at)
    .hear(terms, history.plan, event)
    .has_heard(history, terms, office, event.at, count + 1)

  waits(watch, history, terms, office, now, count, event.at)
}

pub proof fn reaches_end(
  watch: Stopwatch,
  history: Ticket,
  terms: Promise,
  office: Calendar,
  now: Int,
  count: Int,
  until: Int,
) {
  require history.is_in_order(), watch.has_heard(history, terms, office, now, count), now <= until
  require count == history.events.size or until < history.events[count].at
  claim watch.after(terms, office, now, until) == at(history, terms, office, until)

  waits(watch, history, terms, office, now, count, until)
}

pub proof fn stays_stopped(
  history: Ticket,
  terms: Promise,
  office: Calendar,
  from: Int,
  until: Int,
) {
  require history.opened_at <= from < until
  require every event in history.events { event.at <= from }
  claim if every it in at(history, terms, office, until).readings { it.ending is not none } {
    at(history, terms, office, from) == at(history, terms, office, until)
  }
}
