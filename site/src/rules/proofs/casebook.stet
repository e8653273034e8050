// Why sorting a history, after one event is added or moved, disturbs no other.
part of casebook

spec fn is_earlier(a: Event, b: Event) -> Bool { a.at < b.at }

spec fn with_event(events: [Event], position: Int, event: Event) -> [Event] {
  require 0 <= position <= events.size

  events[..position] + [event] + events[position..]
}

// Where the item at `i` came from, once one has been moved from `from` to `to`.
spec fn source(i: Int, from: Int, to: Int) -> Int {
  if i == to { from } else if from <= i < to { i + 1 } else if to < i <= from { i - 1 } else { i }
}

spec fn sources(size: Int, from: Int, to: Int) -> [Int] {
  claim result.size == max(size, 0) and every i, it in result { it == source(i, from, to) }

  if size <= 0 { [] } else { sources(size - 1, from, to) + [source(size - 1, from, to)] }
}

proof fn each_source_once(size: Int, from: Int, to: Int, it: Int) {
  claim sources(size, from, to).count_of(it) == if 0 <= source(it, to, from) < size { 1 } else { 0 }

  if size > 0 { each_source_once(size - 1, from, to, it) }
}

proof fn sort_moves_one(sorted: [Event], others: [Event], from: Int, to: Int, event: Event) {
  require 0 <= from <= others.size, 0 <= to <= others.size
  require sorted.sorted(is_earlier), keeps_ties(sorted, with_event(others, from, event), is_earlier)
  require with_event(others, to, event).sorted(is_earlier)
  require every i in min(from, to)..max(from, to) { others[i].at != event.at }
  claim sorted == with_event(others, to, event)

  order = sources(others.size + 1, from, to)
  prove every it in 0..order.size { order.count_of(it) == 1 } by {
    each_source_once(order.size, from, to, it)
  }

  keeps_ties_by_indexes(
    with_event(others, to, event),
    with_event(others, from, event),
    order,
    is_earlier,
  )
  stable_sorts_agree(
    sorted,
    with_event(others, to, event),
    with_event(others, from, event),
    is_earlier,
  )
}

proof fn minutes_with_event(others: [Event], position: Int, event: Event, minute: Int) {
  require 0 <= position <= others.size

  spec found = ticket.in_minute(with_event(others, position, event), minute)
  claim if minute != event.at { found == ticket.in_minute(others, minute) }
  claim if minute == event.at and every it in others[position..] { it.at != minute } {
    found == ticket.in_minute(others, minute) + [event]
  }

  filter_join(others[..position], others[position..], it => it.at == minute)
}

proof fn sort_keeps_minutes(
  sorted: [Event],
  others: [Event],
  from: Int,
  event: Event,
  minute: Int,
) {
  require 0 <= from <= others.size
  require every j in 0..others.size {
    every i in 0..j { others[i].at <= others[j].at }
  }

  require sorted.sorted(is_earlier), keeps_ties(sorted, with_event(others, from, event), is_earlier)
  claim if minute != event.at {
    ticket.in_minute(sorted, minute) == ticket.in_minute(others, minute)
  }

  claim if minute == event.at and from == others.size {
    ticket.in_minute(sorted, minute) == ticket.in_minute(others, minute) + [event]
  }

  first: Int = others.find_where(it => it.at >= event.at) else others.size
  last: Int = others.find_where(it => it.at > event.at) else others.size
  to = max(first, min(from, last))
  sort_moves_one(sorted, others, from, to, event)
  minutes_with_event(others, to, event, minute)
}
