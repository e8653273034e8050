// Which office has a minute depends only on the minute before, and on that minute's own events.
part of ticket

proof fn minute_by_minute(first: OfficeId, events: [Event], minute: Int) {
  require every later, event in events {
    every earlier in 0..later { events[earlier].at <= event.at }
  }

  claim office_after(first, events, minute)
    == office_after(office_after(first, events, minute - 1), in_minute(events, minute), minute)

  if events.size > 0 { minute_by_minute(first, events[..events.size - 1], minute) }
}

proof fn none_yet(first: OfficeId, events: [Event], minute: Int) {
  require every event in events { minute < event.at }
  claim office_after(first, events, minute) == first
}

pub proof fn office_by_minute(history: Ticket, minute: Int) {
  require history.is_in_order()
  claim history.office_at(minute)
    == office_after(history.office_at(minute - 1), history.events_at(minute), minute)
  claim if minute <= history.opened_at { history.office_at(minute - 1) == history.office }

  minute_by_minute(history.office, history.events, minute)
  if minute <= history.opened_at { none_yet(history.office, history.events, minute - 1) }
}

pub proof fn none_since(first: OfficeId, events: [Event], minute: Int, later: Int) {
  require minute <= later, every event in events { event.at <= minute }
  claim office_after(first, events, later) == office_after(first, events, minute)
}
