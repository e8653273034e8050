import time
import ./calendar { Calendar, Calendars, Era }
import ./minutes { Instant }
import ./office
import ./rota { Rota }
import ./ticket { Change, Event, Ticket, Urgency }

// Reads a time in UTC, such as "2026-03-02 09:00", which was a Monday.
pub fn utc(text: Str) -> Instant {
  office.from_moment(time.parse("{text.replace(" ", "T")}:00Z") else panic("that isn't a time"))
}

pub fn date(text: Str) -> time.Date { time.Date.parse(text) else panic("that isn't a date") }

// A day and a time in March 2026, such as "02 09:00".
pub fn march(text: Str) -> Instant { utc("2026-03-{text}") }

// Open from nine to five in UTC, Monday to Friday.
pub fn weekdays() -> Calendar { Calendar { shifts: office.nine_to_five() } }

// The main office keeps `weekdays`, and each of the next two is five hours further west.
pub const three_calendars: Calendars = Frozen.of(Map.of([0, 1, 2], id => {
  (id, Calendar { ..weekdays(), eras: [Era { until: Int.max_value(), offset: -300 * id }] })
}))

// The rota of a ticket that never leaves the main office.
pub fn at_home() -> Rota { Rota(ticket_with([]), three_calendars) }

// A ticket that was opened at nine on Monday 2 March. The events' times are as for `march`.
pub fn ticket_with(history: [(Str, Change)], urgency: Urgency = :normal) -> Ticket {
  events = history.map(((at, change)) => Event { at: march(at), change })
  Ticket { reference: "1", plan: "Team", urgency, opened_at: march("02 09:00"), events }
}

pub const utc_office = office.Office { zone_name: "UTC", shifts: [] }

pub fn utc_wall() -> office.WallClock { utc_office.wall_clock() }

// A generated handover may name any office, and a casebook refuses one that it doesn't have.
pub fn in_three_offices(change: Change) -> Change {
  if change is :handed_over(id) { :handed_over(id.floor_mod(3)) } else { change }
}
