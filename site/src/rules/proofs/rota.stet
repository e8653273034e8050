// Why a ticket's open minutes may be counted a piece at a time.
part of rota

pub proof fn open_minutes_add_up(
  history: Ticket,
  calendars: Calendars,
  from: Int,
  middle: Int,
  until: Int,
) {
  require from <= middle <= until
  claim open_minutes(history, calendars, from, until)
    == open_minutes(history, calendars, from, middle)
      + open_minutes(history, calendars, middle, until)
}
