// An office as its manager describes it, and the wall clock by which its times are shown.
import time
import tzdata
import zone { LocalTime }
import ./calendar { Calendar, Calendars, Era, Holiday, Shift, Weekday }
import ./minutes { Instant }
import ./promise

pub type ZoneName = Text where tzdata.load(it) is not none, "isn't a time zone"

// Tickets refer to an office by this, and so follow a change of its name.
pub type OfficeId = Size
pub const main_office: OfficeId = 0

// The defaults are for work that was saved when there was only one office.
pub data Office {
  key id: OfficeId = main_office,
  name: Text = "Main office",
  zone_name: ZoneName,
  shifts: List<Shift>,
  holidays: List<Holiday> = [],
}

// Names are matched as plans are.
pub fn named(offices: [Office], name: Str) -> read Office? {
  offices.first_where(it => promise.is_same_plan(it.name, name))
}

pub fn with_id(offices: [Office], id: OfficeId) -> read Office {
  offices.first_where(it => it.id == id) else panic("a ticket names only offices that exist")
}

// An office is named only where there's another to tell it from.
pub fn shown_name(offices: [Office], id: OfficeId) -> Text? {
  if offices.size > 1 { with_id(offices, id).name } else { none }
}

pub fn nine_to_five() -> List<Shift> {
  List.filled_by(5, weekday => Shift {
    weekday,
    opens: 9 * minutes.hour,
    closes: 17 * minutes.hour,
  })
}

pub fn Office.set_shifts(edit self, weekday: Weekday, shifts: [Shift]) {
  @shifts.retain(shift => shift.weekday != weekday)
  @shifts.extend(shifts)
  @shifts.sort_by(shift => shift.weekday)
}

// This replaces any holiday on the same date.
pub fn Office.set_holiday(edit self, holiday: Holiday) {
  @holidays.retain(other => other.date != holiday.date)
  @holidays.push(holiday)
  @holidays.sort_by(other => other.date)
}

pub fn Office.wall_clock(self) -> WallClock {
  WallClock {
    zone_name: @zone_name,
    zone: tzdata.load(@zone_name) else panic("a ZoneName always loads"),
  }
}

pub fn Office.calendar(self) -> Calendar {
  Calendar { shifts: @shifts, holidays: @holidays, eras: @wall_clock().eras() }
}

pub spec fn differ_only_in(offices: [Office], others: [Office], id: OfficeId) -> Bool {
  offices.size == others.size and every i, it in offices {
    it.id == others[i].id and (it.id == id or identical(it, others[i]))
  }
}

spec fn are_calendars_of(calendars: Calendars, offices: [Office]) -> Bool {
  every id: OfficeId {
    if offices.find_last_where(it => it.id == id) is some(i) {
      offices[i].calendar() returns _ and calendars.get(id) == offices[i].calendar()
    } else {
      not calendars.has(id)
    }
  }
}

pub fn calendars_of(offices: [Office]) -> Calendars {
  claim are_calendars_of(result, offices)

  var calendars = Map<OfficeId, Calendar>()
  for place in offices { calendars[place.id] = place.calendar() }

  Frozen.of(calendars)
}

pub type WallClock { pub readonly zone_name: Text, zone: zone.Zone, marks_repeats: Bool = false }

// The eras go well past the last Instant, since a replay looks a year ahead for a deadline.
fn WallClock.eras(self) -> List<Era> {
  end = minutes.start_of_2100 + 3 * minutes.year
  var eras = List<Era>(), from = minutes.start_of_2000
  while from < end {
    until = @zone.next_change(to_moment(from)).map(change => from_moment(change)) else end
    eras.push(Era { until, offset: @zone.offset_at(to_moment(from)).seconds / 60 })
    from = until
  }

  eras
}

pub fn WallClock.local(self, minute: Int) -> LocalTime { @zone.to_local(to_moment(minute)) }

// A time that the clocks show twice is taken as the first, and one that they skip gives none.
pub fn WallClock.instant(self, local: LocalTime) -> Instant? {
  match @zone.to_moment(local) {
    :unique(moment) | :ambiguous(moment, _) => Instant.of(from_moment(moment))
    :skipped(_, _) => none
  }
}

// What's meant by a time that's typed over the one shown for `before`. One that the clocks show
// twice stays on the same side of their change, so that a small edit can't jump by an hour.
pub fn WallClock.retyped(self, local: LocalTime, before: Instant) -> Instant? {
  if @zone.to_moment(local) is :ambiguous(first, second)
      and @zone.next_change(first) is some(change)
      and from_moment(change) <= before {
    return Instant.of(from_moment(second))
  }

  @instant(local)
}

// The result is after `minute`, even where the clocks go back across midnight.
pub fn WallClock.next_midnight(self, minute: Int) -> Int {
  tomorrow = time.Date.from_day_number(@local(minute).date.day_number() + 1)
  max(from_moment(@zone.start_of_day(tomorrow)), minute + 1)
}

// `pattern` is as for strftime.
pub fn WallClock.format(self, pattern: Str, minute: Int) -> Text {
  @zone.format(pattern, to_moment(minute))
}

// For times that are read away from the chart, where nothing else tells two 01:30s apart.
pub fn WallClock.marking_repeats(self) -> WallClock { WallClock { ..self, marks_repeats: true } }

// `pattern` ends with the time of day. If this clock marks repeats, a time that it shows twice is
// followed by its offset from UTC.
pub fn WallClock.text(self, minute: Int, pattern: Str = "%a %-d %b %H:%M") -> Text {
  is_marked = @marks_repeats and @zone.to_moment(@local(minute)) is :ambiguous(_, _)
  if is_marked { @format("{pattern}%z", minute) } else { @format(pattern, minute) }
}

pub fn from_moment(moment: Moment) -> Int { moment.ms().floor_div(60_000) }

fn to_moment(minute: Int) -> Moment {
  Moment.checked_from_ms(minute * 60_000) else panic("a replay stays within years of an Instant")
}
