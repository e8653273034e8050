// Says when an office is open.
import time
import ./minutes { day }
import ./office { OfficeId }

// Monday is 0.
pub type Weekday = Int where 0 <= it < 7

// Minutes since midnight, on the office's wall clock.
pub type WallTime = Int where 0 <= it <= day

// A weekday may have several shifts, and they may overlap.
pub data Shift { weekday: Weekday, opens: WallTime, closes: WallTime } where opens < closes

pub data Holiday { date: time.Date, name: Text }

// Until this instant, the office's wall clock is `offset` minutes ahead of UTC.
pub data Era { until: Int, offset: Int }

pub data Calendar { shifts: List<Shift>, holidays: List<Holiday> = [], eras: List<Era> = [] }

pub type Calendars = Map<OfficeId, Calendar>

pub fn of(offices: Calendars, office: OfficeId) -> read Calendar {
  offices.get(office) else panic("a ticket names only offices that exist")
}

pub type Door = open | closed | holiday(name: Text)

pub fn Door.label(self) -> Text {
  match self {
    :open => "Open"
    :closed => "Closed"
    :holiday(name) => name
  }
}

// How the door stands from some minute on, until at least the minute `until`.
pub data Spell { door: Door, until: Int }

// This is what "open" means in every claim: on the wall clock, the minute is in one of its
// weekday's shifts, and its date isn't a holiday.
pub spec fn Calendar.is_open(self, minute: Int) -> Bool {
  wall = minute + (@eras.first_where(era => minute < era.until)?.offset else 0)
  (date, time_of_day) = (wall.floor_div(day), wall.floor_mod(day))
  not @holidays.any(holiday => holiday.date.day_number() == date) and @shifts.any(shift => {
    shift.weekday == (date + 3).floor_mod(7) and shift.opens <= time_of_day < shift.closes
  })
}

pub spec fn Calendar.open_minutes(self, from: Int, until: Int) -> Int {
  range_list(from, until).count(minute => @is_open(minute))
}

pub proof fn open_minutes_grow(
  office: Calendar,
  from: Int,
  middle: Int,
  until: Int,
  is_open: Bool,
) {
  require from <= middle <= until
  require every minute in middle..until { office.is_open(minute) == is_open }

  spec added = if is_open { until - middle } else { 0 }
  claim office.open_minutes(from, until) == office.open_minutes(from, middle) + added

  decreases until - middle

  if middle < until { open_minutes_grow(office, from, middle, until - 1, is_open) }
}

// Lets a replay cross hours at a time, and still be right about each minute.
pub fn Calendar.spell_at(self, minute: Int) -> Spell {
  claim result.until > minute
  claim every other in minute..result.until { @is_open(other) == (result.door is :open) }

  era = @eras.first_where(era => minute < era.until) else Era { until: minute + day, offset: 0 }
  on_wall = @wall_spell_at(minute + era.offset)
  Spell { door: on_wall.door, until: min(on_wall.until - era.offset, era.until) }
}

fn Calendar.wall_spell_at(self, wall: Int) -> Spell {
  (date, time_of_day) = (wall.floor_div(day), wall.floor_mod(day))
  midnight = date * day
  if @holidays.first_where(holiday => holiday.date.day_number() == date) is some(found) {
    return Spell { door: :holiday(found.name), until: midnight + day }
  }

  // The first day of 1970 was a Thursday.
  weekday = (date + 3).floor_mod(7)
  var next_opening = day
  for shift in @shifts {
    if shift.weekday != weekday or shift.closes <= time_of_day { continue }
    if shift.opens <= time_of_day { return Spell { door: :open, until: midnight + shift.closes } }
    next_opening = min(next_opening, shift.opens)
  }

  Spell { door: :closed, until: midnight + next_opening }
}
