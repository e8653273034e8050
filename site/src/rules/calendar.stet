// Says when an office is open.
import time
import ./minutes { day, week }
import ./office { OfficeId }

part proofs/calendar

// Monday is 0.
pub type Weekday = Int where 0 <= it < 7

// Minutes since midnight, on the office's wall clock.
pub type WallTime = Int where 0 <= it <= day

// A weekday may have several shifts, and they may overlap.
pub data Shift { weekday: Weekday, opens: WallTime, closes: WallTime } where opens < closes

pub data Holiday { date: time.Date, name: Text }

// Until this instant, the office's wall clock is `offset` minutes ahead of UTC.
pub data Era { until: Int, offset: Int }

pub data Calendar { shifts: List<Shift>, holidays: List<Holiday> = [], eras: List<Era> = [] }

// Every ticket's rota has these, so they're shared and not copied.
pub type Calendars = Frozen<Map<OfficeId, Calendar>>

pub fn of(calendars: Calendars, office: OfficeId) -> read Calendar {
  calendars.get(office) else panic("a ticket names only offices that exist")
}

pub type Door = open | closed | holiday(name: Text)

pub fn Door.label(self) -> Text {
  match self {
    :open => "Open"
    :closed => "Closed"
    :holiday(name) => name
  }
}

// How the door stands from some minute on, until at least the minute `until`.
pub data Spell { door: Door, until: Int }

// This is what "open" means in every claim: on the wall clock, the minute is in one of its
// weekday's shifts, and its date isn't a holiday.
pub spec fn Calendar.is_open(self, minute: Int) -> Bool {
  wall = minute + (@eras.first_where(era => minute < era.until)?.offset else 0)
  (date, time_of_day) = (wall.floor_div(day), wall.floor_mod(day))
  not @holidays.any(holiday => holiday.date.day_number() == date) and @shifts.any(shift => {
    shift.weekday == (date + 3).floor_mod(7) and shift.opens <= time_of_day < shift.closes
  })
}

pub spec fn Calendar.open_minutes(self, from: Int, until: Int) -> Int {
  range_list(from, until).count(minute => @is_open(minute))
}

// Ledgers, charts and the search for a deadline use this to go from one spell to the next.
pub fn Calendar.spell_at(self, minute: Int) -> Spell {
  claim result.until > minute
  claim every other in minute..result.until { @is_open(other) == (result.door is :open) }

  era = @era_at(minute)
  on_wall = @wall_spell_at(minute + era.offset)
  Spell { door: on_wall.door, until: min(on_wall.until - era.offset, era.until) }
}

fn Calendar.era_at(self, minute: Int) -> Era {
  @eras.first_where(era => minute < era.until) else Era { until: Int.max_value(), offset: 0 }
}

fn Calendar.wall_spell_at(self, wall: Int) -> Spell {
  date = wall.floor_div(day)
  if @holidays.first_where(holiday => holiday.date.day_number() == date) is some(found) {
    return Spell { door: :holiday(found.name), until: date * day + day }
  }

  @shift_spell_at(wall)
}

// This goes by the week alone, as if there were no holidays.
fn Calendar.shift_spell_at(self, wall: Int) -> Spell {
  claim result.until > wall
  claim every other in wall..result.until { @is_in_shift(other) == (result.door is :open) }
  claim result.until <= wall.floor_div(day) * day + day

  (date, time_of_day) = (wall.floor_div(day), wall.floor_mod(day))
  midnight = date * day

  // The first day of 1970 was a Thursday.
  weekday = (date + 3).floor_mod(7)
  var next_opening = day
  for shift in @shifts {
    if shift.weekday != weekday or shift.closes <= time_of_day { continue }
    if shift.opens <= time_of_day { return Spell { door: :open, until: midnight + shift.closes } }
    next_opening = min(next_opening, shift.opens)
  }

  Spell { door: :closed, until: midnight + next_opening }
}

// This takes a step for each holiday and each change of the clocks, and not one for each day.
pub fn Calendar.count_open(self, from: Int, until: Int) -> Int {
  proved require from <= until
  claim result == @open_minutes(from, until)

  var at = from, count = 0
  while at < until {
    invariant from <= at <= until and count == @open_minutes(from, at)

    era = @era_at(at)
    next = min(era.until, until)
    proof counts_agree(at, next, era.offset, it => @is_open(it), it => @is_open_on_wall(it))
    count += @count_on_wall(at + era.offset, next + era.offset)
    at = next
  }

  count
}

fn Calendar.count_on_wall(self, from: Int, until: Int) -> Int {
  proved require from <= until
  claim result == @wall_minutes(from, until)

  midnights = @holidays_between(from, until)
  var at = from, count = 0
  for i, midnight in midnights {
    invariant at == if i == 0 { from } else { min(midnights[i - 1] + day, until) }
    invariant from <= at <= until and count == @wall_minutes(from, at)

    // Up to the holiday, only the shifts matter, and the holiday itself adds nothing.
    (begins, ends) = (max(at, midnight), min(midnight + day, until))
    proof counts_agree(at, begins, 0, it => @is_open_on_wall(it), it => @is_in_shift(it))
    proof wall_minutes_add_up(self, from, at, begins)
    proof wall_minutes_add_up(self, from, begins, ends)
    count += @count_by_weeks(at, begins)
    at = ends
  }

  proof counts_agree(at, until, 0, it => @is_open_on_wall(it), it => @is_in_shift(it))
  count + @count_by_weeks(at, until)
}

// The midnight that begins each holiday which has some of these minutes, in order.
fn Calendar.holidays_between(self, from: Int, until: Int) -> List<Int> {
  claim every later, midnight in result {
    from - day < midnight < until and every earlier in result[..later] { earlier <= midnight }
  }

  claim every wall in from..until {
    @is_holiday(wall) == any midnight in result { midnight <= wall < midnight + day }
  }

  @holidays
    .map(holiday => holiday.date.day_number() * day)
    .filter(midnight => from - day < midnight < until)
    .sorted()
}

fn Calendar.count_by_weeks(self, from: Int, until: Int) -> Int {
  proved require from <= until
  claim result == @shift_minutes(from, until)

  weeks = (until - from) / week
  proof weeks_are_alike(self, from, weeks)
  in_whole_weeks = if weeks == 0 { 0 } else { weeks * @count_by_shifts(from, from + week) }
  in_whole_weeks + @count_by_shifts(from + weeks * week, until)
}

fn Calendar.count_by_shifts(self, from: Int, until: Int) -> Int {
  proved require from <= until
  claim result == @shift_minutes(from, until)

  var at = from, count = 0
  while at < until {
    invariant from <= at <= until and count == @shift_minutes(from, at)

    spell = @shift_spell_at(at)
    next = min(spell.until, until)
    if spell.door is :open { count += next - at }
    at = next
  }

  count
}
