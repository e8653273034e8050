// Why open minutes may be counted a spell at a time, or a week at a time between the holidays.
part of calendar

pub proof fn open_minutes_grow(
  calendar: Calendar,
  from: Int,
  middle: Int,
  until: Int,
  is_open: Bool,
) {
  require from <= middle <= until
  require every minute in middle..until { calendar.is_open(minute) == is_open }

  spec added = if is_open { until - middle } else { 0 }
  claim calendar.open_minutes(from, until) == calendar.open_minutes(from, middle) + added

  decreases until - middle

  if middle < until {
    open_minutes_grow(calendar, from, middle, until - 1, is_open)
  }
}

// These go by the wall clock, whose minutes are numbered as instants are.
spec fn Calendar.is_in_shift(self, wall: Int) -> Bool {
  (date, time_of_day) = (wall.floor_div(day), wall.floor_mod(day))
  @shifts.any(shift => {
    shift.weekday == (date + 3).floor_mod(7) and shift.opens <= time_of_day < shift.closes
  })
}

spec fn Calendar.is_holiday(self, wall: Int) -> Bool {
  @holidays.any(holiday => holiday.date.day_number() == wall.floor_div(day))
}

spec fn Calendar.is_open_on_wall(self, wall: Int) -> Bool {
  not @is_holiday(wall) and @is_in_shift(wall)
}

spec fn Calendar.shift_minutes(self, from: Int, until: Int) -> Int {
  range_list(from, until).count(wall => @is_in_shift(wall))
}

spec fn Calendar.wall_minutes(self, from: Int, until: Int) -> Int {
  range_list(from, until).count(wall => @is_open_on_wall(wall))
}

proof fn wall_minutes_add_up(calendar: Calendar, from: Int, middle: Int, until: Int) {
  require from <= middle <= until
  claim calendar.wall_minutes(from, until)
    == calendar.wall_minutes(from, middle) + calendar.wall_minutes(middle, until)
}

// Two runs of minutes, `gap` apart, that agree minute by minute have the same count.
pub proof fn counts_agree(
  from: Int,
  until: Int,
  gap: Int,
  one: fn(Int) -> Bool,
  other: fn(Int) -> Bool,
) {
  require from <= until
  require every minute in from..until { one(minute) == other(minute + gap) }
  claim range_list(from, until).count(one) == range_list(from + gap, until + gap).count(other)

  decreases until - from

  if from < until { counts_agree(from, until - 1, gap, one, other) }
}

proof fn weeks_are_alike(calendar: Calendar, from: Int, weeks: Int) {
  require weeks >= 0
  claim calendar.shift_minutes(from, from + weeks * week)
    == weeks * calendar.shift_minutes(from, from + week)

  decreases weeks

  if weeks > 0 {
    weeks_are_alike(calendar, from, weeks - 1)
    counts_agree(
      from,
      from + (weeks - 1) * week,
      week,
      it => calendar.is_in_shift(it),
      it => calendar.is_in_shift(it),
    )
  }
}
