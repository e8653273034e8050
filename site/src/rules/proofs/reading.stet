// Why the time from one event to the next may pass all at once.
part of reading

// The minutes from `from` to `until` all pass at once. `due` is the first that's late, if any is.
pub spec fn Reading.leap(
  self,
  history: Ticket,
  calendars: Calendars,
  from: Int,
  until: Int,
  is_paused: Bool,
  due: Int,
) -> Reading {
  require Int.min_value() <= due <= Int.max_value()

  target = @target else return self
  if is_paused or @ending is not none { return self }
  open = rota.open_minutes(history, calendars, from, until)
  Reading {
    ..self,
    miss: if @miss is none and due < until {
      Miss { at: due, target, cause: :ran_out, office: history.office_at(due) }
    } else {
      @miss
    },
    while_open: @while_open + open,
    while_closed: @while_closed + if target.hours == :office { 0 } else { until - from - open },
  }
}

pub proof fn a_leap_is_its_ticks(
  start: Reading,
  history: Ticket,
  calendars: Calendars,
  from: Int,
  until: Int,
  is_paused: Bool,
  due: Int,
) {
  require Int.min_value() <= from <= until <= Int.max_value(), from <= due <= Int.max_value()

  // Either the target runs out just as `due` begins, and that minute counts, or it lasts to the
  // end.
  require if start.target is some(target)
      and start.miss is none
      and start.ending is none
      and not is_paused {
    left = target.allowance + start.extra - start.counted()
    if due < until {
      allowed_minutes(target, history, calendars, from, due) == left
        and (target.hours != :office or rota.is_open(history, calendars, due))
    } else {
      allowed_minutes(target, history, calendars, from, until) <= left
    }
  }

  claim start.after(history, calendars, from, until, is_paused)
    == start.leap(history, calendars, from, until, is_paused, due)

  decreases until - from

  if from < until {
    a_leap_is_its_ticks(start, history, calendars, from, until - 1, is_paused, due)
  }
}
