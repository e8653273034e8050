// What a round would show if its minutes were counted one at a time. Only proofs use this. It
// stays apart from Round, which crosses hours at a step and is proved to agree with it.
import ./calendar { Calendars }
import ./office { OfficeId }
import ./promise { Target }
import ./rota
import ./round { Cause, Ending, Miss }
import ./ticket { Ticket }

pub spec data Reading {
  started_at: Int,
  target: Target?,
  extra: Int = 0,
  office: OfficeId,
  ending: Ending? = none,
  miss: Miss? = none,
  while_open: Int = 0,
  while_closed: Int = 0,
}

pub spec fn Reading.counted(self) -> Int {
  if @target?.hours == :office { @while_open } else { @while_open + @while_closed }
}

// A promise is broken, once, when more than its target and its extra time has counted.
pub spec fn Reading.judged(self, at: Int, cause: Cause, office: OfficeId) -> Reading {
  if @miss is none and @target is some(target) and @counted() > target.allowance + @extra {
    Reading { ..self, miss: Miss { at, target, cause, office } }
  } else {
    self
  }
}

// The last pause ends. A round that has a target and hasn't missed it is left with `least` or more.
pub spec fn Reading.topped_up(self, least: Int) -> Reading {
  target = @target else return self
  if @miss is not none { return self }
  Reading { ..self, extra: max(@extra, @counted() + least - target.allowance) }
}

// One minute passes, in this office.
pub spec fn Reading.tick(
  self,
  minute: Int,
  office: OfficeId,
  is_open: Bool,
  is_paused: Bool,
) -> Reading {
  target = @target else return self
  if is_paused or @ending is not none { return self }
  if is_open {
    return Reading { ..self, while_open: @while_open + 1 }.judged(minute, :ran_out, office)
  }

  if target.hours == :office { return self }
  Reading { ..self, while_closed: @while_closed + 1 }.judged(minute, :ran_out, office)
}

pub spec fn Reading.after(
  self,
  history: Ticket,
  offices: Calendars,
  from: Int,
  until: Int,
  is_paused: Bool,
) -> Reading {
  claim result.ending == @ending
  claim if @ending is not none { result == self }

  decreases until - from

  if until <= from { return self }
  last = until - 1
  @after(history, offices, from, last, is_paused)
    .tick(last, history.office_at(last), rota.is_open(history, offices, last), is_paused)
}

// The minutes from `from` to `until` all pass at once, while the office and its door stay the same.
pub spec fn Reading.leap(
  self,
  from: Int,
  until: Int,
  office: OfficeId,
  is_open: Bool,
  is_paused: Bool,
) -> Reading {
  require Int.min_value() <= from <= until <= Int.max_value()

  target = @target else return self
  if is_paused or @ending is not none or (target.hours == :office and not is_open) { return self }
  due = from + target.allowance + @extra - @counted()
  Reading {
    ..self,
    miss: if @miss is none and from <= due < until {
      Miss { at: due, target, cause: :ran_out, office }
    } else {
      @miss
    },
    while_open: @while_open + if is_open { until - from } else { 0 },
    while_closed: @while_closed + if is_open { 0 } else { until - from },
  }
}

pub proof fn a_leap_is_its_ticks(
  start: Reading,
  history: Ticket,
  offices: Calendars,
  from: Int,
  middle: Int,
  until: Int,
  office: OfficeId,
  is_open: Bool,
  is_paused: Bool,
) {
  spec midway = start.after(history, offices, from, middle, is_paused)

  require Int.min_value() <= from <= middle <= until <= Int.max_value()
  require every minute in middle..until {
    history.office_at(minute) == office and rota.is_open(history, offices, minute) == is_open
  }

  require midway.judged(middle, :ran_out, office) == midway

  claim start.after(history, offices, from, until, is_paused)
    == midway.leap(middle, until, office, is_open, is_paused)

  decreases until - middle

  if middle < until {
    a_leap_is_its_ticks(
      start,
      history,
      offices,
      from,
      middle,
      until - 1,
      office,
      is_open,
      is_paused,
    )
  }
}
