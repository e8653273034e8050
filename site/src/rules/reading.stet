// What a round would show if its minutes were counted one at a time. Only proofs use this. It
// stays apart from Round, which crosses hours at a step and is proved to agree with it.
import ./calendar { Calendar }
import ./promise { Target }
import ./round { Cause, Ending, Miss }

pub spec data Reading {
  started_at: Int,
  target: Target?,
  ending: Ending? = none,
  miss: Miss? = none,
  while_open: Int = 0,
  while_closed: Int = 0,
}

pub spec fn Reading.counted(self) -> Int {
  if @target?.hours == :office { @while_open } else { @while_open + @while_closed }
}

// A promise is broken, once, when more than its target has counted.
pub spec fn Reading.judged(self, at: Int, cause: Cause) -> Reading {
  if @miss is none and @target is some(target) and @counted() > target.allowance {
    Reading { ..self, miss: Miss { at, target, cause } }
  } else {
    self
  }
}

// One minute passes.
pub spec fn Reading.tick(self, minute: Int, is_open: Bool, is_paused: Bool) -> Reading {
  target = @target else return self
  if is_paused or @ending is not none { return self }
  if is_open {
    return Reading { ..self, while_open: @while_open + 1 }.judged(minute, :ran_out)
  }

  if target.hours == :office { return self }
  Reading { ..self, while_closed: @while_closed + 1 }.judged(minute, :ran_out)
}

pub spec fn Reading.after(
  self,
  office: Calendar,
  from: Int,
  until: Int,
  is_paused: Bool,
) -> Reading {
  claim result.ending == @ending
  claim if @ending is not none { result == self }

  decreases until - from

  if until <= from { return self }
  @after(office, from, until - 1, is_paused).tick(until - 1, office.is_open(until - 1), is_paused)
}

// The minutes from `from` to `until` all pass at once, while the door stays as it is.
pub spec fn Reading.leap(self, from: Int, until: Int, is_open: Bool, is_paused: Bool) -> Reading {
  require Int.min_value() <= from <= until <= Int.max_value()

  target = @target else return self
  if is_paused or @ending is not none or (target.hours == :office and not is_open) { return self }
  due = from + target.allowance - @counted()
  Reading {
    ..self,
    miss: if @miss is none and from <= due < until {
      Miss { at: due, target, cause: :ran_out }
    } else {
      @miss
    },
    while_open: @while_open + if is_open { until - from } else { 0 },
    while_closed: @while_closed + if is_open { 0 } else { until - from },
  }
}

pub proof fn a_leap_is_its_ticks(
  start: Reading,
  office: Calendar,
  from: Int,
  middle: Int,
  until: Int,
  is_open: Bool,
  is_paused: Bool,
) {
  spec midway = start.after(office, from, middle, is_paused)

  require Int.min_value() <= from <= middle <= until <= Int.max_value()
  require every minute in middle..until { office.is_open(minute) == is_open }
  require midway.judged(middle, :ran_out) == midway

  claim start.after(office, from, until, is_paused)
    == midway.leap(middle, until, is_open, is_paused)

  decreases until - middle

  if middle < until {
    a_leap_is_its_ticks(start, office, from, middle, until - 1, is_open, is_paused)
  }
}
