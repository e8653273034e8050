// What a round would show if its minutes were counted one at a time. Only proofs use this. It
// stays apart from Round, which goes from event to event and is proved to agree with it.
import ./calendar { Calendars }
import ./office { OfficeId }
import ./promise { Target }
import ./rota
import ./round { Cause, Ending, Miss }
import ./ticket { Ticket }

part proofs/reading

pub spec data Reading {
  started_at: Int,
  target: Target?,
  extra: Int = 0,
  office: OfficeId,
  ending: Ending? = none,
  miss: Miss? = none,
  while_open: Int = 0,
  while_closed: Int = 0,
}

pub spec fn Reading.counted(self) -> Int {
  if @target?.hours == :office { @while_open } else { @while_open + @while_closed }
}

// A promise is broken, once, when more than its target and its extra time has counted.
pub spec fn Reading.judged(self, at: Int, cause: Cause, office: OfficeId) -> Reading {
  if @miss is none and @target is some(target) and @counted() > target.allowance + @extra {
    Reading { ..self, miss: Miss { at, target, cause, office } }
  } else {
    self
  }
}

// The last pause ends. A round that has a target and hasn't missed it is left with `least` or more.
pub spec fn Reading.topped_up(self, least: Int) -> Reading {
  target = @target else return self
  if @miss is not none { return self }
  Reading { ..self, extra: max(@extra, @counted() + least - target.allowance) }
}

// One minute passes, in this office.
pub spec fn Reading.tick(
  self,
  minute: Int,
  office: OfficeId,
  is_open: Bool,
  is_paused: Bool,
) -> Reading {
  target = @target else return self
  if is_paused or @ending is not none { return self }
  if is_open {
    return Reading { ..self, while_open: @while_open + 1 }.judged(minute, :ran_out, office)
  }

  if target.hours == :office { return self }
  Reading { ..self, while_closed: @while_closed + 1 }.judged(minute, :ran_out, office)
}

pub spec fn Reading.after(
  self,
  history: Ticket,
  calendars: Calendars,
  from: Int,
  until: Int,
  is_paused: Bool,
) -> Reading {
  claim result.ending == @ending
  claim if @ending is not none { result == self }

  decreases until - from

  if until <= from { return self }
  last = until - 1
  @after(history, calendars, from, last, is_paused)
    .tick(last, history.office_at(last), rota.is_open(history, calendars, last), is_paused)
}

// How many of these minutes the target lets count.
pub spec fn allowed_minutes(
  target: Target,
  history: Ticket,
  calendars: Calendars,
  from: Int,
  until: Int,
) -> Int {
  if target.hours == :office {
    rota.open_minutes(history, calendars, from, until)
  } else {
    until - from
  }
}
