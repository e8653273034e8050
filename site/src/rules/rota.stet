// Says which office has a ticket at each minute, and whether that office is open.
import ./calendar { Calendars, Door }
import ./office { OfficeId }
import ./ticket { Ticket }

part proofs/rota

// This is what "open" means for a ticket in every claim: the office that has it then is open.
pub spec fn is_open(history: Ticket, calendars: Calendars, minute: Int) -> Bool {
  calendars.get(history.office_at(minute)) is some(its_calendar) and its_calendar.is_open(minute)
}

pub spec fn open_minutes(history: Ticket, calendars: Calendars, from: Int, until: Int) -> Int {
  range_list(from, until).count(minute => is_open(history, calendars, minute))
}

data Handover { at: Int, to: OfficeId }

// A ticket with the calendars that it's judged by. A copy shares both, so each account can keep
// one. `handovers` leaves out those to the office that had the ticket already.
pub type Rota {
  pub readonly history: Frozen<Ticket>,
  pub readonly calendars: Calendars,
  handovers: List<Handover>,
}
  claim are_in_order(@handovers)
  claim every minute: Int {
    @history.office_at(minute) == holder(@history.office, @handovers, minute)
  }

spec fn are_in_order(handovers: [Handover]) -> Bool {
  every later in 0..handovers.size {
    every earlier in 0..later { handovers[earlier].at <= handovers[later].at }
  }
}

spec fn holder(first: OfficeId, handovers: [Handover], minute: Int) -> OfficeId {
  handovers.last_where(it => it.at <= minute)?.to else first
}

pub fn Rota.new(history: Ticket, calendars: Calendars) -> Rota {
  var handovers = List<Handover>()
  for i, event in history.events {
    // Leaving out an idle handover gives no minute to another office.
    invariant every minute: Int {
      ticket.office_after(history.office, history.events[..i], minute)
        == holder(history.office, handovers, minute)
    }

    :handed_over(to) = event.change else continue
    if handovers.last() is some(last) and event.at < last.at { panic("a history is in order") }
    if to != (handovers.last()?.to else history.office) {
      handovers.push(Handover { at: event.at, to })
    }
  }

  Rota { history: Frozen.of(history), calendars, handovers }
}

// An office's time with the ticket, from some minute on until the next handover.
data Turn { office: OfficeId, until: Int, begins_with_handover: Bool }

fn Rota.turn_at(self, minute: Int) -> Turn {
  claim minute == Int.max_value() or result.until > minute
  claim every other in minute..result.until { @history.office_at(other) == result.office }

  next = @handovers.partition_point(it => it.at <= minute)
  latest = @handovers[..next].last()
  Turn {
    office: latest?.to else @history.office,
    until: @handovers.get(next)?.at else Int.max_value(),
    begins_with_handover: latest?.at == minute,
  }
}

// Who has the ticket from some minute on, and how their door stands, until at least `until`.
pub data Duty { office: OfficeId, door: Door, until: Int, begins_with_handover: Bool }

pub fn Rota.duty_at(self, minute: Int) -> Duty {
  claim result.until > minute
  claim every other in minute..result.until {
    @history.office_at(other) == result.office
      and is_open(@history, @calendars, other) == (result.door is :open)
  }

  turn = @turn_at(minute)
  spell = calendar.of(@calendars, turn.office).spell_at(minute)
  Duty {
    office: turn.office,
    door: spell.door,
    until: min(spell.until, turn.until),
    begins_with_handover: turn.begins_with_handover,
  }
}

pub fn Rota.count_open(self, from: Int, until: Int) -> Int {
  proved require from <= until
  claim result == open_minutes(@history, @calendars, from, until)

  var at = from, count = 0
  while at < until {
    invariant from <= at <= until and count == open_minutes(@history, @calendars, from, at)

    turn = @turn_at(at)
    next = min(turn.until, until)
    its_calendar = calendar.of(@calendars, turn.office)
    proof calendar.counts_agree(
      at,
      next,
      0,
      it => is_open(@history, @calendars, it),
      it => its_calendar.is_open(it),
    )
    count += its_calendar.count_open(at, next)
    at = next
  }

  count
}

// The open minute that has `count` others before it, among those from `from` to `until`.
pub fn Rota.open_minute_after(self, count: Int, from: Int, until: Int) -> Int {
  proved require 0 <= count < open_minutes(@history, @calendars, from, until)
  claim from <= result < until and is_open(@history, @calendars, result)
  claim open_minutes(@history, @calendars, from, result) == count

  var low = from, high = until, left = count
  while high - low > 1 {
    invariant from <= low < high <= until
    invariant open_minutes(@history, @calendars, from, low) + left == count
    invariant 0 <= left < open_minutes(@history, @calendars, low, high)

    middle = low + (high - low) / 2
    proof open_minutes_add_up(@history, @calendars, low, middle, high)
    passed = @count_open(low, middle)
    if passed > left { high = middle } else { (low, left) = (middle, left - passed) }
  }

  low
}
