// A help desk may record a handover, or the start or the end of an agreed hold, twice. These claims
// compare a replay that has the second record with one that doesn't.
import ./account { Account, account_of }
import ./calendar { Calendars }
import ./office { OfficeId }
import ./promise { Promise }
import ./rota { Rota }
import ./stopwatch { Stopwatch }
import ./ticket { Event, Ticket, in_minute, office_after }

part proofs/doubling

// An event that's put in at `position` repeats the one at `first`, which began or ended an agreed
// hold. Anything may come between them that doesn't begin or end one.
pub spec fn repeats(events: [Event], first: Int, position: Int, again: Event) -> Bool {
  0 <= first < position <= events.size
    and again.change is :did(:hold_began | :hold_ended)
    and events[first].change == again.change
    and every i in first + 1..position {
      events[i].change is not :did(:hold_began | :hold_ended | :solved | :reopened)
    }
}

pub spec fn is_with(longer: Ticket, history: Ticket, position: Int, added: Event) -> Bool {
  0 <= position <= history.events.size
    and (longer.opened_at, longer.plan, longer.urgency, longer.office)
      == (history.opened_at, history.plan, history.urgency, history.office)
    and longer.events == history.events[..position] + [added] + history.events[position..]
}

// The same verdicts, counts and misses, round by round.
pub spec fn are_alike(one: Account, other: Account) -> Bool {
  other.verdict() == one.verdict()
    and other.tallies.size == one.tallies.size
    and every i, tally in one.tallies {
      other.tallies[i].verdict() == tally.verdict()
        and other.tallies[i].round.counted() == tally.round.counted()
        and other.tallies[i].round.miss == tally.round.miss
    }
}

pub proof fn a_doubled_hold_changes_no_verdict_or_count(
  history: Ticket,
  doubled: Ticket,
  terms: Promise,
  calendars: Calendars,
  until: Int,
  first: Size,
  position: Size,
  again: Event,
) {
  require history.is_in_order(), doubled.is_in_order(), history.opened_at <= until
  require repeats(history.events, first, position, again),
    is_with(doubled, history, position, again)
  claim if Rota(history, calendars) returns rota
      and account_of(rota, terms, until) returns once
      and Rota(doubled, calendars) returns doubled_rota
      and account_of(doubled_rota, terms, until) returns twice {
    are_alike(once, twice)
  }

  a_repeat_is_idle(history, doubled, terms, calendars, first, position, again)
  an_idle_event_leaves_no_trace(history, doubled, terms, calendars, position, again, until)
}

pub proof fn a_handover_to_the_same_office_does_nothing(
  history: Ticket,
  doubled: Ticket,
  terms: Promise,
  calendars: Calendars,
  until: Int,
  position: Size,
  again: Event,
) {
  require history.is_in_order(), doubled.is_in_order(), history.opened_at <= until
  require is_with(doubled, history, position, again)
  require again.change
    == :handed_over(office_after(history.office, history.events[..position], again.at))
  claim if Rota(history, calendars) returns rota
      and account_of(rota, terms, until) returns once
      and Rota(doubled, calendars) returns doubled_rota
      and account_of(doubled_rota, terms, until) returns twice {
    are_alike(once, twice)
  }

  the_office_is_followed(history, terms, calendars, again.at, position)
  prove every other: Int {
    office_after(history.office, history.events[..position] + [again], other)
      == office_after(history.office, history.events[..position], other)
  } by {
    if again.at <= other {
      ticket.none_since(history.office, history.events[..position], again.at, other)
    }
  }

  an_idle_event_leaves_no_trace(history, doubled, terms, calendars, position, again, until)
}
