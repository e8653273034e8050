// What a handover, or a change to an office, can't do. These claims compare two replays.
import ./account { Account, account_of }
import ./calendar { Calendars }
import ./casebook { Casebook }
import ./doubling { are_alike, is_with }
import ./hindsight { shows_miss }
import ./office { OfficeId, calendars_of }
import ./promise { Promise }
import ./review { review_all }
import ./rota { Rota }
import ./round { Miss }
import ./stopwatch { Stopwatch }
import ./ticket { Event, Ticket }

part proofs/handovers

// `handed` is `history` with one more handover.
pub proof fn a_handover_changes_nothing_before_it(
  history: Ticket,
  handed: Ticket,
  terms: Promise,
  calendars: Calendars,
  until: Int,
  position: Size,
  handover: Event,
  number: Int,
  miss: Miss,
) {
  require history.is_in_order(), handed.is_in_order(), history.opened_at <= until
  require is_with(handed, history, position, handover), handover.change is :handed_over(_)

  // Every count is the same, right up to the start of the handover's minute.
  claim stopwatch.as_begins(handed, terms, calendars, handover.at)
    == stopwatch.as_begins(history, terms, calendars, handover.at)
  claim if Rota(history, calendars) returns rota
      and account_of(rota, terms, until) returns before
      and Rota(handed, calendars) returns handed_rota
      and account_of(handed_rota, terms, until) returns after
      and until < handover.at {
    are_alike(before, after)
  }

  // However much later the ticket is judged, no earlier miss has come, gone or changed its office.
  claim if Rota(history, calendars) returns rota
      and account_of(rota, terms, until) returns before
      and Rota(handed, calendars) returns handed_rota
      and account_of(handed_rota, terms, until) returns after
      and miss.at < handover.at {
    shows_miss(after, number, miss) == shows_miss(before, number, miss)
  }

  prove hindsight.agree_before(history, handed, handover.at)

  hindsight.never_looks_ahead(history, handed, terms, calendars, min(until, handover.at))

  // The two also agree as the handover's own minute begins.
  hindsight.never_looks_ahead(history, handed, terms, calendars, handover.at)
  if miss.at < handover.at {
    hindsight.has_the_same_earlier_misses(history, handed, terms, calendars, until, number, miss)
  }
}

// A round that's still running is with the office that has the playhead's minute, so that's whose
// hours give its deadline.
pub proof fn a_running_round_goes_by_the_present_office(
  history: Ticket,
  terms: Promise,
  calendars: Calendars,
  until: Int,
) {
  require history.is_in_order(), history.opened_at <= until
  claim if Rota(history, calendars) returns rota and account_of(rota, terms, until) returns found {
    every tally in found.tallies {
      if tally.round.ending is none { tally.round.office == history.office_at(until) }
    }
  }

  the_stopwatch_keeps_up(history, terms, calendars, until)
}

// Setting an office's hours and renaming it both claim to change nothing else.
pub proof fn changing_an_office_leaves_other_tickets_alone(
  book: Casebook,
  changed: Casebook,
  id: OfficeId,
  row: Size,
  column: Size,
) {
  require changed.differs_only_in_office(book, id)
  require row < book.tickets.size, column < book.promises.size
  require book.tickets[row].is_in_order(), not book.tickets[row].names(id)
  claim if calendars_of(book.offices()) returns calendars
      and calendars_of(changed.offices()) returns new_calendars
      and review_all(book, calendars) returns before
      and review_all(changed, new_calendars) returns after {
    are_alike(before[row].accounts[column], after[row].accounts[column])
  }

  if calendars_of(book.offices()) returns calendars
      and calendars_of(changed.offices()) returns new_calendars
      and review_all(book, calendars) returns before
      and review_all(changed, new_calendars) returns after {
    (history, terms) = (book.tickets[row], book.promises[column])
    until = review.judged_at(history, book.present())
    other_hours_are_unseen(history, terms, calendars, new_calendars, id, until)
    watch = stopwatch.at(history, terms, calendars, until)
    show_alike(before[row].accounts[column], after[row].accounts[column], watch, terms)
  }
}
