// The page replays a ticket afresh for each place of the playhead, each "As of" time and each edit.
// These claims compare two such replays, and say that the later one has the earlier one's misses.
import ./account { Account, account_of }
import ./calendar { Calendars }
import ./casebook { Casebook, Listed }
import ./promise { Promise }
import ./review { review_all }
import ./rota { Rota }
import ./round { Miss }
import ./stopwatch { Stopwatch }
import ./ticket { Event, Ticket }

part proofs/hindsight

// The round at this position is missed at the same time, of the same target and for the same
// cause, and the verdict says so.
pub spec fn shows_miss(found: Account, position: Int, miss: Miss) -> Bool {
  0 <= position < found.tallies.size
    and found.tallies[position].round.miss == miss
    and found.verdict() == :missed
}

pub spec fn keeps_misses(earlier: Account, later: Account) -> Bool {
  every i, tally in earlier.tallies {
    if tally.round.miss is some(miss) { shows_miss(later, i, miss) }
  }
}

// The two tickets open alike, and have the same events before `minute`.
pub spec fn agree_before(first: Ticket, second: Ticket, minute: Int) -> Bool {
  (first.opened_at, first.plan, first.urgency, first.office)
      == (second.opened_at, second.plan, second.urgency, second.office)
    and every earlier in first.opened_at..minute {
      first.events_at(earlier) == second.events_at(earlier)
    }
}

pub proof fn time_erases_no_miss(
  history: Ticket,
  terms: Promise,
  calendars: Calendars,
  until: Int,
  later: Int,
) {
  require history.is_in_order(), history.opened_at <= until <= later
  claim if Rota(history, calendars) returns rota
      and account_of(rota, terms, until) returns before
      and account_of(rota, terms, later) returns after {
    keeps_misses(before, after)
  }

  what_comes_next_erases_no_miss(history, history, terms, calendars, until, later, [])
}

// `longer` has all that the first replay took in, and then anything at all, even in the same
// minute.
pub proof fn what_comes_next_erases_no_miss(
  history: Ticket,
  longer: Ticket,
  terms: Promise,
  calendars: Calendars,
  until: Int,
  later: Int,
  added: [Event],
) {
  require history.is_in_order(), longer.is_in_order(), history.opened_at <= until <= later
  require agree_before(history, longer, until)
  require longer.events_at(until) == history.events_at(until) + added
  claim if Rota(history, calendars) returns rota
      and account_of(rota, terms, until) returns before
      and Rota(longer, calendars) returns longer_rota
      and account_of(longer_rota, terms, later) returns after {
    keeps_misses(before, after)
  }

  misses_stay(history, longer, terms, calendars, until, later, added)
}

// Events after a miss can be added, moved or removed, even those that the first replay took in.
pub proof fn no_edit_after_a_miss_erases_it(
  history: Ticket,
  edited: Ticket,
  terms: Promise,
  calendars: Calendars,
  until: Int,
  other_until: Int,
  position: Int,
  miss: Miss,
) {
  require history.is_in_order(), edited.is_in_order(), history.opened_at <= until
  require agree_before(history, edited, miss.at + 1), miss.at < other_until
  claim if Rota(history, calendars) returns rota
      and account_of(rota, terms, until) returns before
      and Rota(edited, calendars) returns edited_rota
      and account_of(edited_rota, terms, other_until) returns after
      and shows_miss(before, position, miss) {
    shows_miss(after, position, miss)
  }

  if has_miss(stopwatch.at(history, terms, calendars, until), position, miss) {
    a_miss_is_settled(history, edited, terms, calendars, until, other_until, position, miss)
  }
}

fn after_saving(take book: Casebook, reference: Str, event: Event, replacing: Listed?) -> Casebook {
  book.save_event(reference, event, replacing)
  book
}

// The same from end to end: from the event that's saved, which may move the present, to the verdict
// of any promise on any ticket.
pub proof fn saving_a_later_event_erases_no_miss(
  book: Casebook,
  calendars: Calendars,
  reference: Str,
  event: Event,
  replacing: Listed?,
  row: Size,
  column: Size,
  position: Int,
  miss: Miss,
) {
  require casebook.are_in_order(book.tickets), row < book.tickets.size, column < book.promises.size
  require miss.at < event.at, miss.at < (replacing?.event.at else event.at)
  claim if after_saving(book, reference, event, replacing) returns saved
      and review_all(book, calendars) returns before
      and review_all(saved, calendars) returns after
      and shows_miss(before[row].accounts[column], position, miss) {
    shows_miss(after[row].accounts[column], position, miss)
  }

  if after_saving(book, reference, event, replacing) returns saved
      and review_all(book, calendars) returns before
      and review_all(saved, calendars) returns after {
    (history, edited, terms) = (book.tickets[row], saved.tickets[row], book.promises[column])
    until = review.judged_at(history, book.present())
    later = review.judged_at(edited, saved.present())
    first = stopwatch.at(history, terms, calendars, until)
    second = stopwatch.at(edited, terms, calendars, later)
    shows_its_misses(before[row].accounts[column], first, terms, position, miss)
    shows_its_misses(after[row].accounts[column], second, terms, position, miss)
    if has_miss(first, position, miss) {
      a_miss_is_settled(history, edited, terms, calendars, until, later, position, miss)
    }
  }
}

// Every edit of the tickets keeps time, so none erases a miss on a ticket that it leaves alone.
pub proof fn editing_other_tickets_erases_no_miss(
  book: Casebook,
  edited: Casebook,
  calendars: Calendars,
  row: Size,
  new_row: Size,
  column: Size,
  position: Int,
  miss: Miss,
) {
  require edited.keeps_time_with(book), edited.promises == book.promises
  require row < book.tickets.size, new_row < edited.tickets.size, column < book.promises.size
  require book.tickets[row].is_in_order(), edited.tickets[new_row] == book.tickets[row]
  claim if review_all(book, calendars) returns before
      and review_all(edited, calendars) returns after
      and shows_miss(before[row].accounts[column], position, miss) {
    shows_miss(after[new_row].accounts[column], position, miss)
  }

  if review_all(book, calendars) returns before and review_all(edited, calendars) returns after {
    (history, terms) = (book.tickets[row], book.promises[column])
    until = review.judged_at(history, book.present())
    later = review.judged_at(history, edited.present())
    first = stopwatch.at(history, terms, calendars, until)
    second = stopwatch.at(history, terms, calendars, later)
    shows_its_misses(before[row].accounts[column], first, terms, position, miss)
    shows_its_misses(after[new_row].accounts[column], second, terms, position, miss)
    time_keeps(history, terms, calendars, until, later)
  }
}
