// Replays every ticket in a casebook against every promise, and adds up the verdicts.
import ./account { Account, Verdict, account_of }
import ./calendar { Calendars }
import ./casebook { Casebook }
import ./minutes
import ./promise { Promise }
import ./rota { Rota }
import ./stopwatch
import ./ticket { Ticket }

// A year for the ticket's events, and another for the deadline that the last of them may bring.
pub const longest_replay = 2 * minutes.year

// `until` is where the replay ends: at the last event, or at the present if a clock is still going.
pub data Review { rota: Rota, until: Int, accounts: List<Account> }

pub fn Review.ticket(self) -> read Ticket { @rota.history }

pub fn review_all(book: Casebook, calendars: Calendars) -> List<Review> {
  claim result.size == book.tickets.size
  claim every i, it in book.tickets {
    if it.is_in_order() {
      result[i].judges(it, book.promises, calendars, book.present())
    }
  }

  present = book.present()
  book.tickets.map(it => review_of(it, book.promises, calendars, present))
}

pub fn review_of(
  ticket: Ticket,
  promises: [Promise],
  calendars: Calendars,
  present: Int,
) -> Review {
  claim if ticket.is_in_order() { result.judges(ticket, promises, calendars, present) }

  // The playhead ends at `until`, so the cards there agree with the list of tickets.
  claim if ticket.is_in_order() { result.judges(ticket, promises, calendars, result.until) }

  // Its ledgers are all for this ticket and these calendars.
  claim identical(result.rota.calendars, calendars)
  claim every it in result.accounts { identical(it.rota, result.rota) }

  limit = present.clamp(ticket.opened_at, ticket.opened_at + longest_replay)
  rota = Rota(ticket, calendars)
  accounts = promises.map(it => account_of(rota, it, limit))
  is_going = accounts.any(it => it.tallies.any(tally => tally.round.is_running()))
  proof if ticket.is_in_order() and not is_going and ticket.last_event_at() < limit {
    prove every it in promises {
      stopwatch.at(ticket, it, calendars, ticket.last_event_at())
        == stopwatch.at(ticket, it, calendars, limit)
    } by {
      stopwatch.stays_stopped(ticket, it, calendars, ticket.last_event_at(), limit)
    }
  }

  Review {
    rota,
    until: if is_going { limit } else { min(limit, ticket.last_event_at()) },
    accounts,
  }
}

// A ticket is judged at the present, or at the end of its second year if that's sooner.
pub spec fn judged_at(history: Ticket, present: Int) -> Int {
  max(history.opened_at, min(present, history.opened_at + 2 * minutes.year))
}

// There's an account of each promise, as it stands then.
pub spec fn Review.judges(
  self,
  history: Ticket,
  promises: [Promise],
  calendars: Calendars,
  present: Int,
) -> Bool {
  limit = judged_at(history, present)
  @ticket() == history and @accounts.size == promises.size and every i, it in promises {
    @accounts[i].promise_id == it.id
      and @accounts[i].shows(stopwatch.at(history, it, calendars, limit), it)
  }
}

// The end of the replay, or its last deadline if that's later.
pub fn Review.horizon(self) -> Int {
  deadlines = @accounts.flat_map(it => it.tallies.filter_map(tally => tally.deadline))
  max(@until, deadlines.max() else @until)
}

// The verdict that most needs attention. Verdict's cases are listed in that order.
pub fn Review.verdict(self) -> Verdict {
  // No other promise hides one that was missed.
  claim (result == :missed) == any it in @accounts { it.verdict() == :missed }

  Verdict.all.first_where(verdict => @accounts.any(it => it.verdict() == verdict)) else :not_started
}

// How many tickets have each verdict, for one promise. An `open` one is running or paused.
pub data Score { key promise_id: Int, name: Text, kept: Int, missed: Int, open: Int }

pub fn score_of(promise: Promise, reviews: [Review]) -> Score {
  claim result.missed == reviews.count(it => it.verdict_on(promise.id) == :missed)
  claim result.kept == reviews.count(it => it.verdict_on(promise.id) == :kept)
  claim result.open == reviews.count(it => it.verdict_on(promise.id) is some(:running | :paused))

  verdicts = reviews.filter_map(it => it.verdict_on(promise.id))
  Score {
    promise_id: promise.id,
    name: promise.name,
    kept: verdicts.count(it => it == :kept),
    missed: verdicts.count(it => it == :missed),
    open: verdicts.count(it => it is :running | :paused),
  }
}

// This is rounded down, so that 100% means that none was missed.
pub fn Score.percent_kept(self) -> Int? {
  claim if @kept >= 0 and @missed > 0 { result is some(percent) and percent < 100 }
  claim if @kept > 0 and @missed == 0 { result == 100 }

  if @kept + @missed == 0 { none } else { 100 * @kept / (@kept + @missed) }
}

fn Review.verdict_on(self, promise_id: Int) -> Verdict? {
  claim every i, it in @accounts {
    if it.promise_id == promise_id
        and every above in @accounts[..i] { above.promise_id != promise_id } {
      result == it.verdict()
    }
  }

  @accounts.first_where(it => it.promise_id == promise_id)?.verdict()
}

// Each verdict, by its ticket's reference and its promise's id.
pub type Verdicts = Map<(Text, Int), Verdict>

pub fn verdicts_of(reviews: [Review]) -> Verdicts {
  var verdicts: Verdicts = Map()
  for it in reviews {
    for clock in it.accounts {
      verdicts[(it.ticket().reference, clock.promise_id)] = clock.verdict()
    }
  }

  verdicts
}

pub data Move { reference: Text, name: Text, before: Verdict, after: Verdict }

// A ticket or a promise that's new has no verdict to have moved from.
pub fn moves_since(earlier: Verdicts, reviews: [Review]) -> List<Move> {
  var moves = List<Move>()
  for it in reviews {
    for clock in it.accounts {
      before = earlier.get((it.ticket().reference, clock.promise_id)) else continue
      after = clock.verdict()
      if before != after {
        moves.push(Move { reference: it.ticket().reference, name: clock.name, before, after })
      }
    }
  }

  moves
}
