// When extra time is given, and what it can't do.
import ./account { account_of }
import ./calendar { Calendars }
import ./promise { Promise }
import ./reading { Reading }
import ./rota { Rota }
import ./stopwatch { Stopwatch }
import ./ticket { Event, Ticket, Trigger }

part proofs/extra_time

// So each round is judged by its clause's target alone, and no deadline allows for more.
pub proof fn a_blank_length_gives_no_extra_time(
  history: Ticket,
  terms: Promise,
  calendars: Calendars,
  until: Int,
) {
  require history.is_in_order(), terms.least_after_pause is none
  claim if Rota(history, calendars) returns rota and account_of(rota, terms, until) returns found {
    every tally in found.tallies {
      tally.round.extra == 0
        and tally.deadline == tally.round.deadline(calendar.of(calendars, tally.round.office))
    }
  }

  the_two_keep_step(history, terms, terms, calendars, until)
}

pub spec fn is_blanked(blank: Promise, terms: Promise) -> Bool {
  identical(blank, Promise { ..terms, least_after_pause: none })
}

pub proof fn extra_time_changes_no_count(
  history: Ticket,
  terms: Promise,
  blank: Promise,
  calendars: Calendars,
  until: Int,
) {
  require history.is_in_order(), is_blanked(blank, terms)
  claim if Rota(history, calendars) returns rota
      and account_of(rota, blank, until) returns without
      and account_of(rota, terms, until) returns found {
    found.tallies.size == without.tallies.size and every i, tally in found.tallies {
      tally.round.counted() == without.tallies[i].round.counted()
        // Nor does it break a promise that would have been kept.
        and (tally.round.miss is none or without.tallies[i].round.miss is not none)
    }
  }

  the_two_keep_step(history, terms, blank, calendars, until)
}

// A round that hasn't begun has none.
pub spec fn extra_of(watch: Stopwatch, position: Int) -> Int {
  watch.readings.get(position)?.extra else 0
}

// A replay is made of two kinds of step. Time passes, or it hears an event.
pub proof fn time_gives_no_extra_time(
  watch: Stopwatch,
  history: Ticket,
  terms: Promise,
  calendars: Calendars,
  from: Int,
  until: Int,
  position: Size,
) {
  claim extra_of(watch.after(history, terms, calendars, from, until), position)
    == extra_of(watch, position)
}

pub proof fn only_the_end_of_a_pause_gives_extra_time(
  before: Stopwatch,
  terms: Promise,
  plan: Str,
  event: Event,
  position: Size,
) {
  spec after = before.hear(terms, plan, event)
  spec given = extra_of(after, position) - extra_of(before, position)
  spec resumes = position == before.readings.size - 1
    and before.readings[position].ending is none
    and after.readings[position].ending is none
    and before.is_paused(terms)
    and not after.is_paused(terms)

  // The round is left with just the length, unless it had that much without being given any.
  claim if resumes
      and terms.least_after_pause is some(least)
      and after.readings[position].miss is none
      and after.readings[position].target is some(target) {
    left = target.allowance + extra_of(after, position) - after.readings[position].counted()
    (given > 0 and left == least) or (given == 0 and left >= least)
  } else {
    given == 0
  }
}
