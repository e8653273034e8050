// The account of one promise on one ticket: its rounds, their verdicts and their ledgers.
import ./calendar { Calendars }
import ./ledger { Line }
import ./promise { Promise }
import ./replay { replay }
import ./rota { Rota }
import ./round { Round }
import ./stopwatch { Stopwatch }
import ./ticket { Hold }

pub table Verdict | label: Str {
  missed          | "Missed"
  running         | "Running"
  paused          | "Paused"
  kept            | "Kept"
  restarted       | "Restarted"
  no_target       | "No target"
  not_started     | "Not started"
}

// One round, as it's shown. `pauses` are those that hold it now.
pub data Tally { key number: Int, round: Round, pauses: List<Hold>, deadline: Int? }

// It takes in nothing after the minute `until`. It keeps the rota that was replayed, so its ledgers
// can't be worked out from another ticket or other calendars.
pub type Account {
  pub readonly key promise_id: Int,
  pub readonly name: Text,
  pub readonly until: Int,
  pub readonly tallies: List<Tally>,
  pub readonly rota: Rota,
}
  claim every i, tally in @tallies {
    tally.number == i + 1 and tally.round.follows(@rota.history, @rota.calendars)
  }

// A round with its own lines, which have each of its minutes once and add up to its count.
pub type Ledger { pub readonly tally: Tally, pub readonly lines: List<Line> }
  claim ledger.fill(@lines, @tally.round.started_at, @tally.round.now)
  claim ledger.add_up_to(@lines, @tally.round.counted())

pub fn account_of(rota: Rota, promise: Promise, until: Int) -> Account {
  // Every round gets a tally, however it stands, so no miss can be lost on the way.
  spec replayed = replay(rota, promise, until)
  claim result.promise_id == promise.id and result.tallies.size == replayed.rounds.size
  claim every i, tally in result.tallies {
    tally.number == i + 1 and tally.round == replayed.rounds[i]
  }

  claim if rota.history.is_in_order() {
    result.shows(stopwatch.at(rota.history, promise, rota.calendars, until), promise)
  }

  // So its ledgers are for this ticket and these calendars.
  claim identical(result.rota, rota)

  // The deadline that's shown is the round's own, and the pauses that are named are those in force.
  claim every tally in result.tallies {
    tally.has_its_deadline(promise, rota.calendars)
      and (tally.round.ending is not none
        or tally.pauses == promise.pauses_among(replayed.standing.holds))
  }

  clock = replay(rota, promise, until)
  var tallies = List<Tally>()
  for i, round in clock.rounds {
    invariant tallies.size == i
    invariant every tally in tallies { tally.round.follows(rota.history, rota.calendars) }
    invariant every tally in tallies {
      tally.has_its_deadline(promise, rota.calendars)
        and (tally.round.ending is not none
          or tally.pauses == promise.pauses_among(clock.standing.holds))
    }

    invariant every done, tally in tallies {
      tally.number == done + 1
        and tally.round == clock.rounds[done]
        and (tally.pauses.size > 0)
          == (tally.round.ending is none and clock.watch().is_paused(promise))
    }

    pauses = if round.is_running() { promise.pauses_among(clock.standing.holds) } else { [] }
    least = if pauses.is_empty() { none } else { promise.least_after_pause }
    tallies.push(Tally {
      number: i + 1,
      round,
      pauses,
      deadline: round.deadline(calendar.of(rota.calendars, round.office), least: least),
    })
  }

  Account { promise_id: promise.id, name: promise.name, until, tallies, rota }
}

// The account has the stopwatch's rounds, and is paused just when that is.
pub spec fn Account.shows(self, watch: Stopwatch, terms: Promise) -> Bool {
  @tallies.size == watch.readings.size and every i, tally in @tallies {
    tally.round.reading() == watch.readings[i]
      and (tally.pauses.size > 0) == (tally.round.ending is none and watch.is_paused(terms))
  }
}

// Only a paused round's deadline allows for extra time that's still to come.
spec fn Tally.has_its_deadline(self, terms: Promise, calendars: Calendars) -> Bool {
  least = if @pauses.size > 0 { terms.least_after_pause } else { none }
  @deadline == @round.deadline(calendar.of(calendars, @round.office), least: least)
}

// The ledger of the round with this number. It isn't kept, since it grows with each day.
pub fn Account.ledger(self, number: Int) -> Ledger {
  require 1 <= number <= @tallies.size
  claim result.tally == @tallies[number - 1]

  // Each minute is under the right office, and no closed one counts toward an office-hours target.
  claim ledger.name_their_offices(result.lines, @rota.history)
  claim result.tally.round.target?.hours != :office
    or ledger.count_only_open_minutes(result.lines, @rota.history, @rota.calendars)

  tally = @tallies[number - 1]
  Ledger { tally, lines: ledger.lines_of(tally.round, @rota) }
}

pub fn Account.ledgers(self) -> List<Ledger> { @tallies.map(tally => @ledger(tally.number)) }

// The lines of all the rounds, one after another, from which a strip is drawn.
pub fn Account.lines(self) -> List<Line> { @tallies.flat_map(tally => @ledger(tally.number).lines) }

pub fn Tally.verdict(self) -> Verdict {
  spec is_in_time = @round.miss is none and @round.target is not none
  claim (result == :missed) == (@round.miss is not none)
  claim (result == :kept) == (is_in_time and @round.ending is some(:stopped(_)))
  claim (result == :restarted) == (is_in_time and @round.ending is some(:restarted(_)))
  claim (result == :paused) == (is_in_time and @round.ending is none and @pauses.size > 0)
  claim (result == :running) == (is_in_time and @round.ending is none and @pauses.size == 0)

  // A customer who has waited past the target and its extra time is never told anything but that it
  // was missed.
  claim if @round.target is some(target) and @round.counted() > target.allowance + @round.extra {
    result == :missed
  }

  if @round.miss is not none { return :missed }
  if @round.target is none { return :no_target }
  match @round.ending {
    some(:stopped(_)) => :kept
    some(:restarted(_)) => :restarted
    none => if @pauses.is_empty() { :running } else { :paused }
  }
}

// The round that decides the verdict, which is the first to be missed, or else the latest.
pub fn Account.deciding(self) -> read Tally? {
  // A second miss doesn't move the time at which the promise is said to have been broken.
  claim every i, tally in @tallies {
    if tally.round.miss is not none
        and every earlier in @tallies[..i] { earlier.round.miss is none } {
      result?.round.miss == tally.round.miss
    }
  }

  @tallies.first_where(tally => tally.round.miss is not none) else @tallies.last()
}

pub fn Account.round_or_deciding(self, number: Int?) -> read Tally? {
  @tallies.first_where(tally => tally.number == number) else @deciding()
}

pub fn Account.verdict(self) -> Verdict {
  // A later round that's kept doesn't make up for one that was missed.
  claim (result == :missed) == any tally in @tallies { tally.round.miss is not none }
  claim if result != :missed { result == (@tallies.last()?.verdict() else :not_started) }

  @deciding()?.verdict() else :not_started
}

// A paused clock's deadline isn't fixed until it resumes.
pub fn Tally.fixed_deadline(self) -> Int? {
  if @verdict() == :paused { none } else { @deadline }
}
