// Replays a ticket's history against one promise, which gives the rounds that its clock ran.
import ./calendar { Calendars }
import ./minutes { Instant }
import ./promise { Promise }
import ./rota { Rota, open_minutes }
import ./round { Round }
import ./stopwatch { Stopwatch }
import ./ticket { Event, Hold, Standing, Ticket, Trigger, in_minute }

pub type Replay {
  pub readonly now: Int,
  pub readonly standing: Standing,
  pub readonly rounds: List<Round> = [],
}
  // No two rounds share a minute, however the clock is stopped and restarted.
  claim every later in 0..@rounds.size {
    every earlier in 0..later { @rounds[earlier].now <= @rounds[later].started_at }
  }
  claim every round in @rounds { round.now <= @now }
  // Only the latest round can be running, and it's never left behind.
  claim every i, round in @rounds {
    if round.ending is none { i == @rounds.size - 1 and round.now == @now }
  }

// What stays the same all through a replay.
type Terms { promise: read Promise, plan: Str, rota: read Rota }

// Takes in the events up to and including the minute `until`.
pub fn replay(rota: Rota, promise: Promise, until: Int) -> Replay {
  spec history = rota.history
  spec calendars = rota.calendars
  claim result.follows(history, calendars)

  // The counts and the misses are those that come of going one minute at a time.
  claim if history.is_in_order() {
    result.watch() == stopwatch.at(history, promise, calendars, until)
  }

  // Nobody is charged with more office hours than the ticket spent in an open office.
  claim every round in result.rounds {
    if round.target?.hours == :office {
      round.counted() <= open_minutes(history, calendars, round.started_at, round.now)
    }
  }

  ticket = rota.history
  terms = Terms { promise, plan: ticket.plan, rota }
  var clock = Replay { now: ticket.opened_at, standing: ticket.opening() }
  clock.react(terms, :opened, ticket.opened_at)
  clock.play(terms, until)
  clock
}

pub spec fn Replay.follows(self, history: Ticket, calendars: Calendars) -> Bool {
  every round in @rounds { round.follows(history, calendars) }
}

spec fn Replay.keeps_to(self, rota: Rota) -> Bool { @follows(rota.history, rota.calendars) }

pub spec fn Replay.watch(self) -> Stopwatch {
  Stopwatch {
    urgency: @standing.urgency,
    office: @standing.office,
    holds: @standing.holds,
    readings: @rounds.map(round => round.reading()),
  }
}

spec fn Replay.keeps_misses_of(self, earlier: Replay) -> Bool {
  @rounds.size >= earlier.rounds.size and every i in 0..earlier.rounds.size {
    earlier.rounds[i].miss is none or @rounds[i].miss == earlier.rounds[i].miss
  }
}

fn Replay.play(edit self, terms: Terms, until: Int) {
  spec history = terms.rota.history
  spec calendars = terms.rota.calendars

  // Whatever happens later, each miss keeps its time and its target.
  claim @keeps_misses_of(old self)
  claim if (old self).keeps_to(terms.rota) { @keeps_to(terms.rota) }

  claim if history.is_in_order() and (old self).has_heard(terms, 0) {
    @watch() == stopwatch.at(history, terms.promise, calendars, until)
  }

  spec is_sound = history.is_in_order() and @has_heard(terms, 0)
  spec var heard = 0
  for i, event in terms.rota.history.events {
    // No miss is lost along the way.
    invariant heard == i and @keeps_misses_of(old self)

    // Nor does a round go wrong about the offices.
    invariant if (old self).keeps_to(terms.rota) { @keeps_to(terms.rota) }

    // The replay is where the stopwatch is after as many events.
    invariant if is_sound { @has_heard(terms, i) }

    if event.at > until { break }
    proof if is_sound {
      stopwatch.reaches_next_event(@watch(), history, terms.promise, calendars, @now, i)
    }

    @run(terms, event.at)
    @hear(terms, event)
    spec heard += 1
  }

  proof if is_sound and @now <= until {
    stopwatch.reaches_end(@watch(), history, terms.promise, calendars, @now, heard, until)
  }

  @run(terms, until)
}

spec fn Replay.has_heard(self, terms: Terms, count: Int) -> Bool {
  terms.plan == terms.rota.history.plan
    and @watch().has_heard(terms.rota.history, terms.promise, terms.rota.calendars, @now, count)
}

fn Replay.hear(edit self, terms: Terms, event: Event) {
  require event.at == @now
  claim @keeps_misses_of(old self)
  claim if (old self).keeps_to(terms.rota) { @keeps_to(terms.rota) }
  claim @watch() == (old self).watch().hear(terms.promise, terms.plan, event)

  was_paused = terms.promise.is_paused_by(@standing.holds)
  trigger = @standing.apply(event.change) else return
  ends_pause = was_paused and not terms.promise.is_paused_by(@standing.holds)
  @react(terms, trigger, event.at, ends_pause: ends_pause)
}

fn Replay.run(edit self, terms: Terms, until: Int) {
  require until >= @now
  claim @keeps_misses_of(old self)
  claim if (old self).keeps_to(terms.rota) { @keeps_to(terms.rota) }
  claim @watch() == (old self).watch()
    .after(terms.rota.history, terms.promise, terms.rota.calendars, old @now, until)

  pauses = terms.promise.pauses_among(@standing.holds)
  if edit @rounds.last() is some(round) and round.is_running() {
    round.run(terms.rota, until, pauses)
  }

  @now = until
}

// An event does at most one thing to a clock. A stop comes before a restart, and that before a
// start. A round that a handover ends stays with the office that gave the ticket up. Only a
// round that runs on through the event can get extra time.
fn Replay.react(edit self, terms: Terms, trigger: Trigger, at: Instant, ends_pause: Bool = false) {
  require at == @now
  claim @watch() == (old self).watch().react(terms.promise, terms.plan, trigger, at, ends_pause)

  promise = terms.promise
  target = promise.target_for(terms.plan, @standing.urgency)
  (starts, restarts) = (promise.starts_on.has(trigger), promise.restarts_on.has(trigger))
  if @rounds.is_empty() {
    if starts { @rounds.push(Round(trigger, at, target, @standing.office)) }
    return
  }

  edit round = @rounds[@rounds.size - 1]
  if round.is_running() {
    if promise.stops_on.has(trigger) {
      round.end(:stopped(trigger))
    } else if restarts {
      round.end(:restarted(trigger))
      @rounds.push(Round(trigger, at, target, @standing.office))
    } else {
      round.move_to(@standing.office)
      if promise.follows_urgency { round.retarget(target) }
      if ends_pause and promise.least_after_pause is some(least) { round.top_up(least) }
    }
  } else if (restarts and trigger == :did(:reopened)) or (starts and not promise.carries_on) {
    @rounds.push(Round(trigger, at, target, @standing.office))
  } else if starts {
    round.carry_on(terms.rota, at)
    round.move_to(@standing.office)
    if promise.follows_urgency { round.retarget(target) }
  }
}
