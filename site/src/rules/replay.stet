// Replays a ticket's history against one promise, which gives the rounds that its clock ran.
import ./calendar { Calendar }
import ./minutes { Instant }
import ./promise { Promise }
import ./round { Round }
import ./ticket { Event, Standing, Ticket, Trigger }

pub type Replay {
  pub readonly now: Int,
  pub readonly standing: Standing,
  pub readonly rounds: List<Round> = [],
}
  // No two rounds share a minute, however the clock is stopped and restarted.
  claim every later in 0..@rounds.size {
    every earlier in 0..later { @rounds[earlier].now <= @rounds[later].started_at }
  }
  claim every round in @rounds { round.now <= @now }

// What stays the same all through a replay.
type Terms { promise: read Promise, plan: Str, office: read Calendar }

// Takes in the events up to and including the minute `until`.
pub fn replay(ticket: Ticket, promise: Promise, office: Calendar, until: Int) -> Replay {
  claim result.follows(office)

  // Nobody is charged with more office hours than the office was open for.
  claim every round in result.rounds {
    if round.target?.hours == :office {
      round.counted() <= office.open_minutes(round.started_at, round.now)
    }
  }

  terms = Terms { promise, plan: ticket.plan, office }
  var clock = Replay { now: ticket.opened_at, standing: Standing { urgency: ticket.urgency } }
  clock.react(terms, :opened, ticket.opened_at)
  clock.play(terms, ticket.events, until)
  clock
}

pub spec fn Replay.follows(self, office: Calendar) -> Bool {
  every round in @rounds { round.follows(office) }
}

spec fn Replay.keeps_misses_of(self, earlier: Replay) -> Bool {
  @rounds.size >= earlier.rounds.size and every i in 0..earlier.rounds.size {
    earlier.rounds[i].miss is none or @rounds[i].miss == earlier.rounds[i].miss
  }
}

fn Replay.play(edit self, terms: Terms, events: [Event], until: Int) {
  // Whatever happens later, each miss keeps its time and its target.
  claim @keeps_misses_of(old self)
  claim if (old self).follows(terms.office) { @follows(terms.office) }

  for event in events {
    if event.at > until { break }
    @run(terms, event.at)
    if @standing.apply(event.change) is some(trigger) { @react(terms, trigger, event.at) }
  }

  @run(terms, until)
}

fn Replay.run(edit self, terms: Terms, until: Int) {
  require until >= @now

  pauses = terms.promise.pauses_among(@standing.holds)
  if edit @rounds.last() is some(round) and round.is_running() {
    round.run(terms.office, until, pauses)
  }

  @now = until
}

// An event does at most one thing to a clock. A stop comes before a restart, and that before a
// start.
fn Replay.react(edit self, terms: Terms, trigger: Trigger, at: Instant) {
  require at == @now

  promise = terms.promise
  target = promise.target_for(terms.plan, @standing.urgency)
  (starts, restarts) = (promise.starts_on.has(trigger), promise.restarts_on.has(trigger))
  if @rounds.is_empty() {
    if starts { @rounds.push(Round(trigger, at, target)) }
    return
  }

  edit round = @rounds[@rounds.size - 1]
  if round.is_running() {
    if promise.stops_on.has(trigger) {
      round.end(:stopped(trigger))
    } else if restarts {
      round.end(:restarted(trigger))
      @rounds.push(Round(trigger, at, target))
    } else if promise.follows_urgency {
      round.retarget(target)
    }
  } else if (restarts and trigger == :did(:reopened)) or (starts and not promise.carries_on) {
    @rounds.push(Round(trigger, at, target))
  } else if starts {
    round.carry_on(terms.office, at)
    if promise.follows_urgency { round.retarget(target) }
  }
}
