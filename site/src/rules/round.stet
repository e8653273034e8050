// One round of a clock, from zero until it's stopped or restarted. This is the only code that
// counts a minute, gives extra time or records a miss. Its claims say that a minute counts at most
// once, and that no closed one counts toward an office-hours target. That a miss outlasts a later
// edit is proved in hindsight.stet.
import ./calendar { Calendar, Calendars, open_minutes_grow }
import ./minutes { Instant }
import ./office { OfficeId }
import ./promise { Allowance, Hours, Target }
import ./reading { Reading }
import ./rota { Rota, open_minutes, open_minutes_add_up }
import ./ticket { Hold, Ticket, Trigger }

// What a round is allowed: a target, with the extra time so far on top. Together they may be longer
// than any target can be.
pub data Budget { length: Int, hours: Hours }

pub fn Budget.text(self) -> Text { @hours.text_of(@length) }

// The minutes from one event to the next, however many days that is. The minute `until` isn't one
// of them. In `open` of them, the office that had the ticket was open.
pub data Stretch {
  from: Int,
  until: Int,
  open: Int,
  pauses: List<Hold>,
  is_stopped: Bool,
  budget: Budget?,
}

pub type Cause = ran_out | target_changed

// `office` had the ticket as the promise broke. `target` leaves out the round's extra time, which
// never changes after a miss.
pub data Miss { at: Int, target: Target, cause: Cause, office: OfficeId }

pub type Ending = stopped(Trigger) | restarted(Trigger)

// Time that was added to a round's target as a pause ended.
pub data Extra { at: Int, length: Int }

pub type Round {
  pub readonly started_by: Trigger,
  pub readonly started_at: Instant,
  pub readonly now: Int,
  // This is the clause's target. The round is judged against its `budget`, which adds `extra`.
  pub readonly target: Target?,
  pub readonly extra: Int = 0,
  pub readonly extras: List<Extra> = [],
  // The office that has the ticket, or that had it as the round ended.
  pub readonly office: OfficeId,
  pub readonly stretches: List<Stretch> = [],
  pub readonly miss: Miss? = none,
  pub readonly ending: Ending? = none,
  // The count is kept in two parts, so that the closed hours that an around-the-clock target
  // counted can be set aside if an office-hours target takes its place.
  while_open: Int = 0,
  while_closed: Int = 0,
}
  // The stretches don't overlap, and together they fill the round. So each minute is in just one.
  claim every stretch in @stretches { @started_at <= stretch.from < stretch.until <= @now }
  claim every later in 0..@stretches.size {
    every earlier in 0..later { @stretches[earlier].until <= @stretches[later].from }
  }
  claim @stretches.sum(stretch => stretch.until - stretch.from) == @now - @started_at
  claim every i, stretch in @stretches {
    stretch.from == if i == 0 { @started_at } else { @stretches[i - 1].until }
  }
  claim @now == (@stretches.last()?.until else @started_at)
  // The count is those minutes of the stretches that should count, each taken once.
  claim @while_open == @stretches.sum(stretch => counted_length(stretch, true))
  claim @while_closed == @stretches.sum(stretch => counted_length(stretch, false))
  claim @while_open >= 0 and @while_closed >= 0
  claim @while_open + @while_closed <= @now - @started_at
  // All the extra time is on record.
  claim @extra >= 0 and @extra == @extras.sum(given => given.length)
  // A count that's over its target and its extra time never goes unreported.
  claim if @target is some(target) and @miss is none {
    @while_open + (if target.hours == :office { 0 } else { @while_closed })
      <= target.allowance + @extra
  }

// How many of the stretch's open minutes count, or how many of its closed ones.
pub spec fn counted_length(stretch: Stretch, is_open: Bool) -> Int {
  budget = stretch.budget else return 0
  if stretch.is_stopped or stretch.pauses.size > 0 { return 0 }
  if is_open { return stretch.open }
  if budget.hours == :office { 0 } else { stretch.until - stretch.from - stretch.open }
}

// The round is right about how long the ticket was in an open office, in each of its stretches.
pub spec fn Round.follows(self, history: Ticket, calendars: Calendars) -> Bool {
  @while_open <= open_minutes(history, calendars, @started_at, @now)
    and every stretch in @stretches {
      stretch.open == open_minutes(history, calendars, stretch.from, stretch.until)
    }
}

pub spec fn Round.reading(self) -> Reading {
  Reading {
    started_at: @started_at,
    target: @target,
    extra: @extra,
    office: @office,
    ending: @ending,
    miss: @miss,
    while_open: @while_open,
    while_closed: @while_closed,
  }
}

pub fn Round.new(started_by: Trigger, at: Instant, target: Target?, office: OfficeId) -> Round {
  Round { started_by, started_at: at, now: at, target, office }
}

pub fn Round.is_running(self) -> Bool { @ending is none }

// The minutes that count toward the present target.
pub fn Round.counted(self) -> Int {
  spec in_hours = @stretches.sum(stretch => counted_length(stretch, true))
  spec out_of_hours = @stretches.sum(stretch => counted_length(stretch, false))
  claim result == if @target?.hours == :office { in_hours } else { in_hours + out_of_hours }
  claim 0 <= result <= @now - @started_at

  @counted_toward(@target)
}

fn Round.counted_toward(self, target: Target?) -> Int {
  if target?.hours == :office { @while_open } else { @while_open + @while_closed }
}

// What the round is allowed under this target.
fn Round.budget_under(self, target: Target) -> Budget {
  Budget { length: target.allowance + @extra, hours: target.hours }
}

// What it has left of that, which is negative once it's overrun.
fn Round.left_under(self, target: Target) -> Int {
  @budget_under(target).length - @counted_toward(target)
}

// These two are none while no clause fits.
pub fn Round.budget(self) -> Budget? { @budget_under(try @target) }
pub fn Round.left(self) -> Int? { @left_under(try @target) }

// What the round was allowed as it was missed. Its target may have changed since.
pub fn Round.missed_budget(self) -> Budget? { @budget_under((try @miss).target) }

// Lets time pass, with these pauses in force.
pub fn Round.run(edit self, rota: Rota, until: Int, pauses: [Hold]) {
  spec history = rota.history
  spec calendars = rota.calendars
  claim @now == max(old @now, until)
  claim @started_at == old @started_at and @target == old @target and @ending == old @ending
  claim @extra == old @extra and @extras == old @extras
  claim if (old self).follows(history, calendars) { @follows(history, calendars) }
  claim if old @miss is not none { @miss == old @miss }

  // However many pauses overlap, they neither add to the count nor take from it.
  claim if pauses.size > 0 { @counted() == (old self).counted() and @miss == old @miss }

  // With no pause, a running clock leaves out no minute that its target allows.
  claim if pauses.size == 0 and @ending is none and @target is some(target) {
    @counted() - (old self).counted()
      == if target.hours == :office {
        open_minutes(history, calendars, old @now, @now)
      } else {
        @now - old @now
      }
  }

  // It makes no difference where the time is cut into steps.
  spec start = (old self).reading()
  claim @reading() == start.after(history, calendars, old @now, @now, pauses.size > 0)

  // Nobody is blamed early: a new miss is at the very moment when the allowance was used up.
  claim if old @miss is none and @miss is some(miss) {
    @target == miss.target
      and old @now <= miss.at < until
      and miss.target.allowance + @extra - (old self).counted()
        == reading.allowed_minutes(miss.target, history, calendars, old @now, miss.at)
  }

  if until <= @now { return }
  (from, is_stopped, budget) = (@now, not @is_running(), @budget())
  open = rota.count_open(from, until)
  if @target is some(target) and pauses.is_empty() and not is_stopped {
    closed = if target.hours == :office { 0 } else { until - from - open }
    left = @left_under(target)
    if @miss is none and open + closed > left {
      at = if target.hours == :office {
        rota.open_minute_after(left, from, until)
      } else {
        from + left
      }

      @miss = Miss { at, target, cause: :ran_out, office: rota.duty_at(at).office }
    }

    @while_open += open
    @while_closed += closed
  }

  // Crossing all this time at one step comes to the same as its minutes, one at a time.
  proof open_minutes_add_up(history, calendars, @started_at, from, until)
  proof reading.a_leap_is_its_ticks(
    start,
    history,
    calendars,
    from,
    until,
    pauses.size > 0,
    if old @miss is none { @miss?.at else until } else { until },
  )
  @stretches.push(Stretch { from, until, open, pauses, is_stopped, budget })
  @now = until
}

// A target that has already been overrun is missed now, and not at some time before it applied.
pub fn Round.retarget(edit self, target: Target?) {
  claim @reading()
    == Reading { ..(old self).reading(), target }.judged(@now, :target_changed, @office)
  claim if old @miss is not none { @miss == old @miss }
  claim if old @miss is none and @miss is some(miss) {
    miss.at == @now and target == miss.target and @counted() > miss.target.allowance + @extra
  }

  if @miss is none and target is some(next) and @left_under(next) < 0 {
    @miss = Miss { at: @now, target: next, cause: :target_changed, office: @office }
  }

  @target = target
}

// Gives just enough extra time to leave `least`. A missed round gets none, since no later pause may
// undo a miss.
pub fn Round.top_up(edit self, least: Allowance) {
  claim @reading() == (old self).reading().topped_up(least)
  claim @extras
    == if @extra == old @extra {
      old @extras
    } else {
      old @extras + [Extra { at: @now, length: @extra - old @extra }]
    }

  left = @left() else return
  length = least - left
  if @miss is none and length > 0 {
    @extra += length
    @extras.push(Extra { at: @now, length })
  }
}

pub fn Round.move_to(edit self, office: OfficeId) { @office = office }

pub fn Round.end(edit self, ending: Ending) { @ending = ending }

// Starts a stopped round again. The time in between becomes a stretch that doesn't count.
pub fn Round.carry_on(edit self, rota: Rota, at: Int) {
  proved require @ending is not none
  claim @reading() == Reading { ..(old self).reading(), ending: none }

  @run(rota, at, [])
  @ending = none
}

// The last moment at which a stop is on time, supposing that the clock runs on in this office with
// no pause. It's none if there's no target, or the office won't be open for long enough within a
// year. `least` is what a paused round would be left with on resuming, if it has less.
//
// This goes shift by shift, since most deadlines are only a few shifts away. `run` halves because
// its stretch may be years long, but here that would mean halving a whole year for every round.
pub fn Round.deadline(self, calendar: Calendar, least: Allowance? = none) -> Int? {
  claim if @miss is some(miss) {
    result == miss.at
  } else if @target is some(target) {
    allowed = max(target.allowance + @extra - @counted(), least else 0)
    match result {
      some(due) if target.hours == :office =>
        @now <= due and calendar.is_open(due) and calendar.open_minutes(@now, due) == allowed
      some(due) => due == @now + allowed
      none =>
        target.hours == :office and calendar.open_minutes(@now, @now + minutes.year) <= allowed
    }
  } else {
    result is none
  }

  if @miss is some(miss) { return miss.at }
  target = try @target
  to_count = max(@left_under(target), least else 0)
  var at = @now, left = to_count
  if target.hours == :around_the_clock { return at + left }
  while at < @now + minutes.year {
    invariant @now <= at and 0 <= left
    invariant calendar.open_minutes(@now, at) + left == to_count

    spell = calendar.spell_at(at)
    prove every end in at..=spell.until {
      calendar.open_minutes(@now, end)
        == calendar.open_minutes(@now, at) + if spell.door is :open { end - at } else { 0 }
    } by {
      // The door stays as it is all through a spell.
      open_minutes_grow(calendar, @now, at, end, spell.door is :open)
    }

    if spell.door is :open {
      if at + left < spell.until { return at + left }
      left -= spell.until - at
    }

    at = spell.until
  }

  none
}
