// A slow model of a promise's clock, which looks at every minute by itself. It has its own idea of
// the holds, the clause, who has the ticket, their hours and the verdict, and must never call the
// page's.
import ./account { Verdict }
import ./calendar { Calendar, Calendars }
import ./helpers { march }
import ./ledger { Kind }
import ./promise { Promise, Target }
import ./round { Cause, Ending, Miss }
import ./ticket { Change, Hold, Ticket, Trigger, Urgency }

// `pauses` are in the order of Hold.all.
pub data Minute { kind: Kind, office: Int, pauses: List<Hold> = [] }

pub data SlowRound {
  started_by: Trigger,
  started_at: Int,
  target: Target?,
  // Where the ticket was as the latest minute or event came, while the round was running.
  office: Int,
  ending: Ending? = none,
  miss: Miss? = none,
  all: Int = 0,
  in_hours: Int = 0,
  is_paused: Bool = false,
  // When each minute of extra time was given.
  spare_minutes: List<Int> = [],
  // How each minute was treated as it passed, and whether the office was open.
  diary: List<(Minute, Bool)> = [],
}

pub fn SlowRound.counted(self) -> Int {
  if @target?.hours == :office { @in_hours } else { @all }
}

pub fn SlowRound.allowed(self) -> Int? { (try @target).allowance + @spare_minutes.size }

fn SlowRound.resume(edit self, at: Int, terms: Promise) {
  least = terms.least_after_pause else return
  while @miss is none and @allowed() is some(allowed) and allowed - @counted() < least {
    @spare_minutes.push(at)
  }
}

pub fn SlowRound.verdict(self) -> Verdict {
  if @miss is not none { return :missed }
  if @target is none { return :no_target }
  if @ending is some(ending) {
    return if ending is :stopped(_) { :kept } else { :restarted }
  }

  if @is_paused { :paused } else { :running }
}

pub fn SlowRound.minutes(self) -> List<Minute> {
  @diary.map(((minute, was_open)) => {
    is_set_aside = minute.kind is :counted | :late and not was_open and @target?.hours == :office
    if is_set_aside { Minute { ..minute, kind: :set_aside } } else { minute }
  })
}

fn SlowRound.judge(edit self, at: Int, cause: Cause) {
  if @miss is none
      and @target is some(target)
      and @counted() > target.allowance + @spare_minutes.size {
    @miss = Miss { at, target, cause, office: @office }
  }
}

fn SlowRound.spend(edit self, minute: Int, pauses: [Hold], calendars: Calendars) {
  shut = why_shut(calendars[@office], minute)
  var kind = Kind.paused
  if pauses.is_empty() {
    kind = match @target?.hours {
      none => :no_target
      some(:office) => shut else :counted
      some(:around_the_clock) => :counted
    }
  }

  if kind == :counted {
    @all += 1
    if shut is none { @in_hours += 1 }
    @judge(minute, :ran_out)
    if @miss is not none { kind = :late }
  }

  @diary.push((Minute { kind, office: @office, pauses }, shut is none))
}

// The first minute that would count past the target, if the ticket stayed where it was from `now`.
// A paused round resumes first. This looks no further than `limit`.
pub fn SlowRound.deadline(self, terms: Promise, calendars: Calendars, limit: Int) -> Int? {
  if @miss is some(miss) { return miss.at }
  target = try @target
  var count = @counted(), resumed = self
  if @verdict() == :paused { resumed.resume(@started_at + @diary.size, terms) }
  for minute in @started_at + @diary.size..limit {
    if target.hours != :office or why_shut(calendars[@office], minute) is none { count += 1 }
    if count > (try resumed.allowed()) { return minute }
  }

  none
}

fn why_shut(calendar: Calendar, minute: Int) -> Kind? {
  var wall = minute
  for era in reverse calendar.eras {
    if minute < era.until { wall = minute + era.offset }
  }

  if calendar.holidays.any(it => it.date.day_number() == wall / 1440) { return :holiday }
  since_monday = (wall - a_monday).floor_mod(7 * 1440)
  is_open = calendar.shifts.any(it => it.opens <= since_monday - 1440 * it.weekday < it.closes)
  if is_open { none } else { :closed }
}

const a_monday = march("02 00:00")
const rising: List<Urgency> = [:low, :normal, :high, :urgent]

data SlowTicket { urgency: Urgency, office: Int, holds: List<Hold> = [] }

fn SlowTicket.hear(edit self, change: Change) -> Trigger? {
  match change {
    :set_urgency(urgency) => {
      rise = (try rising.find(urgency)) - (try rising.find(@urgency))
      @urgency = urgency
      if rise > 0 { :urgency_raised } else if rise < 0 { :urgency_lowered } else { none }
    }
    :handed_over(office) => {
      if office == @office { return none }
      @office = office
      :handed_over
    }
    :did(action) => {
      match action {
        :asked_customer => @holds.push(:customer)
        :customer_wrote => @holds.retain(it => it != :customer)
        :sent_to_supplier => @holds.push(:supplier)
        :supplier_answered => @holds.retain(it => it != :supplier)
        :hold_began => if @holds.has(:agreed) { return none } else { @holds.push(:agreed) }
        :hold_ended => @holds.remove(try @holds.find(:agreed))
        :solved => @holds = [:solved]
        :reopened => if @holds.has(:solved) { @holds = [] } else { return none }
        :auto_replied | :assigned | :agent_replied => {}
      }

      :did(action)
    }
  }
}

// The tests' plans are in ASCII.
fn slow_target(terms: Promise, plan: Str, urgency: Urgency) -> Target? {
  for clause in terms.clauses {
    if clause.plans.size > 0 and clause.plans.all(it => not it.equals_no_case_ascii(plan)) {
      continue
    }

    if clause.urgencies.size > 0 and clause.urgencies.all(it => it != urgency) { continue }
    return clause.target
  }

  none
}

fn react(
  edit rounds: List<SlowRound>,
  terms: Promise,
  trigger: Trigger,
  at: Int,
  target: Target?,
  office: Int,
  owners: Map<Int, Int>,
) {
  fresh = SlowRound { started_by: trigger, started_at: at, target, office }
  if rounds.is_empty() {
    if terms.starts_on.has(trigger) { rounds.push(fresh) }
    return
  }

  edit last = rounds[rounds.size - 1]
  was_running = last.ending is none
  wakes = not was_running and terms.starts_on.has(trigger)
  restarts = terms.restarts_on.has(trigger) and (was_running or trigger == :did(:reopened))
  is_running = if was_running { not terms.stops_on.has(trigger) } else { wakes or restarts }
  if not is_running {
    if was_running { last.ending = :stopped(trigger) }
  } else if restarts or (wakes and not terms.carries_on) {
    if was_running { last.ending = :restarted(trigger) }
    rounds.push(fresh)
  } else {
    while last.started_at + last.diary.size < at {
      last.diary.push(
        (Minute { kind: :stopped, office: owners[last.started_at + last.diary.size] }, false)
      )
    }

    (last.ending, last.office) = (none, office)
    if terms.follows_urgency { last.target = target }
    last.judge(at, :target_changed)
  }
}

pub fn slow_replay(
  history: Ticket,
  terms: Promise,
  calendars: Calendars,
  until: Int,
) -> List<SlowRound> {
  var rounds = List<SlowRound>()
  var state = SlowTicket { urgency: history.urgency, office: history.office }
  var pauses = List<Hold>(), next = 0, owners = Map<Int, Int>()
  react(
    edit rounds,
    terms,
    :opened,
    history.opened_at,
    slow_target(terms, history.plan, state.urgency),
    state.office,
    owners,
  )
  for minute in history.opened_at..=until {
    while history.events.get(next) is some(event) and event.at == minute {
      next += 1
      trigger = state.hear(event.change) else continue
      waiting = if pauses.is_empty() { none } else { rounds.find_where(it => it.ending is none) }
      react(
        edit rounds,
        terms,
        trigger,
        minute,
        slow_target(terms, history.plan, state.urgency),
        state.office,
        owners,
      )
      pauses = Hold.all.filter(it => state.holds.has(it) and terms.pauses_while.has(it))
      if waiting is some(i) and rounds[i].ending is none and pauses.is_empty() {
        rounds[i].resume(minute, terms)
      }
    }

    owners[minute] = state.office
    if edit rounds.last() is some(last) and last.ending is none {
      last.is_paused = not pauses.is_empty()
      if minute < until { last.spend(minute, pauses, calendars) }
    }
  }

  rounds
}
