// A promise, such as "First reply", has the conditions that drive its clock, and the clauses that
// choose its target.
import unicode
import ./minutes { length_text }
import ./ticket { Hold, Trigger, Urgency }

pub table Hours    | label: Str {
  office           | "office hours"
  around_the_clock | "around the clock"
}

pub type Allowance = Int where 1 <= it <= 1000 * minutes.hour

pub data Target { allowance: Allowance, hours: Hours }

// Such as "4h of office hours".
pub fn Hours.text_of(self, length: Int) -> Text {
  match self {
    :office => "{length_text(length)} of office hours"
    :around_the_clock => "{length_text(length)} around the clock"
  }
}

pub fn Target.text(self) -> Text { @hours.text_of(@allowance) }

// An empty list of plans or of urgencies stands for all of them.
pub data Clause {
  key id: Int,
  plans: List<Text> = [],
  urgencies: List<Urgency> = [],
  target: Target,
}

pub fn is_same_plan(a: Str, b: Str) -> Bool { a == b or unicode.name_key(a) == unicode.name_key(b) }

pub fn Clause.fits(self, plan: Str, urgency: Urgency) -> Bool {
  spec is_for_plan = @plans.size == 0 or any named in @plans { is_same_plan(named, plan) }
  claim result == (is_for_plan and (@urgencies.size == 0 or @urgencies.has(urgency)))

  (@urgencies.is_empty() or @urgencies.has(urgency))
    and (@plans.is_empty() or @plans.any(named => is_same_plan(named, plan)))
}

// Such as "Business or Enterprise · urgent".
pub fn Clause.scope_text(self) -> Text {
  plans = if @plans.is_empty() { "Any plan" } else { @plans.join(" or ") }
  if @urgencies.is_empty() { return plans }
  "{plans} · {@urgencies.map(urgency => urgency.name).join(" or ")}"
}

pub const usual_target = Target { allowance: 8 * minutes.hour, hours: :office }

pub data Promise {
  key id: Int,
  name: Text,
  starts_on: List<Trigger> = [],
  pauses_while: List<Hold> = [],
  stops_on: List<Trigger> = [],
  restarts_on: List<Trigger> = [],
  // Whether a stopped clock that's started again keeps its count, or begins a new round.
  carries_on: Bool = false,
  // Whether a change of urgency chooses the target afresh.
  follows_urgency: Bool = true,
  // A round that has less than this left as its last pause ends gets extra time.
  least_after_pause: Allowance? = none,
  clauses: List<Clause> = [],
}

pub fn Promise.pauses_among(self, holds: [Hold]) -> List<Hold> {
  claim every hold: Hold {
    result.has(hold) == (holds.has(hold) and @pauses_while.has(hold))
  }

  holds.filter(hold => @pauses_while.has(hold))
}

pub fn Promise.is_paused_by(self, holds: [Hold]) -> Bool {
  holds.any(hold => @pauses_while.has(hold))
}

pub fn Promise.add_clause(edit self) {
  id = (@clauses.map(clause => clause.id).max() else 0) + 1
  @clauses.push(Clause { id, target: usual_target })
}

// Returns the position of the first clause that fits.
pub fn Promise.clause_for(self, plan: Str, urgency: Urgency) -> Size? {
  @clauses.find_where(clause => clause.fits(plan, urgency))
}

pub fn Promise.target_for(self, plan: Str, urgency: Urgency) -> Target? {
  // The first clause that fits wins, and a ticket that any clause fits has a target.
  claim (result is none) == every clause in @clauses { not clause.fits(plan, urgency) }
  claim every i, clause in @clauses {
    if clause.fits(plan, urgency)
        and every above in @clauses[..i] { not above.fits(plan, urgency) } {
      result == clause.target
    }
  }

  @clauses[try @clause_for(plan, urgency)].target
}

// Whether the clauses above this one take every ticket that it would.
pub fn Promise.is_shadowed(self, clause: Clause) -> Bool {
  // No plan has an empty name, so that stands for all those that no clause names.
  plans: List<Text> = if clause.plans.is_empty() { [""] } else { clause.plans }
  position = @clauses.find(clause)
  not plans.any(plan => Urgency.all.any(urgency => @clause_for(plan, urgency) == position))
}

// Lists the ways in which the conditions are unlikely to be what was meant.
pub fn Promise.warnings(self) -> List<Text> {
  var found = List<Text>()
  if @starts_on.is_empty() { found.push("Nothing starts this clock.") }
  if @stops_on.is_empty() { found.push("Nothing stops this clock.") }
  if @restarts_on.any(trigger => @stops_on.has(trigger)) {
    found.push("The same event both stops and restarts this clock. A running clock will stop.")
  }

  if @clauses.is_empty() { found.push("There's no clause, so no ticket has a target.") }
  found
}
