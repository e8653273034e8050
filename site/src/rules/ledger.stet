// Sets a round's minutes out in lines that a person can check, each with its reason.
import fields
import ./calendar { Calendars, Door }
import ./office { OfficeId }
import ./promise { Target }
import ./rota { Rota, is_open, open_minutes, open_minutes_add_up }
import ./round { Round, Stretch, counted_length }
import ./ticket { Hold, Ticket }

pub table Kind | label: Str     | counts: Bool {
  counted      | "Counted"      | true
  late         | "Counted late" | true
  set_aside    | "Set aside"    | false
  paused       | "Paused"       | false
  closed       | "Closed"       | false
  holiday      | "Holiday"      | false
  stopped      | "Stopped"      | false
  no_target    | "No target"    | false
}

// `total` is the round's count at the end of the line.
pub data Line { key from: Int, until: Int, office: OfficeId, kind: Kind, reason: Text, total: Int }
pub Line is fields.Fields

pub fn Line.length(self) -> Int { @until - @from }

// The lines follow one another from `from` to `until`, so each minute is in just one.
pub spec fn fill(lines: [Line], from: Int, until: Int) -> Bool {
  until == (lines.last()?.until else from) and every i, line in lines {
    line.from < line.until and line.from == if i == 0 { from } else { lines[i - 1].until }
  }
}

// Each line's total is the one before it, plus its own minutes if they count.
pub spec fn add_up_to(lines: [Line], total: Int) -> Bool {
  total == (lines.last()?.total else 0) and every i, line in lines {
    line.total
      == (if i == 0 { 0 } else { lines[i - 1].total })
        + if line.kind is :counted | :late { line.until - line.from } else { 0 }
  }
}

// Each line names the office that had the ticket in every one of its minutes.
pub spec fn name_their_offices(lines: [Line], history: Ticket) -> Bool {
  every line in lines {
    every minute in line.from..line.until { history.office_at(minute) == line.office }
  }
}

pub spec fn count_only_open_minutes(lines: [Line], history: Ticket, calendars: Calendars) -> Bool {
  every line in lines {
    if line.kind is :counted | :late {
      every minute in line.from..line.until { is_open(history, calendars, minute) }
    }
  }
}

// A long round has lines for each of its days, so call this only for one that's being shown.
pub fn lines_of(round: Round, rota: Rota) -> List<Line> {
  claim fill(result, round.started_at, round.now)
  claim if round.follows(rota.history, rota.calendars) { add_up_to(result, round.counted()) }
  claim name_their_offices(result, rota.history)
  claim round.target?.hours != :office
    or count_only_open_minutes(result, rota.history, rota.calendars)

  var lines = List<Line>()
  for i, stretch in round.stretches {
    spec done = round.stretches[..i]

    invariant fill(lines, round.started_at, done.last()?.until else round.started_at)
    invariant are_true(lines, round, rota)
    invariant if round.follows(rota.history, rota.calendars) {
      add_up_to(
        lines,
        done.sum(it => counted_length(it, true))
          + if round.target?.hours == :office {
            0
          } else {
            done.sum(it => counted_length(it, false))
          },
      )
    }

    add_stretch(edit lines, stretch, round, rota)
  }

  lines
}

// The lines are right about the offices and their hours.
spec fn are_true(lines: [Line], round: Round, rota: Rota) -> Bool {
  name_their_offices(lines, rota.history)
    and (round.target?.hours != :office
      or count_only_open_minutes(lines, rota.history, rota.calendars))
}

// What the stretch's minutes before `until` add to the round's count.
spec fn counted_until(until: Int, stretch: Stretch, round: Round, rota: Rota) -> Int {
  budget = stretch.budget else return 0
  if stretch.is_stopped or stretch.pauses.size > 0 { return 0 }
  if budget.hours == :office or round.target?.hours == :office {
    open_minutes(rota.history, rota.calendars, stretch.from, until)
  } else {
    until - stretch.from
  }
}

fn add_stretch(edit lines: List<Line>, stretch: Stretch, round: Round, rota: Rota) {
  proved require stretch.from < stretch.until
  proved require fill(lines, round.started_at, stretch.from) and are_true(lines, round, rota)
  claim fill(lines, round.started_at, stretch.until) and are_true(lines, round, rota)

  spec before = (old lines).last()?.total else 0
  claim if add_up_to(old lines, before) {
    add_up_to(lines, before + counted_until(stretch.until, stretch, round, rota))
  }

  var at = stretch.from
  while at < stretch.until {
    invariant stretch.from <= at <= stretch.until
    invariant fill(lines, round.started_at, at) and are_true(lines, round, rota)
    invariant if add_up_to(old lines, before) {
      add_up_to(lines, before + counted_until(at, stretch, round, rota))
    }

    duty = rota.duty_at(at)
    next = min(duty.until, stretch.until)
    proof open_minutes_add_up(rota.history, rota.calendars, stretch.from, at, next)
    (kind, reason) = explain(stretch, duty.door, round.target)
    late_from = if kind == :counted and round.miss is some(miss) {
      miss.at.clamp(at, next)
    } else {
      next
    }

    is_handed_over = duty.begins_with_handover
    add_line(edit lines, duty.office, is_handed_over, at, late_from, kind, reason)
    add_line(
      edit lines,
      duty.office,
      is_handed_over and late_from == at,
      late_from,
      next,
      :late,
      reason,
    )
    at = next
  }
}

// A line that says the same as the one before it is joined to that, as a night is over midnight,
// unless there's a handover between them.
fn add_line(
  edit lines: List<Line>,
  office: OfficeId,
  is_handed_over: Bool,
  from: Int,
  until: Int,
  kind: Kind,
  reason: Str,
) {
  if from == until { return }
  total = (lines.last()?.total else 0) + if kind.counts { until - from } else { 0 }
  if not is_handed_over
      and edit lines.last() is some(last)
      and (last.office, last.kind) == (office, kind)
      and last.reason == reason {
    (last.until, last.total) = (until, total)
  } else {
    lines.push(Line { from, until, office, kind, reason, total })
  }
}

fn explain(stretch: Stretch, door: Door, last_target: Target?) -> (Kind, Text) {
  if stretch.is_stopped {
    return (:stopped, "The clock was stopped, and carried on later")
  }

  if not stretch.pauses.is_empty() { return (:paused, pause_reason(stretch.pauses)) }
  budget = stretch.budget else return (:no_target, "No clause fits the plan and urgency")
  if door != :open and budget.hours == :office {
    if door is :holiday(name) { return (:holiday, name) }
    return (:closed, "Outside office hours")
  }

  if door != :open and last_target?.hours == :office {
    return (:set_aside, "Closed hours, which the later office-hours target doesn't count")
  }

  (:counted, "Toward {budget.text()}")
}

pub fn pause_reason(pauses: [Hold]) -> Text {
  var reason = ""
  for i, hold in pauses {
    reason.add(if i == 0 { hold.label } else { " and {hold.phrase}" })
  }

  reason
}

pub data Share { key kind: Kind, length: Int }

// How long was spent in each way, leaving out those that didn't occur.
pub fn shares_of(lines: [Line]) -> List<Share> {
  Kind.all
    .map(kind => Share { kind, length: lines.filter(it => it.kind == kind).sum(it => it.length()) })
    .filter(share => share.length > 0)
}

spec fn counted_in(lines: [Line], office: OfficeId) -> Int {
  lines.sum(line => {
    if line.office == office and line.kind is :counted | :late { line.until - line.from } else { 0 }
  })
}

// Each office's share of the count, in the order in which they first had the ticket.
pub fn counts_by_office(lines: [Line]) -> Map<OfficeId, Int> {
  claim every office: OfficeId { (result.get(office) else 0) == counted_in(lines, office) }
  claim every line in lines { result.has(line.office) }

  // No minute is in two shares, or in none.
  claim every total: Int {
    if add_up_to(lines, total) { result.values().sum() == total }
  }

  var counts = Map<OfficeId, Int>()
  for i, line in lines {
    invariant every office: OfficeId {
      (counts.get(office) else 0) == counted_in(lines[..i], office)
    }

    invariant every done in lines[..i] { counts.has(done.office) }
    invariant every total: Int {
      if add_up_to(lines, total) { counts.values().sum() == (lines[..i].last()?.total else 0) }
    }

    counts.get_or_insert(line.office, 0) += if line.kind.counts { line.length() } else { 0 }
  }

  counts
}
