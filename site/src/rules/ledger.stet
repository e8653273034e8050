// Sets a round's minutes out in lines that a person can check, each with its reason.
import fields
import ./promise { Target }
import ./round { Round, Stretch }
import ./ticket { Hold }

pub table Kind | label: Str     | counts: Bool {
  counted      | "Counted"      | true
  late         | "Counted late" | true
  set_aside    | "Set aside"    | false
  paused       | "Paused"       | false
  closed       | "Closed"       | false
  holiday      | "Holiday"      | false
  stopped      | "Stopped"      | false
  no_target    | "No target"    | false
}

// `total` is the round's count at the end of the line.
pub data Line { key from: Int, until: Int, kind: Kind, reason: Text, total: Int }
pub Line is fields.Fields

pub fn Line.length(self) -> Int { @until - @from }

pub fn lines_of(round: Round) -> List<Line> {
  var lines = List<Line>()
  for stretch in round.stretches {
    (kind, reason) = explain(stretch, round.target)
    late_from = if kind == :counted and round.miss is some(miss) {
      miss.at.clamp(stretch.from, stretch.until)
    } else {
      stretch.until
    }

    add_line(edit lines, stretch.from, late_from, kind, reason)
    add_line(edit lines, late_from, stretch.until, :late, reason)
  }

  lines
}

// A line that says the same as the one before it is joined to that, as a night is over midnight.
fn add_line(edit lines: List<Line>, from: Int, until: Int, kind: Kind, reason: Str) {
  if from == until { return }
  total = (lines.last()?.total else 0) + if kind.counts { until - from } else { 0 }
  if edit lines.last() is some(last) and last.kind == kind and last.reason == reason {
    (last.until, last.total) = (until, total)
  } else {
    lines.push(Line { from, until, kind, reason, total })
  }
}

fn explain(stretch: Stretch, last_target: Target?) -> (Kind, Text) {
  if stretch.is_stopped {
    return (:stopped, "The clock was stopped, and carried on later")
  }

  if not stretch.pauses.is_empty() { return (:paused, pause_reason(stretch.pauses)) }
  target = stretch.target else return (:no_target, "No clause fits the plan and urgency")
  if not stretch.is_counted {
    if stretch.door is :holiday(name) { return (:holiday, name) }
    return (:closed, "Outside office hours")
  }

  if stretch.door != :open and last_target?.hours == :office {
    return (:set_aside, "Closed hours, which the later office-hours target doesn't count")
  }

  (:counted, "Toward {target.text()}")
}

pub fn pause_reason(pauses: [Hold]) -> Text {
  var reason = ""
  for i, hold in pauses {
    reason.add(if i == 0 { hold.label } else { " and {hold.phrase}" })
  }

  reason
}

pub data Share { key kind: Kind, length: Int }

// How long was spent in each way, leaving out those that didn't occur.
pub fn shares_of(lines: [Line]) -> List<Share> {
  Kind.all
    .map(kind => Share { kind, length: lines.filter(it => it.kind == kind).sum(it => it.length()) })
    .filter(share => share.length > 0)
}
