// Fits a long ledger to a small strip, which has no room for each day.
import ../rules/ledger { Line }
import ../rules/minutes { length_text }
import ./axis { Axis }

// Joins counted lines of the same kind across closed hours that are narrower than `grain` percent.
pub fn coarsened(lines: [Line], scale: Axis, grain: F64) -> List<Line> {
  var drawn = List<Line>(), counted = 0
  for line in lines {
    if line.kind.counts
        and drawn.find_last_where(it => it.kind is not :closed | :holiday) is some(i)
        and drawn[i].kind == line.kind
        and 0.0 < scale.percent_at(line.from) - scale.percent_at(drawn[i].until) < grain {
      counted += line.length()
      reason = "{length_text(counted)} of this time, between gaps too thin to draw"
      drawn[i] = Line { ..line, from: drawn[i].from, reason }
      drawn.truncate(i + 1)
    } else {
      if line.kind.counts { counted = line.length() }
      drawn.push(line)
    }
  }

  drawn
}
