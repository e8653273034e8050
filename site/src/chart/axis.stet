// Places minutes across a chart, as percentages of its width.
import ../rules/rota { Rota }
import ./lanes

// The scale is even between each two neighboring knots.
data Knot { minute: Int, distance: F64 }

pub type Axis { knots: List<Knot> } where knots.size >= 2

// The time after a replay's end is only there to hold deadlines, so it gets this share at most.
const tail_share = 0.16

pub fn Axis.to_scale(from: Int, until: Int) -> Axis {
  end = Knot { minute: max(until, from + 1), distance: 1.0 }
  Axis { knots: [Knot { minute: from, distance: 0.0 }, end] }
}

// Draws office hours to scale up to `until`, and squeezes closed hours and what follows.
pub fn Axis.squeezed(rota: Rota, from: Int, until: Int, end: Int) -> Axis {
  if until <= from { return Axis.to_scale(from, end) }
  var knots: List<Knot> = [Knot { minute: from, distance: 0.0 }]
  knots.extend(knots_between(rota, from, until))
  body = knots[knots.size - 1].distance
  tail = knots_between(rota, until, end)
  if tail.last() is some(last) {
    scale = min(1.0, body * tail_share / (1.0 - tail_share) / last.distance)
    for knot in tail {
      knots.push(Knot { ..knot, distance: body + knot.distance * scale })
    }
  }

  Axis { knots }
}

fn knots_between(rota: Rota, from: Int, until: Int) -> List<Knot> {
  var knots = List<Knot>(), distance = 0.0
  for band in lanes.doors(rota, from, until) {
    length = F64(band.until - band.from)

    // By the square root, a night is as wide as an hour and a half, and a weekend as three hours.
    distance += if band.value.1 == :open { length } else { min(length, 3.0 * length.sqrt()) }
    knots.push(Knot { minute: band.until, distance })
  }

  knots
}

pub fn Axis.from(self) -> Int { @knots[0].minute }
pub fn Axis.until(self) -> Int { @knots[@knots.size - 1].minute }
pub fn Axis.has(self, minute: Int) -> Bool { @from() <= minute <= @until() }

fn Axis.width(self) -> F64 { @knots[@knots.size - 1].distance }

// A minute that's off the chart is put at its edge.
pub fn Axis.percent_at(self, minute: Int) -> F64 {
  next = @knots.partition_point(knot => knot.minute < minute).clamp(1, @knots.size - 1)
  (left, right) = (@knots[next - 1], @knots[next])
  part = (F64(minute - left.minute) / F64(right.minute - left.minute)).clamp(0.0, 1.0)
  100.0 * (left.distance + part * (right.distance - left.distance)) / @width()
}

pub fn Axis.minute_at(self, percent: F64) -> Int {
  distance = percent / 100.0 * @width()
  next = @knots.partition_point(knot => knot.distance < distance).clamp(1, @knots.size - 1)
  (left, right) = (@knots[next - 1], @knots[next])
  part = (distance - left.distance) / (right.distance - left.distance)
  length = right.minute - left.minute
  left.minute + (part * F64(length)).round().to_int_clamped(0, length)
}

// Gives each of these minutes, which are in order, the lowest row where it's `gap` percent clear of
// the one before. Past `most` rows, they overlap in the last.
pub fn Axis.rows_for(self, minutes: [Int], gap: F64, most: Int) -> List<Int> {
  var ends = List.filled(most, -gap), rows = List<Int>()
  for minute in minutes {
    percent = @percent_at(minute)
    row = ends.find_where(end => percent - end >= gap) else (most - 1)
    ends[row] = percent
    rows.push(row)
  }

  rows
}
