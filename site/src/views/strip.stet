// A clock's counted and uncounted time, drawn along an axis.
import viewport
import ../chart/axis { Axis }
import ../chart/grain { coarsened }
import ../chart/lanes { Band }
import ../desk
import ../rules/account { Account, Tally }
import ../rules/ledger { Kind, Line }
import ../rules/minutes { length_text }
import ../rules/wording

// A letter of a label needs about this much of the chart's width, in percent.
pub live letter_width = if viewport.width <= 760 { 2.1 } else { 0.95 }

// A longer label, such as a holiday's name, is worth showing even if it's cut short.
const enough_letters = 7

// A box over some minutes. Its tooltip says what they were, and so does its label if that fits.
pub view Span<T: Owned + Copy>(scale: Axis, band: Band<T>, tip: Str, label: Str = "", ...div) {
  (left, right) = (scale.percent_at(band.from), scale.percent_at(band.until))
  if left >= right { return }
  times = "{desk.wall.text(band.from)} to {desk.wall.text(band.until)}"
  <div
    class="span"
    style.left="{left}%"
    style.width="{right - left}%"
    data-tip="{tip} · {times} · {length_text(band.until - band.from)}"
    ...
  >
    if right - left >= @letter_width * F64(min(label.char_count(), enough_letters)) {
      <span>{label}</span>
    }
  </div>
}

// Closed hours are drawn only if they're at least `grain` percent wide.
pub view Strip(scale: Axis, clock: Account, has_labels: Bool = true, grain: F64 = 0.0, ...div) {
  live lines = coarsened(clock.lines(), scale, grain)

  <div class="strip" ...>
    for line in @lines {
      <Span
        class="kind-{line.kind.name}"
        scale={scale}
        band={Band { from: line.from, until: line.until, value: line.kind }}
        tip="{line.kind.label}: {line.reason}"
        label={if has_labels { label_of(line) } else { "" }}
      />
    }
  </div>
}

fn label_of(line: Line) -> Text {
  if line.kind.counts { return length_text(line.length()) }
  if line.kind == :closed { "" } else { line.kind.label }
}

// Only the deciding round's deadline is spelled out, so that labels can't collide.
pub view Deadlines(scale: Axis, clock: Account, has_labels: Bool = true) {
  for tally in clock.tallies {
    <Deadline
      scale={scale}
      tally={tally}
      has_label={has_labels and clock.deciding()?.number == tally.number}
    />
  }
}

view Deadline(scale: Axis, tally: Tally, has_label: Bool) {
  at = tally.deadline else return

  if not has_label and not scale.has(at) { return }

  percent = scale.percent_at(at)
  text = wording.deadline_text(tally, desk.wall)

  <div
    class="deadline"
    class.broken={tally.verdict() == :missed}
    class.minor={not has_label}
    class.off-chart={not scale.has(at)}
    class.flipped={percent > 60.0}
    style.--at="{percent}%"
    data-tip="Round {tally.number}: {text}"
  >
    if has_label {
      <span>
        if at < scale.from() { "← " } {text} if at > scale.until() { " →" }
      </span>
    }
  </div>
}

pub view Swatch(kind: Kind) { <span class="swatch kind-{kind.name}"></span> }
