// The verdicts for a spreadsheet, with a row for each round of each clock.
import csv
import ./account { Tally }
import ./office { WallClock }
import ./review { Review }

pub fn write(reviews: [Review], wall: WallClock) -> Text {
  marking = wall.marking_repeats()
  var out = csv.Writer.for_people(',')
  out.write_row([
    "ticket", "promise", "round", "verdict", "started", "deadline", "minutes_counted", "target",
  ])
  for reviewed in reviews {
    for clock in reviewed.accounts {
      for tally in clock.tallies {
        out.write_row([reviewed.ticket().reference, clock.name] + cells_of(tally, marking))
      }
    }
  }

  out.take_text()
}

fn cells_of(tally: Tally, wall: WallClock) -> List<Text> {
  pattern = "%Y-%m-%d %H:%M"
  [
    "{tally.number}",
    tally.verdict().label,
    wall.text(tally.round.started_at, pattern: pattern),
    tally.fixed_deadline().map(at => wall.text(at, pattern: pattern)) else "",
    "{tally.round.counted()}",
    tally.round.budget()?.text() else "",
  ]
}
