// An account in words: its count and deadline, each round's story, and the copy for the customer.
// These are tested, and not proved.
import ./account { Account, Ledger, Tally }
import ./ledger { Line }
import ./minutes { length_text }
import ./office { Office, WallClock, shown_name, with_id }
import ./round { Round }

// Such as "3h 30m of 4h".
pub fn count_text(tally: Tally) -> Text {
  budget = tally.round.budget() else return "{length_text(tally.round.counted())} counted"
  "{length_text(tally.round.counted())} of {length_text(budget.length)}"
}

pub fn deadline_text(tally: Tally, wall: WallClock) -> Text {
  if tally.verdict() == :no_target { return "No clause fits this ticket" }
  due = wall.text(tally.deadline else return "No deadline within a year")
  match tally.verdict() {
    :missed => "Broken {due}"
    :running => "Due {due}"
    :paused => "Due {due} if resumed now"
    else => "Was due {due}"
  }
}

pub fn story(shown: Ledger, wall: WallClock, offices: [Office]) -> Text {
  (tally, round) = (shown.tally, shown.tally.round)
  start = "The clock started on {wall.text(round.started_at)} ({round.started_by.label()})"
  now = wall.text(round.now)
  end = match round.ending {
    some(:stopped(trigger)) => "stopped on {now} ({trigger.label()})"
    some(:restarted(trigger)) => "was set back to zero on {now} ({trigger.label()})"
    none if tally.pauses.is_empty() => "hadn't stopped by {now}"
    none => "on {now} it stood paused ({ledger.pause_reason(tally.pauses).lower_ascii()})"
  }

  // Without this, the times and the lengths would seem not to agree.
  has_shifted = wall.format("%z", round.started_at) != wall.format("%z", round.now)
  aside = if has_shifted { " Daylight saving began or ended in between." } else { "" }
  (extras, shares) = (extras_text(round, wall), shares_text(shown.lines, offices))
  "{start}, and {end}.{aside}{extras} {finding(shown, wall, offices)}{shares}"
}

fn extras_text(round: Round, wall: WallClock) -> Text {
  round.extras
    .map(it => " After a pause, an extra {length_text(it.length)} was given on {wall.text(it.at)}.")
    .join("")
}

fn shares_text(lines: [Line], offices: [Office]) -> Text {
  if offices.size == 1 or lines.is_empty() { return "" }
  shares = ledger.counts_by_office(lines)
    .map((id, count) => "{length_text(count)} in {with_id(offices, id).name}")
  " Counted by office: {shares.join(", ")}."
}

fn finding(shown: Ledger, wall: WallClock, offices: [Office]) -> Text {
  (tally, round) = (shown.tally, shown.tally.round)
  if round.miss is some(miss) and round.missed_budget() is some(missed) {
    cause = match miss.cause {
      :ran_out => "its {missed.text()} ran out"
      :target_changed => "its target became {missed.text()}, and more than that had already counted"
    }

    was_paused_later = shown.lines.any(line => line.kind == :paused and line.until > miss.at)
    aside = if was_paused_later {
      " The later pause doesn't undo that."
    } else if round.target != miss.target {
      " The later change of target doesn't undo that."
    } else {
      ""
    }

    holder = shown_name(offices, miss.office).map(name => ", while {name} had the ticket") else ""
    return "The promise was broken on {wall.text(miss.at)}{holder}, when {cause}.{aside}"
  }

  (some(budget), some(left)) = (round.budget(), round.left())
    else return "No clause fits this plan and urgency, so there's no target."
  outcome = if tally.verdict() == :kept {
    "The promise of {budget.text()} was kept, with {length_text(left)} to spare."
  } else {
    "Of its {budget.text()}, {length_text(left)} was left."
  }

  due = wall.text(tally.fixed_deadline() else return outcome)
  "{outcome} It {if round.is_running() { "is" } else { "was" }} due on {due}."
}

// The whole account as plain text, to paste into a reply to the customer. It's dated, because a
// verdict at the playhead may not be the final one. Its times are those of the office where the
// ticket opened, which is likely to be the customer's.
pub fn statement(clock: Account, offices: [Office]) -> Text {
  history = clock.rota.history
  wall = with_id(offices, history.office).wall_clock().marking_repeats()
  as_of = wall.text(clock.until, pattern: "%a %-d %b %Y, %H:%M")
  var text = "Ticket {history.reference}, {clock.name}: {clock.verdict().label}, as of {as_of}\n"
  text.add("Times are in {wall.zone_name}.\n")
  for shown in clock.ledgers() {
    text.add("\n{story(shown, wall, offices)}\n")
    for line in shown.lines {
      place = shown_name(offices, line.office).map(name => ", with {name}") else ""
      span = "{wall.text(line.from)} to {wall.text(line.until)}{place}"
      text.add(
        "- {span}: {length_text(line.length())}, {line.kind.label.lower_ascii()}. {line.reason}.\n"
      )
    }

    text.add("In all: {count_text(shown.tally)}.\n")
  }

  text
}
