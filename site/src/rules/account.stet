// The account of one promise on one ticket: its verdict, and the words that explain it.
import ./calendar { Calendars }
import ./ledger { Line }
import ./minutes { length_text }
import ./office { Office, WallClock, shown_name, with_id }
import ./promise { Promise }
import ./replay { replay }
import ./rota { Rota }
import ./round { Round }
import ./stopwatch { Stopwatch }
import ./ticket { Hold }

pub table Verdict | label: Str {
  missed          | "Missed"
  running         | "Running"
  paused          | "Paused"
  kept            | "Kept"
  restarted       | "Restarted"
  no_target       | "No target"
  not_started     | "Not started"
}

// One round, as it's shown. `pauses` are those that hold it now.
pub data Tally { key number: Int, round: Round, pauses: List<Hold>, deadline: Int? }

// It takes in nothing after the minute `until`. It keeps the rota that was replayed, so its ledgers
// can't be worked out from another ticket or other calendars.
pub type Account {
  pub readonly key promise_id: Int,
  pub readonly name: Text,
  pub readonly until: Int,
  pub readonly tallies: List<Tally>,
  pub readonly rota: Rota,
}
  claim every i, tally in @tallies {
    tally.number == i + 1 and tally.round.follows(@rota.history, @rota.calendars)
  }

// A round with its own lines, which have each of its minutes once and add up to its count.
pub type Ledger { pub readonly tally: Tally, pub readonly lines: List<Line> }
  claim ledger.fill(@lines, @tally.round.started_at, @tally.round.now)
  claim ledger.add_up_to(@lines, @tally.round.counted())

pub fn account_of(rota: Rota, promise: Promise, until: Int) -> Account {
  // Every round gets a tally, however it stands, so no miss can be lost on the way.
  spec replayed = replay(rota, promise, until)
  claim result.promise_id == promise.id and result.tallies.size == replayed.rounds.size
  claim every i, tally in result.tallies {
    tally.number == i + 1 and tally.round == replayed.rounds[i]
  }

  claim if rota.history.is_in_order() {
    result.shows(stopwatch.at(rota.history, promise, rota.calendars, until), promise)
  }

  // So its ledgers are for this ticket and these calendars.
  claim identical(result.rota, rota)

  // The deadline that's shown is the round's own, and the pauses that are named are those in force.
  claim every tally in result.tallies {
    tally.has_its_deadline(promise, rota.calendars)
      and (tally.round.ending is not none
        or tally.pauses == promise.pauses_among(replayed.standing.holds))
  }

  clock = replay(rota, promise, until)
  var tallies = List<Tally>()
  for i, round in clock.rounds {
    invariant tallies.size == i
    invariant every tally in tallies { tally.round.follows(rota.history, rota.calendars) }
    invariant every tally in tallies {
      tally.has_its_deadline(promise, rota.calendars)
        and (tally.round.ending is not none
          or tally.pauses == promise.pauses_among(clock.standing.holds))
    }

    invariant every done, tally in tallies {
      tally.number == done + 1
        and tally.round == clock.rounds[done]
        and (tally.pauses.size > 0)
          == (tally.round.ending is none and clock.watch().is_paused(promise))
    }

    pauses = if round.is_running() { promise.pauses_among(clock.standing.holds) } else { [] }
    least = if pauses.is_empty() { none } else { promise.least_after_pause }
    tallies.push(Tally {
      number: i + 1,
      round,
      pauses,
      deadline: round.deadline(calendar.of(rota.calendars, round.office), least: least),
    })
  }

  Account { promise_id: promise.id, name: promise.name, until, tallies, rota }
}

// The account has the stopwatch's rounds, and is paused just when that is.
pub spec fn Account.shows(self, watch: Stopwatch, terms: Promise) -> Bool {
  @tallies.size == watch.readings.size and every i, tally in @tallies {
    tally.round.reading() == watch.readings[i]
      and (tally.pauses.size > 0) == (tally.round.ending is none and watch.is_paused(terms))
  }
}

// Only a paused round's deadline allows for extra time that's still to come.
spec fn Tally.has_its_deadline(self, terms: Promise, calendars: Calendars) -> Bool {
  least = if @pauses.size > 0 { terms.least_after_pause } else { none }
  @deadline == @round.deadline(calendar.of(calendars, @round.office), least: least)
}

// The ledger of the round with this number. It isn't kept, since it grows with each day.
pub fn Account.ledger(self, number: Int) -> Ledger {
  require 1 <= number <= @tallies.size
  claim result.tally == @tallies[number - 1]

  // Each minute is under the right office, and no closed one counts toward an office-hours target.
  claim ledger.name_their_offices(result.lines, @rota.history)
  claim result.tally.round.target?.hours != :office
    or ledger.count_only_open_minutes(result.lines, @rota.history, @rota.calendars)

  tally = @tallies[number - 1]
  Ledger { tally, lines: ledger.lines_of(tally.round, @rota) }
}

pub fn Account.ledgers(self) -> List<Ledger> { @tallies.map(tally => @ledger(tally.number)) }

// The lines of all the rounds, one after another, from which a strip is drawn.
pub fn Account.lines(self) -> List<Line> { @tallies.flat_map(tally => @ledger(tally.number).lines) }

pub fn Tally.verdict(self) -> Verdict {
  spec is_in_time = @round.miss is none and @round.target is not none
  claim (result == :missed) == (@round.miss is not none)
  claim (result == :kept) == (is_in_time and @round.ending is some(:stopped(_)))
  claim (result == :restarted) == (is_in_time and @round.ending is some(:restarted(_)))
  claim (result == :paused) == (is_in_time and @round.ending is none and @pauses.size > 0)
  claim (result == :running) == (is_in_time and @round.ending is none and @pauses.size == 0)

  // A customer who has waited past the target and its extra time is never told anything but that it
  // was missed.
  claim if @round.target is some(target) and @round.counted() > target.allowance + @round.extra {
    result == :missed
  }

  if @round.miss is not none { return :missed }
  if @round.target is none { return :no_target }
  match @round.ending {
    some(:stopped(_)) => :kept
    some(:restarted(_)) => :restarted
    none => if @pauses.is_empty() { :running } else { :paused }
  }
}

// The round that decides the verdict, which is the first to be missed, or else the latest.
pub fn Account.deciding(self) -> read Tally? {
  // A second miss doesn't move the time at which the promise is said to have been broken.
  claim every i, tally in @tallies {
    if tally.round.miss is not none
        and every earlier in @tallies[..i] { earlier.round.miss is none } {
      result?.round.miss == tally.round.miss
    }
  }

  @tallies.first_where(tally => tally.round.miss is not none) else @tallies.last()
}

pub fn Account.round_or_deciding(self, number: Int?) -> read Tally? {
  @tallies.first_where(tally => tally.number == number) else @deciding()
}

pub fn Account.verdict(self) -> Verdict {
  // A later round that's kept doesn't make up for one that was missed.
  claim (result == :missed) == any tally in @tallies { tally.round.miss is not none }
  claim if result != :missed { result == (@tallies.last()?.verdict() else :not_started) }

  @deciding()?.verdict() else :not_started
}

// Such as "3h 30m of 4h".
pub fn Tally.count_text(self) -> Text {
  budget = @round.budget() else return "{length_text(@round.counted())} counted"
  "{length_text(@round.counted())} of {length_text(budget.length)}"
}

// A paused clock's deadline isn't fixed until it resumes.
pub fn Tally.fixed_deadline(self) -> Int? {
  if @verdict() == :paused { none } else { @deadline }
}

pub fn Tally.deadline_text(self, wall: WallClock) -> Text {
  if @verdict() == :no_target { return "No clause fits this ticket" }
  due = wall.text(@deadline else return "No deadline within a year")
  match @verdict() {
    :missed => "Broken {due}"
    :running => "Due {due}"
    :paused => "Due {due} if resumed now"
    else => "Was due {due}"
  }
}

pub fn Ledger.story(self, wall: WallClock, offices: [Office]) -> Text {
  @tally.story(@lines, wall, offices)
}

fn Tally.story(self, lines: [Line], wall: WallClock, offices: [Office]) -> Text {
  start = "The clock started on {wall.text(@round.started_at)} ({@round.started_by.label()})"
  now = wall.text(@round.now)
  end = match @round.ending {
    some(:stopped(trigger)) => "stopped on {now} ({trigger.label()})"
    some(:restarted(trigger)) => "was set back to zero on {now} ({trigger.label()})"
    none if @pauses.is_empty() => "hadn't stopped by {now}"
    none => "on {now} it stood paused ({ledger.pause_reason(@pauses).lower_ascii()})"
  }

  // Without this, the times and the lengths would seem not to agree.
  has_shifted = wall.format("%z", @round.started_at) != wall.format("%z", @round.now)
  aside = if has_shifted { " Daylight saving began or ended in between." } else { "" }
  finding = @finding(lines, wall, offices)
  "{start}, and {end}.{aside}{@extras_text(wall)} {finding}{shares_text(lines, offices)}"
}

fn Tally.extras_text(self, wall: WallClock) -> Text {
  @round.extras
    .map(it => " After a pause, an extra {length_text(it.length)} was given on {wall.text(it.at)}.")
    .join("")
}

fn shares_text(lines: [Line], offices: [Office]) -> Text {
  if offices.size == 1 or lines.is_empty() { return "" }
  shares = ledger.counts_by_office(lines)
    .map((id, count) => "{length_text(count)} in {with_id(offices, id).name}")
  " Counted by office: {shares.join(", ")}."
}

fn Tally.finding(self, lines: [Line], wall: WallClock, offices: [Office]) -> Text {
  if @round.miss is some(miss) and @round.missed_budget() is some(missed) {
    cause = match miss.cause {
      :ran_out => "its {missed.text()} ran out"
      :target_changed => "its target became {missed.text()}, and more than that had already counted"
    }

    was_paused_later = lines.any(line => line.kind == :paused and line.until > miss.at)
    aside = if was_paused_later {
      " The later pause doesn't undo that."
    } else if @round.target != miss.target {
      " The later change of target doesn't undo that."
    } else {
      ""
    }

    holder = shown_name(offices, miss.office).map(name => ", while {name} had the ticket") else ""
    return "The promise was broken on {wall.text(miss.at)}{holder}, when {cause}.{aside}"
  }

  (some(budget), some(left)) = (@round.budget(), @round.left())
    else return "No clause fits this plan and urgency, so there's no target."
  outcome = if @verdict() == :kept {
    "The promise of {budget.text()} was kept, with {length_text(left)} to spare."
  } else {
    "Of its {budget.text()}, {length_text(left)} was left."
  }

  due = wall.text(@fixed_deadline() else return outcome)
  "{outcome} It {if @round.is_running() { "is" } else { "was" }} due on {due}."
}

// The whole account as plain text, to paste into a reply to the customer. It's dated, because a
// verdict at the playhead may not be the final one. Its times are those of the office where the
// ticket opened, which is likely to be the customer's.
pub fn Account.statement(self, offices: [Office]) -> Text {
  wall = with_id(offices, @rota.history.office).wall_clock().marking_repeats()
  as_of = wall.text(@until, pattern: "%a %-d %b %Y, %H:%M")
  var text = "Ticket {@rota.history.reference}, {@name}: {@verdict().label}, as of {as_of}\n"
  text.add("Times are in {wall.zone_name}.\n")
  for it in @ledgers() {
    text.add("\n{it.story(wall, offices)}\n")
    for line in it.lines {
      place = shown_name(offices, line.office).map(name => ", with {name}") else ""
      span = "{wall.text(line.from)} to {wall.text(line.until)}{place}"
      text.add(
        "- {span}: {length_text(line.length())}, {line.kind.label.lower_ascii()}. {line.reason}.\n"
      )
    }

    text.add("In all: {it.tally.count_text()}.\n")
  }

  text
}
