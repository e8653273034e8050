import ./disputes
import ./helpers { ticket_with, utc, utc_wall }

const opening = "ticket,time,event,urgency,plan\n1,2026-03-02 09:00,opened,normal,Team\n"

fn london() -> WallClock {
  office.Office { zone_name: "Europe/London", shifts: [] }.wall_clock()
}

// A spreadsheet would take the last one's name for a formula.
fn offices() -> List<Office> {
  names = ["London", "New York", "=Köln, \"Süd\""]
  List.filled_by(3, id => Office { id, name: names[id], zone_name: "Asia/Tokyo", shifts: [] })
}

fn problem_with(text: Str) -> Text {
  _ = parse(text, london(), offices()) catch refused { return refused.message }
  "none"
}

test "rows may be in any order, case and zone" {
  text = """
    Event;Ticket;Time;Urgency;Plan
    Solved;1;2026-03-02T12:00:59+01:00;;
    ;;;;
    Urgency changed;1;2026-03-02 10:00;High;
    opened;1;2026-03-02 09:00;normal;Team
    """
  expected = ticket_with([("02 10:00", :set_urgency(:high)), ("02 11:00", :did(:solved))])
  expect parse(text, utc_wall(), offices()) == [expected]
}

test "a bad row is named, with what's wrong with it" {
  (row, problem) = each(
    ("1,2026-03-02 10:00,sulked,,", "Row 3: “sulked” isn't an event."),
    ("1,2026-03-03,solved,,", "Row 3: the time of day is missing."),
    ("1,2/3/26,solved,,", "Row 3: write the time as 2026-04-02 15:10."),
    ("1,2026-03-02 10:00,opened,low,Team", "Row 3: ticket 1 is opened twice."),
    ("2,2026-03-02 10:00,opened,low,", "Row 3: the plan is missing."),
    ("2,2026-03-02 10:00,solved,,", "Ticket 2 has no “opened” row."),
    ("1,2026-03-02 08:00,solved,,", "Ticket 1: An event can't come before its ticket was opened."),
  )
  expect problem_with(opening + row) == problem
}

expect problem_with("a,b\n") == "The first row has to name the columns ticket, time and event."
expect problem_with("ticket,time,event\n") == "There are no tickets in that."

test "what's written reads back, in the repeated hour too" (changes: List<Change>, first: u8) {
  events = changes.map(change => Event {
    at: utc("2026-10-25 01:30"),
    change: helpers.in_three_offices(change),
    note: "=1, \"é\"",
  })

  written = Ticket {
    ..ticket_with([]),
    reference: "007",
    subject: "-",
    customer: "Ann",
    office: first % 3,
    events,
  }

  expect parse(write([written], london(), offices()), london(), offices()) == [written]
}

// Each row's note is its place in the file. The gaps are small, so many rows share a minute.
test "events come out in the order of their full times, and ties in the order listed" (
  rows: List<(u8, u8)>,
) {
  times = rows.map(((seconds, micros)) => (Int(seconds) % 150, Int(micros) % 3 * 600))
  var text = "ticket,time,event,urgency,plan,note\n1,2026-07-01 09:00,opened,low,Team,\n"
  for i, (seconds, micros) in times {
    past = "{(seconds / 60).zero_pad(2)}:{(seconds % 60).zero_pad(2)}.{micros.zero_pad(6)}"
    written = ["10:{past}", "09:{past}Z", "05:{past}-04:00"][i % 3]
    text.add("1,2026-07-01 {written},assigned,,,{i}\n")
  }

  expected = List.filled_by(times.size, i => (times[i], i)).sorted()
  expect parse(text, london(), offices())[0].events.map(event => (Int(event.at), event.note))
    == expected.map((((seconds, _), i)) => (utc("2026-07-01 09:00") + seconds / 60, "{i}"))
}

// The same history gets the same verdicts. Drawn events often share a minute, with each other and
// with the opening.
test "a history reads the same from a file that's oldest first, and from its reverse" (seed: u64) {
  history = disputes.draw(seed).history
  rows = write([history], london(), offices()).lines()
  expect parse(rows.join("\n"), london(), offices()) == [history]
  expect parse((rows[..1] + rows[1..].reversed()).join("\n"), london(), offices()) == [history]
}

// This tries every way to list an opening and three events, each at one of three times, of which
// two share a minute. Another ticket's rows, which are newest first, come between them.
test "ties are read from the bottom up just if the opening is last and no time rises" {
  times = ["09:00:00", "09:00:30", "09:01:00"]
  for opened_row in 0..4 {
    for choice in 0..81 {
      ranks = [choice % 3, choice / 3 % 3, choice / 9 % 3, choice / 27]
      if ranks[opened_row] == 2 and ranks.any(rank => rank < 2) { continue }  // That's refused.
      var text = "ticket,time,event,urgency,plan,note\n"
      for i, rank in ranks {
        name = if i == opened_row { "opened" } else { "assigned" }
        text.add("1,2026-07-01 {times[rank]},{name},low,Team,{i}\n")
        text.add("2,2026-07-01 12:00,{if i == 3 { "opened" } else { "assigned" }},low,Team,{i}\n")
      }

      is_upward = opened_row == 3 and ranks[0] >= ranks[1] >= ranks[2] >= ranks[3]
      expected = [0, 1, 2, 3]
        .filter(i => i != opened_row)
        .sorted_by(i => (ranks[i], if is_upward { -i } else { i }))
      notes = parse(text, london(), offices()).map(it => it.events.map(event => event.note))
      expect notes == [expected.map(i => "{i}"), ["2", "1", "0"]]
    }
  }
}

test "an opening and a handover name their offices as plans are named, and other rows don't" {
  text = """
    ticket,time,event,urgency,plan,Office
    1,2026-03-02 09:00,opened,normal,Team, new york\u{a0}
    1,2026-03-02 10:00,assigned,,,Sydney
    1,2026-03-02 11:00,Handed over,,,LONDON
    2,2026-03-02 09:00,opened,normal,Team,
    """
  handed = ticket_with([("02 10:00", :did(:assigned)), ("02 11:00", :handed_over(main_office))])
  expect parse(text, london(), offices())
    == [Ticket { ..handed, office: 1 }, Ticket { ..ticket_with([]), reference: "2" }]
}

test "an unknown office, or a handover to none, refuses the file" {
  (row, problem) = each(
    ("1,2026-03-02 10:00,handed_over,,,Sydney", "Row 3: there's no office called “Sydney”."),
    ("2,2026-03-02 10:00,opened,low,Team,Sydney", "Row 3: there's no office called “Sydney”."),
    ("1,2026-03-02 10:00,handed_over,,, ", "Row 3: the office is missing."),
  )
  expect problem_with(opening.replace("plan", "plan,office").replace("Team", "Team,") + row)
    == problem
}

expect problem_with(opening + "1,2026-03-02 10:00,handed_over,,") == "Row 3: the office is missing."

expect problem_with("ticket,when,event\n7,2026-04-07 09:00,opened\n")
  == "The first row has to name the columns ticket, time and event."

test "a file that's malformed is called that, whatever its separator" {
  header = each("ticket,time,event", "ticket;time;event", "\"ticket\"\t\"time\"\t\"event\"")
  expect problem_with(header + each("\r1\r", "\n\"1")).starts_with("That isn't well-formed CSV")
}

table Piece | text: Str {
  word      | "a"
  comma     | ","
  semicolon | ";"
  tab       | "\t"
  bar       | "|"
  quote     | "\""
  formula   | "=1"
  space     | " "
  line_feed | "\n"
  crlf      | "\r\n"
  header    | "ticket;time;event"
}

fn text_of(pieces: [Piece]) -> Text { pieces.map(it => it.text).join("") }

// A log repeats its line. The last column's name is in quotes too.
test "what's inside a quoted cell never decides how a file is split" (
  line: List<Piece>,
  count: u8,
) {
  separator = each(",", ";", "\t", "|")
  note = "Log:" + "\n{text_of(line)}".repeat(count % 30) + "."
  quoted = "\"{note.replace("\"", "\"\"")}\""
  rows: List<List<Text>> = [
    ["ticket", "time", "event", "urgency", "plan", "note", quoted],
    ["1", "2026-03-02 09:00", "opened", "normal", "Team", quoted, ""],
  ]

  text = rows.map(row => row.join(separator)).join("\n")
  expect parse(text, utc_wall(), offices()) == [Ticket { ..ticket_with([]), subject: note }]
}

test "words of several lines come back whole from a download" (
  first: List<Piece>,
  rest: List<Piece>,
) {
  words = "{text_of(first)}\n{text_of(rest)}"
  written = Ticket {
    ..ticket_with([]),
    subject: words,
    customer: words,
    events: [Event { at: utc("2026-03-02 10:00"), change: :did(:customer_wrote), note: words }],
  }

  if not words.is_blank() {
    expect parse(write([written], london(), offices()), london(), offices()) == [written]
  }
}
