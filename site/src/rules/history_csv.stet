// Ticket histories as CSV, with a row for each opening and each event.
import csv
import unicode
import zone
import ./casebook { Refusal }
import ./minutes { Instant }
import ./office { Office, OfficeId, WallClock, main_office }
import ./ticket { Action, Change, Event, Ticket, Urgency }
import ./line_breaks

const columns: List<Text> = [
  "ticket", "time", "event", "urgency", "plan", "customer", "note", "office",
]

pub const event_names: List<Text> =
  ["opened", "urgency_changed", "handed_over"] + Action.all.map(it => Text(it.name))

// The page keeps only the minute, but the rest of a row's time still says which event came first.
data Stamp { minute: Instant, nanos_past: Int }
Stamp is Ordered

// A ticket's opening is its one row with no event.
data Row { stamp: Stamp, event: Event? }

// The rows may be in any order. One bad row refuses the whole file, since a history with an event
// left out could give the wrong verdict.
pub fn parse(text: Str, wall: WallClock, offices: [Office]) -> List<Ticket> {
  claim if succeeds { casebook.are_in_order(result) }

  tickets = parse_rows(text, wall, offices) catch csv.ParseError(problem) {
    fail Refusal { message: "That isn't well-formed CSV: {problem}." }
  }

  if tickets.is_empty() { fail Refusal { message: "There are no tickets in that." } }
  tickets
}

fn parse_rows(text: Str, wall: WallClock, offices: [Office]) -> List<Ticket> {
  claim if succeeds { casebook.are_in_order(result) }

  var rows = csv.named_reader(text, separator_of(text))
  rows.rename_columns(column_name)
  if not names_the_columns(rows.names) {
    fail Refusal { message: "The first row has to name the columns ticket, time and event." }
  }

  var tickets = Map<Text, Ticket>(), listed = Map<Text, List<Row>>()
  while rows.next() {
    invariant every _, it in tickets { it.is_in_order() }

    if rows.row.all(it => it.is_blank()) { continue }
    reference = required(rows, "ticket")
    is_opening = event_name(rows) == "opened"
    stamp = time_in(rows, wall)
    var event: Event? = none
    if not is_opening {
      event = Event {
        at: stamp.minute,
        change: change_in(rows, offices),
        note: words(rows, "note"),
      }
    } else if tickets.has(reference) {
      fail refusal(rows, "ticket {reference} is opened twice")
    } else {
      tickets[reference] = opening_in(rows, stamp.minute, offices)
    }

    listed.get_or_insert(reference, []).push(Row { stamp, event })
  }

  for reference, history in listed {
    invariant every _, it in tickets { it.is_in_order() }

    edit found = tickets.get(reference)
      else fail Refusal { message: "Ticket {reference} has no “opened” row." }
    found.events = events_in(history)
    if found.time_problem() is some(problem) {
      fail Refusal { message: "Ticket {reference}: {problem.message}" }
    }
  }

  tickets.values()
}

const separators: List<csv.Separator> = [',', ';', '\t', '|']

// Only the first row decides, since a note may hold anything. If no separator gives it the columns,
// one by which it can at least be read leads to the more helpful refusal.
fn separator_of(text: Str) -> csv.Separator {
  separators.first_where(it => first_row(text, it) is some(row) and names_the_columns(row))
    else separators.first_where(it => first_row(text, it) is not none)
    else ','
}

// Gives none if the row isn't well formed with this separator.
fn first_row(text: Str, separator: csv.Separator) -> List<Text>? {
  var rows = csv.reader(text, separator)
  _ = rows.next() catch csv.ParseError(_) { return none }
  rows.row
}

fn names_the_columns(row: [Text]) -> Bool {
  columns[..3].all(needed => row.any(heading => column_name(heading) == needed))
}

fn column_name(heading: Str) -> Text { heading.trim().lower_ascii() }

// Rows with equal times are read as listed, or from the bottom up if the ticket's are newest first.
fn events_in(rows: [Row]) -> List<Event> {
  is_newest_first = rows.last() is some(last)
    and last.event is none
    and every i in 1..rows.size { rows[i].stamp <= rows[i - 1].stamp }
  read_order = if is_newest_first { rows.reversed() } else { copy rows }
  events = read_order.filter_map(row => (try row.event, row.stamp.nanos_past))
  events.sorted_by(((event, nanos_past)) => (event.at, nanos_past)).map(it => it.0)
}

// A ticket's rows give the same events whether they're oldest first or exactly in reverse.
pub proof fn reversing_changes_nothing(rows: [Row]) {
  require every i, row in rows { (row.event is none) == (i == 0) }
  require every later, row in rows {
    every earlier in rows[..later] { earlier.stamp <= row.stamp }
  }

  claim events_in(rows.reversed()) == events_in(rows)
}

fn opening_in(row: csv.Reader, opened_at: Instant, offices: [Office]) -> Ticket {
  Ticket {
    reference: cell(row, "ticket"),
    subject: words(row, "note"),
    customer: words(row, "customer"),
    plan: required(row, "plan"),
    urgency: urgency_in(row),
    office: if cell(row, "office").is_empty() { main_office } else { office_in(row, offices) },
    opened_at,
  }
}

fn change_in(row: csv.Reader, offices: [Office]) -> Change {
  name = event_name(row)
  if name == "urgency_changed" { return :set_urgency(urgency_in(row)) }
  if name == "handed_over" { return :handed_over(office_in(row, offices)) }
  :did(Action.from_name(name) else fail refusal(row, "“{name}” isn't an event"))
}

fn office_in(row: csv.Reader, offices: [Office]) -> OfficeId {
  name = required(row, "office")
  office.named(offices, name)?.id else fail refusal(row, "there's no office called “{name}”")
}

fn urgency_in(row: csv.Reader) -> Urgency {
  Urgency.from_name(cell(row, "urgency").lower_ascii())
    else fail refusal(row, "the urgency has to be low, normal, high or urgent")
}

fn time_in(row: csv.Reader, wall: WallClock) -> Stamp {
  text = required(row, "time")
  parsed = zone.parse_iso8601(text) else fail refusal(row, "write the time as 2026-04-02 15:10")
  if not text.has(':') and not text.has('T') { fail refusal(row, "the time of day is missing") }
  instant = match parsed.moment() {
    some(moment) => Instant.of(office.from_moment(moment))
    none => wall.instant(parsed.local_time())
  }

  minute =
    instant else fail refusal(row, "the office's clock doesn't show {text} between 2000 and 2099")
  ms_past = parsed.local_time().time.ms_since_midnight() % 60_000
  Stamp { minute, nanos_past: ms_past * 1_000_000 + parsed.extra_nanos }
}

fn event_name(row: csv.Reader) -> Text { required(row, "event").lower_ascii().replace(" ", "_") }

fn cell(row: csv.Reader, name: Str) -> Text {
  unicode.trim(csv.unescape_formula(row.get(name) else ""))
}

fn words(row: csv.Reader, name: Str) -> Text {
  line_breaks.tidied(csv.unescape_formula(row.get(name) else ""))
}

fn required(row: csv.Reader, name: Str) -> Text {
  text = cell(row, name)
  if text.is_empty() { fail refusal(row, "the {name} is missing") }
  text
}

fn refusal(row: csv.Reader, problem: Str) -> Refusal {
  Refusal { message: "Row {row.row_number}: {problem}." }
}

// Times are written with their offsets, so the hour that's repeated in autumn reads back rightly.
pub fn write(tickets: [Ticket], wall: WallClock, offices: [Office]) -> Text {
  pattern = "%Y-%m-%d %H:%M%z"
  var out = csv.Writer.for_people(',')
  out.write_row(columns)
  for it in tickets {
    opened = wall.format(pattern, it.opened_at)
    out.write_row([
      it.reference,
      opened,
      "opened",
      it.urgency.name,
      it.plan,
      it.customer,
      it.subject,
      if it.office == main_office { "" } else { office.with_id(offices, it.office).name },
    ])
    for event in it.events {
      (name, urgency, place) = match event.change {
        :did(action) => (action.name, "", "")
        :set_urgency(next) => ("urgency_changed", next.name, "")
        :handed_over(id) => ("handed_over", "", office.with_id(offices, id).name[..])
      }

      out.write_row([
        it.reference,
        wall.format(pattern, event.at),
        name,
        urgency,
        "",
        "",
        event.note,
        place,
      ])
    }
  }

  out.take_text()
}
