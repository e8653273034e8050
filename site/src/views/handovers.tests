// Ticket 7, between the sample's office and one in New York. Times are London's, in 2026.
import test_tabs { BrowserTab, css, open_tab }
import ./page_helpers {
  card, cards, copied, download, ledger_column, open_with_new_york, paste_and_import, pick,
  rename_office, replaying, rounds, story, ticket_7, verdicts_of,
}

with test_tabs

fn hand_over(tab: BrowserTab, time: Str, office: Str) {
  tab.click("Add an event")
  tab.type("What happened", "Handed over")
  tab.type("To", office)
  tab.type("When", time)
  tab.click("Save")
}

fn labels(tab: BrowserTab) -> List<Text> { tab.texts(css(".history li b")) }

test "Easter Monday counts in New York, and not in the main office" {
  tab = open_with_new_york()
  tab.click("New ticket")
  for (field, typed) in [
    ("Reference", "7"), ("Opens in", "New York"), ("Opened", "2026-04-06T15:00"),
  ] {
    tab.type(field, typed)
  }

  for step in ["Save", "Add an event"] { tab.click(step) }
  tab.type("When", "2026-04-06T20:00")
  tab.click("Save")
  expect labels(tab) == ["Opened as normal in New York", "Agent replied"]
  expect rounds(tab, "7,First reply") == ["Missed, 2026-04-06 15:00, 2026-04-06 19:00, 300"]
  expect cards(tab)[0] == "Missed, 5h of 4h, Broken Mon 6 Apr 19:00, while New York had it"
  expect copied(tab).lines() == [
    "Ticket 7, First reply: Missed, as of Fri 10 Apr 2026, 07:00",
    "Times are in America/New_York.",
    "",
    "The clock started on Mon 6 Apr 10:00 (ticket opened), and stopped on Mon 6 Apr 15:00 (agent replied). "
      + "The promise was broken on Mon 6 Apr 14:00, while New York had the ticket, "
      + "when its 4h of office hours ran out. Counted by office: 5h in New York.",
    "- Mon 6 Apr 10:00 to Mon 6 Apr 14:00, with New York: 4h, counted. Toward 4h of office hours.",
    "- Mon 6 Apr 14:00 to Mon 6 Apr 15:00, with New York: 1h, counted late. Toward 4h of office hours.",
    "In all: 5h of 4h.",
  ]
  tab.click("Edit the ticket")
  tab.type("Opens in", "Main office")
  tab.click("Save")
  expect cards(tab)[0] == "Kept, 0m of 4h, Was due Tue 7 Apr 13:00"
}

test "New York opens an hour sooner by London's clock while only its own has gone forward" {
  (day, expected) = each(
    ("03-16", "Missed, 2026-03-16 12:00, 2026-03-16 17:00, 270"),
    ("03-30", "Kept, 2026-03-30 12:00, 2026-03-30 18:00, 210"),
  )
  tab = replaying(
    open_with_new_york(),
    ticket_7([("{day} 12:00", "opened", "New York"), ("{day} 17:30", "agent_replied", "")]),
  )
  expect rounds(tab, "7,First reply") == [expected]
}

const there_and_back: List<(Str, Str, Str)> = [
  ("04-07 15:00", "opened", ""),
  ("04-07 16:00", "handed_over", "New York"),
  ("04-07 18:30", "agent_replied", ""),
  ("04-07 18:30", "handed_over", "Main office"),
]

test "a deadline goes by the office that has the ticket at the playhead, or had it at the end" {
  tab = replaying(open_with_new_york(), ticket_7(there_and_back))
  expect cards(tab)[0] == "Kept, 3h 30m of 4h, Was due Tue 7 Apr 19:00"
  expect story(tab).ends_with("Counted by office: 1h in Main office, 2h 30m in New York.")
  expect ledger_column(tab, 2) == ["Main office", "New York"]
  expect ledger_column(tab, 4) == ["1h", "2h 30m"]
  expect copied(tab).lines()[1] == "Times are in Europe/London."
  tab.press_in("Replay time", "home")
  for _ in 0..30 { tab.press("right") }
  expect cards(tab)[0] == "Running, 30m of 4h, Due Wed 8 Apr 11:00"
  tab.click("Next event")
  expect cards(tab)[0] == "Running, 1h of 4h, Due Tue 7 Apr 19:00"
  paste_and_import(tab, ticket_7(there_and_back[..2] + there_and_back[2..].reversed()))
  expect rounds(tab, "7,First reply") == ["Kept, 2026-04-07 15:00, 2026-04-08 09:30, 210"]
}

test "a handover to an open office breaks a promise that was used up at closing time" {
  tab = replaying(
    open_with_new_york(),
    ticket_7([("04-07 13:00", "opened", ""), ("04-07 17:40", "agent_replied", "")]),
  )
  expect cards(tab)[0] == "Kept, 4h of 4h, Was due Wed 8 Apr 09:00"
  hand_over(tab, "2026-04-07T17:30", "New York")
  expect labels(tab)[1] == "Handed over to New York"
  expect rounds(tab, "7,First reply") == ["Missed, 2026-04-07 13:00, 2026-04-07 17:30, 250"]
  expect story(tab).contains("broken on Tue 7 Apr 17:30, while New York had the ticket")
  expect story(tab).ends_with("4h in Main office, 10m in New York.")
  expect tab.has_text(css(".impact"), "#7 First reply")
  tab.click("Edit event 2")
  tab.type("To", "Main office")
  tab.click("Save")
  expect labels(tab)[1] == "Handed over to Main office" and cards(tab)[0].starts_with("Kept")
}

test "a handover to a closed office doesn't undo a miss" {
  tab = replaying(
    open_with_new_york(),
    ticket_7([
      ("04-07 17:00", "opened", "New York"),
      ("04-07 21:30", "handed_over", "Main office"),
      ("04-08 09:00", "agent_replied", ""),
    ]),
  )
  expect rounds(tab, "7,First reply") == ["Missed, 2026-04-07 17:00, 2026-04-07 21:00, 270"]
  expect story(tab).contains("broken on Tue 7 Apr 21:00, while New York had the ticket")
  expect story(tab).ends_with("4h 30m in New York, 0m in Main office.")
}

test "the minutes that are set aside are those when the office that had the ticket was closed" {
  rows: List<(Str, Str, Str)> = [
    ("04-07 16:00", "opened", ""),
    ("04-07 20:00", "handed_over", "New York"),
    ("04-07 23:00", "urgency_changed", ""),
    ("04-08 15:00", "solved", ""),
  ]

  tab = replaying(open_with_new_york(), ticket_7(rows, plan: "Enterprise", urgency: "urgent"))
  expect story(tab).contains("broken on Tue 7 Apr 17:00, while Main office had the ticket")
  tab.click(card("Resolution"))
  expect cards(tab)[2].starts_with("Kept, 4h of 16h")
  expect story(tab).ends_with("1h in Main office, 3h in New York.")
  tab.click("Previous event")
  for _ in 0..30 { tab.press_in("Replay time", "left") }
  expect cards(tab)[2].starts_with("Running, 6h 30m of 24h")
  expect story(tab).ends_with("4h in Main office, 2h 30m in New York.")
}

const handed_twice: List<(Str, Str, Str)> = [
  ("04-07 09:00", "opened", ""),
  ("04-07 10:00", "asked_customer", ""),
  ("04-07 11:00", "handed_over", " new york "),
  ("04-07 15:00", "handed_over", " new york "),
  ("04-07 20:00", "customer_wrote", ""),
  ("04-07 21:00", "solved", ""),
]

test "a handover starts a clock, and a second to the same office doesn't restart it" {
  tab = replaying(open_with_new_york(), ticket_7(handed_twice))
  for step in ["Promises", "Add a promise"] { tab.click(step) }
  tab.type("Name", "Pick-up")
  tab.press_in("Starts when", "backspace")
  for field in ["Starts when", "Restarts from zero when"] { pick(tab, field, "it's handed over") }
  expect rounds(tab, "7,Pick-up") == ["Kept, 2026-04-07 11:00, 2026-04-08 14:00, 420"]
  tab.click(card("Resolution"))
  expect cards(tab)[2].starts_with("Kept, 2h of 16h")
  expect story(tab).ends_with("1h in Main office, 1h in New York.")
  expect ledger_column(tab, 1).map(time => time[10..]) == ["09:00", "10:00", "11:00", "20:00"]
  expect labels(tab)[2..4] == ["Handed over to New York", "Handed over to New York"]
}

test "an office that a ticket names stays, and either download follows its new name" {
  tab = replaying(open_with_new_york(), ticket_7(handed_twice))
  before = verdicts_of(tab)
  tab.click("Remove New York")
  expect tab.is_visible("This office can't be removed, since 1 ticket names it.")
  rename_office(tab, "Americas")
  saved = download(tab, each("Download the histories (CSV)", "Download a backup (JSON)"))
  expect saved.contains("Americas") and labels(tab)[2] == "Handed over to Americas"
  tab.click("Remove the ticket")
  paste_and_import(tab, saved)
  expect verdicts_of(tab) == before
}

test "a handover to an unknown office, or to none, imports nothing" {
  (office, problem) =
    each(("Sydney", "there's no office called “Sydney”"), ("", "the office is missing"))
  tab = open_with_new_york()
  before = tab.stored(:local, "casebook")
  paste_and_import(tab, ticket_7(handed_twice[..2] + [("04-07 11:00", "handed_over", office)]))
  expect tab.is_visible("Row 4: {problem}.") and tab.stored(:local, "casebook") == before
}

test "closing an office moves the verdicts of its own tickets, and no others" {
  tab = replaying(
    open_with_new_york(),
    ticket_7([("04-07 15:00", "opened", "New York"), ("04-07 20:00", "solved", "")]),
  )
  before = verdicts_of(tab).lines()
  for day in ["Monday", "Wednesday", "Thursday", "Friday", "Tuesday"] { tab.type(day, "") }
  tab.press("enter")
  expect tab.texts(css(".impact .link")) == ["#7 First reply"]
  expect verdicts_of(tab)
    .lines()
    .filter(row => not before.has(row))
    .all(row => row.starts_with("7,"))
  for _ in 0..5 { tab.click("Undo") }
  expect verdicts_of(tab).lines() == before
}

test "a ticket can't be given to an office that another tab has removed meanwhile" {
  (form, field) = each(("Add an event", "To"), ("Edit the ticket", "Opens in"))
  tab = open_with_new_york()
  tab.click(form)
  if field == "To" { tab.type("What happened", "Handed over") }
  tab.type(field, "New York")
  other = open_tab("/")
  other.click("Office hours")
  other.type("Office to edit", "New York")
  other.click("Remove New York")
  tab.click("Save")
  expect tab.is_visible("That office has been removed.")
  tab.type(field, "Main office")
  tab.click("Save")
  expect not tab.is_visible(css("dialog"))
}

test "with one office, neither a ticket nor its forms name it" {
  tab = open_tab("/")
  expect not tab.screen().contains("Main office") and not copied(tab).contains("Main office")
  tab.click(each("Add an event", "New ticket"))
  expect not tab.screen().contains("Handed over") and not tab.is_visible("Opens in")
}

test "the chart shows which office had the ticket when, and that office's hours" {
  tab = replaying(open_with_new_york(), ticket_7(handed_twice))
  expect tab.texts(css(".holder .span")) == ["Main office", "New York"]
  expect tab.attribute(css(".holder .span:first-child"), "data-tip")
    == "With Main office · Tue 7 Apr 09:00 to Tue 7 Apr 11:00 · 2h"
  expect [1, 2, 3].map(i => tab.attribute(css(".office .span:nth-child({i})"), "data-tip") else "")
    == [
      "Main office: Open · Tue 7 Apr 09:00 to Tue 7 Apr 11:00 · 2h",
      "New York: Closed · Tue 7 Apr 11:00 to Tue 7 Apr 14:00 · 3h",
      "New York: Open · Tue 7 Apr 14:00 to Tue 7 Apr 22:00 · 8h",
    ]
}

const handed_and_late: List<(Str, Str, Str)> = [
  ("04-07 09:00", "opened", ""),
  ("04-07 10:00", "handed_over", "New York"),
  ("04-07 15:30", "agent_replied", ""),
]

const broken_in_new_york = "Missed, 2h 30m of 2h, Broken Tue 7 Apr 15:00, while New York had it"

// Each line's office, kind and length.
fn ledger_of(tab: BrowserTab) -> List<Text> {
  (names, kinds, lengths) = (ledger_column(tab, 2), ledger_column(tab, 3), ledger_column(tab, 4))
  List.filled_by(names.size, i => "{names[i]}, {kinds[i].cut(':').0}, {lengths[i]}")
}

test "a ledger on the screen follows a change of its office's hours, and Undo" {
  tab = replaying(open_with_new_york(), ticket_7(handed_and_late, urgency: "high"))
  usual: List<Text> = [
    "Main office, Counted, 1h",
    "New York, Closed, 4h",
    "New York, Counted, 1h",
    "New York, Counted late, 30m",
  ]

  expect cards(tab)[0] == broken_in_new_york and ledger_of(tab) == usual
  tab.type("Tuesday", "6-17")
  tab.press("enter")
  expect cards(tab)[0] == "Missed, 5h 30m of 2h, Broken Tue 7 Apr 12:00, while New York had it"
  expect ledger_of(tab) == [
    "Main office, Counted, 1h",
    "New York, Closed, 1h",
    "New York, Counted, 1h",
    "New York, Counted late, 3h 30m",
  ]
  tab.click("Undo")
  expect cards(tab)[0] == broken_in_new_york and ledger_of(tab) == usual
}

test "a handover can be edited into another event and back, and then offers the other office" {
  tab = replaying(open_with_new_york(), ticket_7(handed_and_late, urgency: "high"))
  tab.click("Edit event 2")
  tab.type("What happened", "Assigned")
  expect not tab.is_visible("To")
  tab.click("Save")
  expect cards(tab)[0] == "Missed, 6h 30m of 2h, Broken Tue 7 Apr 11:00, while Main office had it"
  tab.click("Edit event 2")
  tab.type("What happened", "Handed over")
  expect tab.texts(css("dialog option:checked")) == ["Handed over", "New York"]
  tab.click("Save")
  expect cards(tab)[0] == broken_in_new_york
}

test "New York's repeated hour has offsets in the copy, and none in London's download" {
  rows: List<(Str, Str, Str)> = [
    ("11-01 01:30-04:00", "opened", "New York"),
    ("11-01 01:45-05:00", "agent_replied", ""),
  ]
  tab = replaying(open_with_new_york(), ticket_7(rows, plan: "Enterprise", urgency: "urgent"))
  expect copied(tab)
    .contains("Sun 1 Nov 01:30-0400 to Sun 1 Nov 01:30-0500, with New York: 1h, counted.")
  expect rounds(tab, "7,First reply") == ["Missed, 2026-11-01 05:30, 2026-11-01 06:30, 75"]
}
