// Ticket 7, under a Resolution that leaves at least 1h after a pause. Times are London's, in 2026.
import test_tabs { BrowserTab, css, open_tab }
import ./page_helpers {
  backup_of, card, cards, choose, copied, ledger_column, open_with_new_york, paste_and_import, pick,
  replaying, rounds, story, ticket_7, verdicts_of,
}

with test_tabs

const field = "After a pause, leave at least"

fn set_length(tab: BrowserTab, typed: Str) {
  tab.type(field, typed)
  tab.press("enter")
}

// Each row is a time such as "04-07 16:50", and an event. A handover is to New York.
fn resolution_after(rows: [(Str, Str)], has_new_york: Bool = false) -> BrowserTab {
  tab = if has_new_york { open_with_new_york() } else { open_tab("/") }
  choose(tab, "Remove all tickets")
  for step in ["Remove them", "Promises", "Edit Resolution"] { tab.click(step) }
  set_length(tab, "1h")
  events = rows.map(((time, event)) => (time, event, "New York"))
  replaying(tab, ticket_7([("04-07 09:00", "opened", "")] + events, urgency: "high"))
    .click(card("Resolution"))
  tab
}

// What a text says of each extra, such as "50m was given on Thu 9 Apr 10:00".
fn extras_in(text: Str) -> List<Text> {
  text.split_text("After a pause, an extra ").list()[1..].map(rest => copy rest.cut('.').0)
}

const asked: (Str, Str) = ("04-07 16:50", "asked_customer")
const wrote: (Str, Str) = ("04-09 10:00", "customer_wrote")
const solved: (Str, Str) = ("04-09 10:45", "solved")
const kept = "Kept, 8h 35m of 8h 50m, Was due Thu 9 Apr 11:00"
const missed = "Missed, 8h 35m of 8h, Broken Thu 9 Apr 10:10"

test "a customer's answer leaves an hour, and the card, chart, ledger, copy and download say so" {
  tab = resolution_after([asked, wrote, solved])
  expect cards(tab)[2] == kept
  for text in [story(tab), copied(tab)] {
    expect extras_in(text) == ["50m was given on Thu 9 Apr 10:00"]
    expect text.contains("The promise of 8h 50m of office hours was kept, with 15m to spare.")
  }

  expect ledger_column(tab, 2) == [
    "Counted: Toward 8h of office hours",
    "Paused: Waiting for the customer",
    "Counted: Toward 8h 50m of office hours",
  ]
  expect tab.texts(css(".clock .deadline")).last() == "Was due Thu 9 Apr 11:00"
  expect verdicts_of(tab)
    .lines()
    .has("7,Resolution,1,Kept,2026-04-07 09:00,2026-04-09 11:00,515,8h 50m of office hours")
}

test "a paused round's deadline allows for the extra time that it would get" {
  tab = resolution_after([asked, ("04-08 12:00", "assigned"), wrote, solved])
  tab.click(css(".history .link", text: "Wed 8 Apr 12:00"))
  expect cards(tab)[2] == "Paused, 7h 50m of 8h, Due Wed 8 Apr 13:00 if resumed now"
  expect extras_in(story(tab)).is_empty()
}

test "blanking the length left after a pause moves the verdict and score, and Undo puts them back" {
  tab = resolution_after([asked, wrote, solved])
  set_length(tab, each("", " "))
  expect cards(tab)[2] == missed and tab.texts(css(".impact .link")) == ["#7 Resolution"]
  expect rounds(tab, "7,Resolution") == ["Missed, 2026-04-07 09:00, 2026-04-09 10:10, 515"]
  tab.click("All tickets (1)")
  expect tab.texts(css(".scores .percent"))[2] == "0% kept"
  tab.click("Undo")
  expect tab.texts(css(".scores .percent"))[2] == "100% kept"
  tab.click("Replay")
  expect cards(tab)[2] == kept and tab.value(field) == "1h"
}

test "the last minute of the extra time is in time, and the next isn't" {
  (time, expected) = each(
    ("04-09 11:00", "Kept, 2026-04-07 09:00, 2026-04-09 11:00, 530"),
    ("04-09 11:01", "Missed, 2026-04-07 09:00, 2026-04-09 11:00, 531"),
  )
  expect rounds(resolution_after([asked, wrote, (time, "solved")]), "7,Resolution") == [expected]
}

test "a round that has enough left gets no extra time" {
  tab = resolution_after([("04-07 15:30", "asked_customer"), wrote, solved])
  expect cards(tab)[2] == "Kept, 7h 15m of 8h, Was due Thu 9 Apr 11:30"
  expect extras_in(story(tab)).is_empty()
}

test "pauses that overlap give extra time once, as the last ends" {
  tab = resolution_after([
    asked,
    ("04-08 09:00", "sent_to_supplier"),
    wrote,
    ("04-09 16:30", "supplier_answered"),
    ("04-10 09:15", "solved"),
  ])
  expect extras_in(story(tab)) == ["50m was given on Thu 9 Apr 16:30"]
  expect rounds(tab, "7,Resolution") == ["Kept, 2026-04-07 09:00, 2026-04-10 09:30, 515"]
}

test "a round's second pause gives it extra time again" {
  tab = resolution_after([
    asked,
    wrote,
    ("04-09 10:40", "asked_customer"),
    ("04-09 14:00", "customer_wrote"),
    ("04-09 14:30", "solved"),
  ])
  expect extras_in(story(tab))
    == ["50m was given on Thu 9 Apr 10:00", "40m was given on Thu 9 Apr 14:00"]
  expect cards(tab)[2] == "Kept, 9h of 9h 30m, Was due Thu 9 Apr 15:00"
}

test "extra time goes on top of a new target" {
  tab = resolution_after([asked, wrote, ("04-09 10:30", "urgency_changed"), solved])
  expect cards(tab)[2] == "Kept, 8h 35m of 16h 50m, Was due Fri 10 Apr 11:00"
}

test "a stop that ends a pause gives no extra time, and nor does the reopening" {
  tab = resolution_after([asked, ("04-08 10:00", "solved"), ("04-09 10:00", "reopened"), solved])
  expect cards(tab)[2] == missed and extras_in(story(tab)).is_empty()
}

test "extra time counts in the hours of the office that has the ticket" {
  tab = resolution_after(
    [asked, ("04-08 12:00", "handed_over"), wrote, ("04-09 14:45", "solved")],
    has_new_york: true,
  )
  expect rounds(tab, "7,Resolution") == ["Kept, 2026-04-07 09:00, 2026-04-09 15:00, 515"]
  expect story(tab).ends_with("7h 50m in Main office, 45m in New York.")
}

test "a round that a handover stops was due by the office that gave the ticket up" {
  tab = resolution_after([("04-07 16:00", "handed_over")], has_new_york: true)
  pick(tab, "Stops when", "it's handed over")
  expect rounds(tab, "7,Resolution") == ["Kept, 2026-04-07 09:00, 2026-04-08 09:00, 420"]
}

test "an unusable length to leave after a pause is refused, and changes nothing" {
  tab = resolution_after([asked, wrote, solved])
  before = tab.stored(:local, "casebook")
  for typed in ["0m", "1001h", "soon"] {
    set_length(tab, typed)
    expect tab.has_text(css(".promise [role=alert]"), "“{typed}” wasn't used")
    expect tab.value(field) == "1h" and tab.stored(:local, "casebook") == before
  }

  set_length(tab, "")
  expect not tab.is_visible(css(".promise [role=alert]"))
}

test "the length to leave after a pause outlasts a reload, and comes back with a backup" {
  tab = resolution_after([asked, wrote, solved])
  if each(true, false) {
    backup = backup_of(tab)
    set_length(tab, "")
    paste_and_import(tab, backup)
  }

  tab.reload()
  expect tab.is_visible("at least 1h after a pause")
  expect rounds(tab, "7,Resolution") == ["Kept, 2026-04-07 09:00, 2026-04-09 11:00, 515"]
}

test "the sample's promises leave no length after a pause, and nor does a new one" {
  tab = open_tab("/")
  expect not tab.screen().contains("after a pause")
  for step in ["Edit First reply", "Edit Next reply", "Edit Resolution", "Add a promise"] {
    tab.click(step)
    expect tab.value(field) == ""
  }
}

test "a round of five months, with a handover during its pause, is missed after its extra time" {
  tab = open_with_new_york()
  for step in ["Promises", "Edit Resolution"] { tab.click(step) }
  tab.type("Target of clause 2", "500h")
  tab.press("enter")
  set_length(tab, "200h")
  rows: List<(Str, Str, Str)> = [
    ("02-02 09:00", "opened", ""),
    ("04-14 09:00", "asked_customer", ""),
    ("05-01 09:00", "handed_over", "New York"),
    ("06-01 09:00", "customer_wrote", ""),
    ("07-07 15:00", "solved", ""),
  ]

  replaying(tab, ticket_7(rows, urgency: "high")).click(card("Resolution"))
  expect cards(tab)[2] == "Missed, 601h of 592h, Broken Mon 6 Jul 14:00, while New York had it"
  expect extras_in(story(tab)) == ["92h was given on Mon 1 Jun 09:00"]
  expect story(tab).ends_with("392h in Main office, 209h in New York.")
  expect tab.texts(css(".shares li"))
    == ["Counted 592h", "Counted late 9h", "Paused 1152h", "Closed 1924h", "Holiday 48h"]
}
