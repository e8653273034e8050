import csv
import test_tabs { BrowserTab, css, open_blank_tab, open_tab }
import ./page_helpers { cards, choose, histories_of, replaying, verdicts_of }

with test_tabs

fn add_event(tab: BrowserTab, what: Str, time: Str) {
  tab.click("Add an event")
  tab.type("What happened", what)
  tab.type("When", time)
  tab.click("Save")
}

test "a pause after the deadline doesn't erase the miss, but one in time prevents it" {
  tab = open_blank_tab()
  tab.set_time_zone("Asia/Tokyo")  // Times are typed in the office's zone, wherever the reader is.
  tab.visit("/")
  add_event(tab, "Agreed hold began", "2026-04-08T14:31")
  expect cards(tab)[2] == "Missed, 8h 1m of 8h, Broken Wed 8 Apr 14:30"
  tab.click(page_helpers.card("Resolution"))
  expect tab.has_text(css(".story"), "The later pause doesn't undo that.")
  tab.click("Edit event 9")
  tab.type("When", "2026-04-08T14:30")
  tab.click("Save")
  expect cards(tab)[2].starts_with("Kept, 8h of 8h")
}

test "a clock that starts on a solved ticket is paused until it's reopened" {
  tab = open_tab("/")
  add_event(tab, "Customer wrote", "2026-04-09T09:00")
  expect cards(tab)[1] == "Paused, 0m of 6h, Due Mon 13 Apr 10:00 if resumed now"
  add_event(tab, "Reopened", "2026-04-10T10:00")
  expect cards(tab)[1] == "Running, 2h of 6h, Due Fri 10 Apr 16:00"
  tab.click(page_helpers.card("Next reply"))
  expect page_helpers.ledger_column(tab, 2)
    == ["Paused: Marked solved", "Counted: Toward 6h of office hours"]
}

test "a missed promise that's now paused is missed wherever it's shown" {
  tab = page_helpers.open_ticket("#1038 Reminders aren't being sent")
  for step in ["Remove event 5", "Remove event 4"] { tab.click(step) }
  expect tab.texts(css(".history b")).last() == "Agent asked the customer"
  expect cards(tab)[2] == "Missed, 9h 40m of 8h, Broken Tue 31 Mar 09:20"
  expect tab.texts(css(".clock .deadline.broken")) == ["Broken Tue 31 Mar 09:20"]
  tab.click("All tickets (8)")
  expect tab.texts(css("tbody .badge"))[1] == "Missed"
  expect tab.texts(css(".scores .muted"))[2] == "3 kept · 3 missed · 1 still open"
  expect verdicts_of(tab)
    .lines()
    .has("1038,Resolution,1,Missed,2026-03-30 09:20,2026-03-31 09:20,580,8h of office hours")
}

test "a time that can't be is refused, and a canceled form leaves nothing behind" {
  tab = open_tab("/")
  add_event(tab, "Solved", "2026-04-01T09:00")
  expect tab.is_visible("An event can't come before its ticket was opened.")
  tab.type("When", "2027-03-28T01:30")
  tab.click("Save")
  expect tab.has_text(css(".problem"), "not one that the clocks skip")
  tab.click("Cancel")
  expect tab.is_disabled("Undo")
  tab.click("Add an event")
  expect tab.value("When").starts_with("2026-04-08T16:00") and not tab.is_visible(css(".problem"))
}

test "a double click removes one event" {
  tab = open_tab("/")
  tab.double_click("Remove event 7")
  expect tab.texts(css(".history b"))[5..] == ["Supplier answered", "Agent replied", "Solved"]
  expect cards(tab)[2].starts_with("Kept, 9h 30m of 16h")
}

test "an event's time rewinds to it" {
  tab = open_tab("/")
  tab.click(css(".history .link", text: "Sat 4 Apr 11:30"))
  expect cards(tab)[0] == "Running, 1h 50m of 4h, Due Tue 7 Apr 11:10"
  expect tab.count(css(".history .to-come")) == 7
}

test "a ticket is added, edited and removed" {
  tab = open_tab("/")
  tab.click("New ticket")
  expect tab.value("Reference") == "1049"
  tab.type("Opened", "2026-04-10T11:00")
  tab.click("Save")
  expect cards(tab)[0] == "Running, 1h of 4h, Due Fri 10 Apr 15:00"
  tab.click("Edit the ticket")
  tab.type("Plan", "free")
  tab.type("Reference", "1042")
  tab.click("Save")
  expect tab.is_visible("There's already a ticket 1042.")
  tab.type("Reference", "A7")
  tab.click("Save")
  expect tab.is_visible("#A7") and cards(tab)[0] == "Running, 1h of 8h, Due Mon 13 Apr 11:00"
  tab.click("Remove the ticket")
  expect tab.is_visible("All tickets (8)")
}

test "an edit doesn't land on another event if the history has changed meanwhile" {
  (first, second) = (open_tab("/"), open_tab("/"))
  first.click("Edit event 3")
  second.click("Remove event 2")
  first.click("Save")
  expect first.is_visible("This history has been changed in another tab.")
}

test "saving an event as it is changes nothing, even in the hour that's repeated" {
  tab = replaying(open_tab("/"), """
    ticket,time,event,urgency,plan,note
    7,2026-10-25T00:45Z,opened,urgent,Enterprise,
    7,2026-10-25T01:30Z,solved,,,Mended.
    """)
  for step in ["Edit event 2", "Save"] { tab.click(step) }
  expect not tab.is_visible("Save") and tab.is_visible("Mended.")
  expect cards(tab)[2].starts_with("Kept, 45m of 24h")
}

test "a no-break space doesn't make a reference a new one" {
  tab = open_tab("/")
  tab.click("New ticket")
  tab.type("Reference", "1042\u{a0}")
  tab.click("Save")
  expect tab.is_visible("There's already a ticket 1042.")
}

test "making a late reply a minute later, in the hour that's repeated, leaves it late" {
  tab = replaying(open_tab("/"), """
    ticket,time,event,urgency,plan
    7,2026-10-25T00:10Z,opened,urgent,Enterprise
    7,2026-10-25T01:30Z,agent_replied,,
    """)
  tab.click("Edit event 2")
  tab.type("When", "2026-10-25T01:31")
  tab.click("Save")
  expect cards(tab)[0] == "Missed, 1h 21m of 1h, Broken Sun 25 Oct 01:10"
}

test "saving a ticket doesn't take back what another tab changed while it was being edited" {
  (first, second) = (open_tab("/"), open_tab("/"))
  first.click("Edit the ticket")
  second.click("Edit the ticket")
  second.type("Urgency at opening", "Urgent")
  second.click("Save")
  first.type("Subject", "Tax")
  first.click("Save")
  expect cards(second)[0] == "Missed, 3h 30m of 2h, Broken Tue 7 Apr 09:10"
  expect first.is_visible("This ticket has been changed in another tab.")
}

test "turning a tablet doesn't lose the event that's being typed" {
  tab = open_tab("/")
  tab.resize(1180, 820)
  tab.click("Add an event")
  tab.type("Note", "They rang to ask.")
  tab.resize(820, 1180)
  expect tab.is_visible("Save")
  tab.click("Save")
  expect tab.texts(css(".history li p")).last() == "They rang to ask."
}

test "a dialog gives the focus back, and says so if its ticket has gone" {
  (first, second) = (open_tab("/"), open_tab("/"))
  first.click("Edit event 3")
  first.press("escape")
  expect first.is_focused("Edit event 3")
  first.click(each("Add an event", "Edit the ticket"))
  second.click("Remove the ticket")
  first.click("Save")
  expect first.is_visible("That ticket has been removed.")
}

// Imports ticket 7 from a file, with these words as its subject, its customer and its event's note.
fn open_with_words(words: Str) -> BrowserTab {
  tab = open_tab("/")
  choose(tab, "Import…")
  text = "ticket,time,event,urgency,plan,customer,note\n"
    + "7,2026-04-07 09:00,opened,high,Business,\"{words}\",\"{words}\"\n"
    + "7,2026-04-07 09:30,customer_wrote,,,,\"{words}\"\n"
  tab.add_file("7.csv", "text/csv", text.bytes)
  tab.drop_files(css("textarea"), ["7.csv"])
  tab.click("Import")
  tab.click(css("tbody tr:first-child .link"))
  tab
}

fn add_full_stop(tab: BrowserTab, field: Str) {
  tab.press_in(field, "ctrl+end")
  tab.press(".")
}

// Ticket 7's subject, customer and note, as the histories' download has them.
fn downloaded_words(tab: BrowserTab) -> List<Text> {
  rows = csv.rows(histories_of(tab), ',').filter(row => row[0] == "7")
  [rows[0][6], rows[0][5], rows[1][6]].map(cell => csv.unescape_formula(cell))
}

test "adding a full stop to a note or a subject of three lines leaves it three lines" {
  words = "Please refund these orders:\n1042\n1043"
  tab = open_with_words(words)
  for (form, field) in [("Edit event 2", "Note"), ("Edit the ticket", "Subject")] {
    tab.click(form)
    add_full_stop(tab, field)
    tab.click("Save")
  }

  expect downloaded_words(tab) == ["{words}.", words, "{words}."]
}

test "every field for the customer's words shows their lines, and changes only what's typed" {
  set_time_limit(120s)
  words = each("a\r\n\r\nb", "\tat Main\n\tat run\n", "\n  =1, 2; 3 \n-- \nAnn ", "a\rb")
  tab = open_with_words(words)
  var expected: List<Text> = [words, words, words]
  fields = [
    ("Edit the ticket", "Subject"), ("Edit the ticket", "Customer"), ("Edit event 2", "Note"),
  ]
  for i, (form, field) in fields {
    tab.click(form)
    expect tab.value(field) == words.replace("\r\n", "\n").replace("\r", "\n")
    add_full_stop(tab, field)
    tab.click("Save")
    expected[i].add(".")
    expect downloaded_words(tab) == expected
  }
}

test "Enter saves a note of one line, and adds a line to one of several" {
  tab = open_with_words("a")
  tab.click("Edit event 2")
  add_full_stop(tab, "Note")
  tab.press("enter")
  tab.click("Edit event 2")
  tab.press_in("Note", "end")
  for key in ["shift+enter", "b", "enter", "c"] { tab.press(key) }
  tab.click("Save")
  expect downloaded_words(tab)[2] == "a.\nb\nc"
}
