import test_tabs { css, open_tab, wait }
import ./page_helpers { cards, open_ticket, paste_and_import, replaying, set_present }

with test_tabs

test "an open ticket is judged at the present, which can't be before the latest event" {
  tab = open_ticket("#1048 How do I change my logo?")
  set_present(tab, "2026-04-09T09:00")
  expect tab.has_text(css(".problem"), "before the latest event, on Thu 9 Apr 16:00")
  tab.type("Replay open tickets up to", "2026-04-11T09:00")
  tab.click("Save")
  expect tab.is_visible("As of 11 Apr 2026, 09:00")
  expect cards(tab)[0] == "Missed, 10h 40m of 8h, Broken Fri 10 Apr 14:20"
}

test "the page says so when a replay is cut off after two years" {
  tab = open_ticket("#1048 How do I change my logo?")
  expect not tab.is_visible(css(".cut-off"))
  set_present(tab, "2099-01-01T09:00")
  expect tab.is_visible(css(".cut-off"))
}

test "taking away one ticket's latest event erases no miss on another" {
  tab = open_tab("/")
  tab.click("Add an event")
  tab.type("When", "2026-04-14T09:30")
  tab.click("Save")
  tab.click(each("Remove event 10", "Remove the ticket"))
  tab.click("Previous ticket")
  expect tab.texts(css(".replay h2")) == ["#1048 How do I change my logo?"]
  expect cards(tab)[0] == "Missed, 19h 10m of 8h, Broken Fri 10 Apr 14:20"
}

test "a present that a mistyped event moved on can be put back" {
  tab = open_tab("/")
  tab.click("Add an event")
  tab.type("When", "2026-05-14T09:30")
  for step in ["Save", "Remove event 10"] { tab.click(step) }
  expect tab.is_visible("As of 14 May 2026, 09:30")
  set_present(tab, "2026-04-10T12:00")
  expect tab.is_visible("As of 10 Apr 2026, 12:00")
}

test "a deadline that falls just after a ticket's first year is missed like any other" {
  tab = replaying(open_tab("/"), """
    ticket,time,event,urgency,plan
    7,2025-01-07 09:30,opened,normal,Business
    7,2025-01-07 10:00,asked_customer,,
    7,2026-01-07 14:00,customer_wrote,,
    """)
  expect cards(tab)[2].starts_with("Missed") and cards(tab)[2].ends_with("Broken Fri 9 Jan 13:30")
}

test "an event that moves the present says so, and Undo puts it back" {
  tab = open_tab("/")
  tab.click("Add an event")
  tab.type("When", "2026-05-14T09:30")
  tab.click("Save")
  expect tab.is_visible(
    "The present has moved to 14 May 2026, 09:30. Undo or “As of” puts it back."
  )
  tab.click("Undo")
  tab.click("Previous ticket")
  expect tab.is_visible("As of 10 Apr 2026, 12:00") and cards(tab)[0].starts_with("Running")
  wait(30s)
  tab.click("Next ticket")
  tab.click("Add an event")
  tab.type("When", "2026-04-09T09:30")
  tab.click("Save")
  expect tab.count(css(".history li")) == 10 and not tab.is_visible(css(".toast"))
}

// For each way to save an event or a ticket: the clicks that open its form, and its field of time.
const saves: List<(List<Text>, Text)> = [
  (["Add an event"], "When"),
  (["Edit event 9"], "When"),
  (["New ticket"], "Opened"),
  (["New ticket", "Save", "Edit the ticket"], "Opened"),
]

// The present starts at noon. The times are before it, at it, after it, and then back again.
test "any save says where the present has gone, just when it has moved" {
  set_time_limit(120s)
  (steps, field) = saves[each(0..saves.size)]
  tab = open_tab("/")
  for (time, has_moved) in [("11:59", false), ("12:00", false), ("12:01", true), ("11:00", false)] {
    for step in steps { tab.click(step) }
    tab.type(field, "2026-04-10T{time}")
    tab.click("Save")
    expect not tab.is_visible(css("dialog"))
    expect tab.count(css(".toast")) == if has_moved { 1 } else { 0 }
    if has_moved {
      expect tab.has_text(css(".toast"), "The present has moved to 10 Apr 2026, {time}.")
      expect tab.is_visible("As of 10 Apr 2026, {time}")
      wait(30s)
    }
  }
}

test "an import that keeps the other tickets says where the present has gone, if it has moved" {
  (time, has_moved) = each(("2026-05-14 09:30", true), ("2026-04-10 12:00", false))
  tab = open_tab("/")
  paste_and_import(tab, "ticket,time,event,urgency,plan\n7,{time},opened,normal,Business")
  expect tab.is_visible("Imported 1 ticket.")
  expect tab.count(css(".toast")) == if has_moved { 2 } else { 1 }
  expect has_moved
    == tab.is_visible("The present has moved to 14 May 2026, 09:30. Undo or “As of” puts it back.")
}
