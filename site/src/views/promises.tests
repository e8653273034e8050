import test_tabs { css, open_tab }
import ./page_helpers { cards, open_ticket, paste_and_import, pick, rounds }

with test_tabs

test "dropping a pause brings the deadline forward, and Undo puts it back" {
  tab = open_tab("/")
  tab.click("Edit Resolution")
  tab.click("Remove: waiting for a supplier")
  expect cards(tab)[2] == "Missed, 12h 30m of 8h, Broken Wed 8 Apr 11:30"
  tab.click("Undo")
  expect cards(tab)[2] == "Missed, 9h 30m of 8h, Broken Wed 8 Apr 14:30" and tab.is_disabled("Undo")
  tab.press("ctrl+shift+z")
  tab.reload()
  expect cards(tab)[2] == "Missed, 12h 30m of 8h, Broken Wed 8 Apr 11:30"
  expect tab.is_visible("while waiting for the customer or on an agreed hold")
}

test "a rise in urgency can restart the clock, or leave its target alone" {
  tab = open_tab("/")
  tab.click("Edit Resolution")
  tab.click("A change of urgency chooses the target afresh")
  expect cards(tab)[2] == "Kept, 9h 30m of 16h, Was due Thu 9 Apr 14:30"
  pick(tab, "Restarts from zero when", "its urgency is raised")
  expect cards(tab)[2] == "Kept, 5h of 8h, Was due Thu 9 Apr 11:00"
  tab.click(page_helpers.card("Resolution"))
  expect tab.texts(css("[aria-label=Rounds] .badge")) == ["Restarted", "Kept"]
}

test "a restart after a miss leaves the miss on the card" {
  tab = open_ticket("#1038 Reminders aren't being sent")
  tab.click("Edit Resolution")
  pick(tab, "Restarts from zero when", "the customer writes")
  expect cards(tab)[2] == "Missed, 9h 40m of 8h, Broken Tue 31 Mar 09:20"
  tab.click(page_helpers.card("Resolution"))
  expect tab.texts(css("[aria-label=Rounds] .badge")) == ["Missed", "Kept"]
}

test "solving can pause a clock that it doesn't stop" {
  tab = open_ticket("#1044 Uploads stop at 99%")
  tab.click("Edit Resolution")
  tab.click("Remove: it's solved")
  expect cards(tab)[2] == "Missed, 26h 30m of 16h, Broken Thu 9 Apr 09:30"
  pick(tab, "Pauses while", "marked solved")
  expect cards(tab)[2] == "Missed, 18h 30m of 16h, Broken Thu 9 Apr 13:30"
}

test "a reopened ticket can be given a new round" {
  tab = open_ticket("#1044 Uploads stop at 99%")
  expect cards(tab)[2] == "Missed, 18h 30m of 16h, Broken Thu 9 Apr 13:30"
  tab.click("Edit Resolution")
  tab.click("A stopped clock keeps its count when it's started again")
  expect cards(tab)[2] == "Kept, 6h of 16h, Was due Mon 13 Apr 10:00"
}

test "a promise is added, built and removed" {
  tab = open_tab("/")
  tab.click("Add a promise")
  tab.type("Name", "Supplier")
  tab.click("Remove: the ticket is opened")
  expect tab.is_visible("Nothing starts this clock.")
  pick(tab, "Starts when", "it's sent to a supplier")
  pick(tab, "Stops when", "a supplier answers")
  expect cards(tab)[3] == "Kept, 6h 30m of 8h, Was due Wed 8 Apr 11:30"
  tab.type("Name", " ")
  tab.press("enter")
  expect tab.value("Name") == "Supplier"
  tab.click("Remove this promise")
  expect cards(tab).size == 3
}

test "two tabs see each other's changes, and neither can undo the other's" {
  (first, second) = (open_tab("/"), open_tab("/"))
  first.click("Add a promise")
  second.click("Add a promise")
  expect cards(first).size == 5 and first.is_disabled("Undo")
  second.click("Undo")
  expect cards(first).size == 4 and second.is_disabled("Undo")
}

test "a second end of an agreed hold doesn't restart the clock" {
  tab = open_tab("/")
  tab.click("Edit First reply")
  pick(tab, "Restarts from zero when", "an agreed hold ends")
  paste_and_import(tab, """
    ticket,time,event,urgency,plan
    7,2026-04-07 09:00,opened,normal,Business
    7,2026-04-07 09:30,hold_began,,
    7,2026-04-07 10:00,hold_ended,,
    7,2026-04-07 13:00,hold_ended,,
    7,2026-04-07 16:00,agent_replied,,
    """)
  expect rounds(tab, "7,First reply") == [
    "Restarted, 2026-04-07 09:00, 2026-04-07 13:00, 60",
    "Missed, 2026-04-07 10:00, 2026-04-07 14:00, 360",
  ]
  tab.click("#7")
  expect tab.texts(css(".history b")).count(label => label == "Agreed hold ended") == 2
}

test "a second start of an agreed hold doesn't restart the clock" {
  tab = open_tab("/")
  tab.click("Edit First reply")
  pick(tab, "Restarts from zero when", "an agreed hold begins")
  paste_and_import(tab, """
    ticket,time,event,urgency,plan
    7,2026-04-07 09:00,opened,normal,Business
    7,2026-04-07 09:30,hold_began,,
    7,2026-04-07 12:00,hold_began,,
    7,2026-04-07 15:00,agent_replied,,
    """)
  expect rounds(tab, "7,First reply") == [
    "Restarted, 2026-04-07 09:00, 2026-04-07 13:00, 30",
    "Missed, 2026-04-07 09:30, 2026-04-07 13:30, 330",
  ]
}

test "a promise warns of an event that both stops and restarts it, and of having no clause" {
  both = "The same event both stops and restarts this clock. A running clock will stop."
  tab = open_tab("/")
  for step in ["All tickets (8)", "Edit Resolution"] { tab.click(step) }
  pick(tab, "Restarts from zero when", "it's solved")
  expect tab.is_visible(both) and tab.is_visible("Your last change moved no verdict.")
  for number in [3, 2, 1] { tab.click("Remove clause {number}") }
  expect tab.is_visible(both) and tab.is_visible("There's no clause, so no ticket has a target.")
  expect tab.texts(css(".scores .percent"))[2] == "None decided"
  expect tab.texts(css(".scores .muted"))[2] == "0 kept · 0 missed · 0 still open"
}
