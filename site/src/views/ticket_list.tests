import test_tabs { css, open_tab, role, wait }
import ./page_helpers { cards, open_with_new_york, paste_and_import, rename_office, set_present }

with test_tabs

test "the list has each promise's score, and each ticket's worst verdict" {
  tab = open_tab("/")
  tab.click("All tickets (8)")
  expect tab.texts(css(".scores .percent")) == ["85% kept", "100% kept", "50% kept"]
  expect tab.texts(css(".scores .muted")) == [
    "6 kept · 1 missed · 1 still open",
    "3 kept · 0 missed · 0 still open",
    "3 kept · 3 missed · 1 still open",
  ]
  expect tab.texts(css("tbody .badge"))
    == ["Kept", "Missed", "Kept", "Missed", "Missed", "Missed", "Paused", "Running"]
}

test "a ticket is found by its customer, and opened" {
  tab = open_tab("/")
  tab.click("All tickets (8)")
  tab.type("Search", "orrery")
  wait(1s)
  expect tab.texts(css("tbody .tally")) == ["20m of 1h", "14h of 16h"]
  expect tab.texts(css("tbody td:nth-child(3)")) == ["Normal"]
  tab.click("#1040 Single sign-on fails for some staff")
  tab.click(page_helpers.card("Resolution"))
  expect tab.texts(css(".shares li")) == ["Counted 14h", "Set aside 16h", "Closed 16h"]
  tab.click("All tickets (8)")
  expect tab.value("Search") == "orrery"
}

test "another ticket starts at its own end, even if the last was playing" {
  tab = open_tab("/")
  tab.click("Play")
  tab.click("Next ticket")
  expect cards(tab)[..2] == [
    "Kept, 45m of 1h, Was due Sun 29 Mar 02:40",
    "Not started, –, Nothing has started this clock",
  ]
  tab.click("Previous ticket")
  tab.click("Previous ticket")
  expect cards(tab)[0] == "Running, 5h 40m of 8h, Due Fri 10 Apr 14:20"
}

test "tickets are listed and filtered by the office that has them now, whatever it's called" {
  tab = open_with_new_york()
  paste_and_import(tab, """
    ticket,time,event,urgency,plan,office
    7,2026-04-07 09:00,opened,normal,Business,
    7,2026-04-07 11:00,handed_over,,, new york 
    8,2026-04-07 09:00,opened,normal,Business,New York
    8,2026-04-07 11:00,handed_over,,,Main office
    """)
  offices = css("tbody td:nth-child(4)")
  expect tab.texts(offices) == ["New York"] + List.filled(9, Text("Main office"))
  (sheet, badge) =
    (tab.bounding_box(css(".ticket-list > .sheet")), tab.bounding_boxes(css("tbody .badge"))[0])
  expect badge.x + badge.width < sheet.x + sheet.width
  tab.click(css(".ticket-list button:not(th *)", text: "Office"))
  tab.click("New York")
  tab.press("escape")
  expect tab.texts(css("tbody .link")) == ["#7"]
  rename_office(tab, "Americas, 100%")
  expect tab.texts(css("tbody .link")) == ["#7"] and tab.texts(offices) == ["Americas, 100%"]
  tab.click("Reset")
  expect tab.count(offices) == 10
}

// The tickets' clocks run in office hours or around the clock, have no target, or are paused.
test "a ticket that isn't on the screen takes no more room as its clocks run on" {
  set_time_limit(120s)
  var rows = "ticket,time,event,urgency,plan\n"
  for i in 0..200 {
    rows.add("T{i},2026-04-07 09:00,opened,urgent,{["Business", "Enterprise", "Free"][i % 3]}\n")
    rows.add("T{i},2026-04-07 10:00,{["customer_wrote", "hold_began"][i % 2]},,\n")
  }

  tab = open_tab("/")
  paste_and_import(tab, rows)
  var sizes = List<Int>()
  for present in ["2026-04-14T12:00", "2028-06-01T12:00"] {
    set_present(tab, present)
    tab.reload()
    sizes.push(tab.memory())
  }

  expect tab.is_visible("All tickets (208)") and sizes[1] - sizes[0] < 1_000_000
}
