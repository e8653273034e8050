import test_tabs { css, open_tab, wait }
import ./page_helpers { cards }

with test_tabs

test "the list has each promise's score, and each ticket's worst verdict" {
  tab = open_tab("/")
  tab.click("All tickets (8)")
  expect tab.texts(css(".scores .percent")) == ["85% kept", "100% kept", "50% kept"]
  expect tab.texts(css(".scores .muted")) == [
    "6 kept · 1 missed · 1 still open",
    "3 kept · 0 missed · 0 still open",
    "3 kept · 3 missed · 1 still open",
  ]
  expect tab.texts(css("tbody .badge"))
    == ["Kept", "Missed", "Kept", "Missed", "Missed", "Missed", "Paused", "Running"]
}

test "a ticket is found by its customer, and opened" {
  tab = open_tab("/")
  tab.click("All tickets (8)")
  tab.type("Search", "orrery")
  wait(1s)
  expect tab.texts(css("tbody .tally")) == ["20m of 1h", "14h of 16h"]
  expect tab.texts(css("tbody td:nth-child(3)")) == ["Normal"]
  tab.click("#1040 Single sign-on fails for some staff")
  tab.click(page_helpers.card("Resolution"))
  expect tab.texts(css(".shares li")) == ["Counted 14h", "Set aside 16h", "Closed 16h"]
  tab.click("All tickets (8)")
  expect tab.value("Search") == "orrery"
}

test "another ticket starts at its own end, even if the last was playing" {
  tab = open_tab("/")
  tab.click("Play")
  tab.click("Next ticket")
  expect cards(tab)[..2] == [
    "Kept, 45m of 1h, Was due Sun 29 Mar 02:40",
    "Not started, –, Nothing has started this clock",
  ]
  tab.click("Previous ticket")
  tab.click("Previous ticket")
  expect cards(tab)[0] == "Running, 5h 40m of 8h, Due Fri 10 Apr 14:20"
}
