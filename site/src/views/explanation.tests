import test_tabs { css, open_tab }
import ./page_helpers { card, cards, copied, ledger_column, story }

with test_tabs

test "the cards give each promise's verdict" {
  expect cards(open_tab("/")) == [
    "Kept, 3h 30m of 4h, Was due Tue 7 Apr 11:10",
    "Kept, 5h 15m of 6h, Was due Wed 8 Apr 13:00",
    "Missed, 9h 30m of 8h, Broken Wed 8 Apr 14:30",
  ]
}

test "the customer's wait is set against the count" {
  tab = open_tab("/")
  tab.click(card("First reply"))
  expect tab.texts(css(".sides dd")) == ["115h 30m", "3h 30m"]
  expect tab.texts(css(".shares li")) == ["Counted 3h 30m", "Closed 64h", "Holiday 48h"]
  expect tab.has_text(
    css(".story"),
    "The promise of 4h of office hours was kept, with 30m to spare.",
  )
}

test "the ledger gives the reason for every pause" {
  tab = open_tab("/")
  tab.click(card("Resolution"))
  expect ledger_column(tab, 1)[7..9] == ["Tue 7 Apr 10:40", "Tue 7 Apr 11:30"]
  expect ledger_column(tab, 2)[7..10] == [
    "Paused: Waiting for the customer",
    "Paused: Waiting for the customer and waiting for a supplier",
    "Paused: Waiting for a supplier",
  ]
  expect ledger_column(tab, 3)[7..] == ["50m", "3h 30m", "19h", "1h", "3h 30m", "1h 30m"]
  expect ledger_column(tab, 4)[9..] == ["3h 30m", "4h 30m", "8h", "9h 30m"]
}

test "an earlier round can be looked at, and the copy has them all" {
  tab = open_tab("/")
  tab.click(card("Next reply"))
  expect tab.texts(css(".sides dd")) == ["21h 15m", "5h 15m"]
  tab.click("Round 1 Kept")
  expect tab.texts(css(".sides dd")) == ["71h 10m", "1h 40m"]
  text = copied(tab)
  expect text.contains("In all: 1h 40m of 6h.") and text.contains("In all: 5h 15m of 6h.")
}

test "a change of the office's clocks is pointed out" {
  tab = open_tab("/")
  expect not tab.has_text(css(".story"), "Daylight saving")
  tab.click("Next ticket")
  expect tab.has_text(css(".story"), "Daylight saving")
    and tab.texts(css(".sides dd")) == ["45m", "45m"]
}

test "the parts of an explanation's bar are in proportion to their hours" {
  parts = open_tab("/").bounding_boxes(css(".share-bar > span"))
  whole = parts[0].width + parts[1].width + parts[2].width
  expect parts.map(part => (115.5 * part.width / whole).to_fixed(1)) == ["3.5", "64.0", "48.0"]
}

test "a copy that's made while rewound doesn't pass for the final verdict" {
  tab = page_helpers.open_ticket("#1044 Uploads stop at 99%")
  tab.click(card("Resolution"))
  expect cards(tab)[2].starts_with("Missed")
  tab.click(css(".history .link", text: "Wed 8 Apr 14:00"))
  expect copied(tab).lines()[0] == "Ticket 1044, Resolution: Kept, as of Wed 8 Apr 2026, 14:00"
}

test "every copy gives the verdict that's shown, and the minute that it's for" {
  set_time_limit(120s)
  tab = open_tab("/")
  for _ in 0..each(0..8) { tab.click("Next ticket") }
  tab.click(card("Resolution"))
  loop {
    heading = copied(tab).lines()[0]
    (verdict, moment) = (tab.texts(css(".verdict-card .badge"))[2], tab.texts(css(".moment"))[0])
    expect heading.replace(" 2026,", "").ends_with("Resolution: {verdict}, as of {moment}")
    if tab.is_disabled("Previous event") { break }
    tab.click("Previous event")
  }
}

test "each kept round says when it was due, in its explanation and in the copy" {
  (first, second) = ("It was due on Tue 7 Apr 15:00.", "It was due on Wed 8 Apr 13:00.")
  tab = open_tab("/")
  tab.click(card("Next reply"))
  expect tab.has_text(css(".story"), second)
  tab.click("Round 1 Kept")
  expect tab.has_text(css(".story"), first) and not tab.has_text(css(".story"), second)
  text = copied(tab)
  expect text.contains(first) and text.contains(second)
}

test "a paused round gives no deadline" {
  tab = page_helpers.open_ticket("#1047 Move our data to the EU region")
  tab.click(card("Resolution"))
  for text in [story(tab), copied(tab)] {
    expect text.contains("stood paused") and not text.contains("due")
  }
}

test "the two times at 01:30, as the clocks go back, have their offsets in the download and the copy" {
  tab = open_tab("/")
  page_helpers.paste_and_import(tab, """
    ticket,time,event,urgency,plan
    7,2026-10-25 01:30+01:00,opened,urgent,Enterprise
    7,2026-10-25 01:45+00:00,agent_replied,,
    """)
  expect page_helpers.rounds(tab, "7,First reply")
    == ["Missed, 2026-10-25 01:30+0100, 2026-10-25 01:30+0000, 75"]
  expect page_helpers.rounds(tab, "7,Resolution")
    == ["Running, 2026-10-25 01:30+0100, 2026-10-26 00:30, 75"]
  tab.click("#7")
  expect copied(tab).contains("Sun 25 Oct 01:30+0100 to Sun 25 Oct 01:30+0000: 1h, counted.")
}
