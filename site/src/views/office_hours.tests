import test_tabs { BrowserTab, css, open_tab }
import ./page_helpers { cards, ledger_column, pick }

with test_tabs

fn open_hours() -> BrowserTab {
  tab = open_tab("/")
  tab.click("Office hours")
  tab
}

test "opening on Saturday, with a break, makes the first reply late" {
  tab = open_hours()
  tab.type("Saturday", "10-12, 13-14")
  tab.press("enter")
  expect tab.value("Saturday") == "10:00-12:00, 13:00-14:00"
  expect cards(tab)[0] == "Missed, 6h 30m of 4h, Broken Sat 4 Apr 13:10"
}

test "hours that run backward are turned down" {
  tab = open_hours()
  tab.type("Monday", "9-5")
  tab.press("enter")
  expect tab.has_text(css(".week [role=alert]"), "“9-5” wasn't used")
    and tab.value("Monday") == "09:00-17:00"
}

test "an office that never opens counts nothing" {
  tab = open_hours()
  for name in weekday_names { tab.type(name, "") }
  expect cards(tab)[0] == "Kept, 0m of 4h, No deadline within a year"
}

test "a holiday is removed, added back, and renamed by adding it again" {
  tab = open_hours()
  tab.click("Remove Good Friday, Fri 3 Apr 2026")
  expect cards(tab)[0] == "Missed, 11h 30m of 4h, Broken Fri 3 Apr 11:10"
  for name in ["Picnic", "Spring fair"] {
    tab.type("Date", "2026-04-03")
    tab.type("Occasion", name)
    tab.click("Add the holiday")
  }

  expect tab.texts(css(".holidays small")) == ["Fri 3 Apr 2026", "Mon 6 Apr 2026"]
  expect ledger_column(tab, 2)[2] == "Holiday: Spring fair"
}

test "in New York, the same ticket came in the morning" {
  tab = open_hours()
  pick(tab, "Time zone", "America/New_York")
  expect cards(tab)[0] == "Missed, 6h 50m of 4h, Broken Thu 2 Apr 14:10"
}
