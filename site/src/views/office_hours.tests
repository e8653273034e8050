import test_tabs { BrowserTab, css, open_tab }
import ./page_helpers { add_office, cards, ledger_column, open_with_new_york, pick, rename_office }

with test_tabs

fn open_hours() -> BrowserTab {
  tab = open_tab("/")
  tab.click("Office hours")
  tab
}

test "opening on Saturday, with a break, makes the first reply late" {
  tab = open_hours()
  tab.type("Saturday", "10-12, 13-14")
  tab.press("enter")
  expect tab.value("Saturday") == "10:00-12:00, 13:00-14:00"
  expect cards(tab)[0] == "Missed, 6h 30m of 4h, Broken Sat 4 Apr 13:10"
}

test "hours that run backward are turned down" {
  tab = open_hours()
  tab.type("Monday", "9-5")
  tab.press("enter")
  expect tab.has_text(css(".week [role=alert]"), "“9-5” wasn't used")
    and tab.value("Monday") == "09:00-17:00"
}

test "an office that never opens counts nothing" {
  tab = open_hours()
  for name in weekday_names { tab.type(name, "") }
  expect cards(tab)[0] == "Kept, 0m of 4h, No deadline within a year"
}

test "a holiday is removed, added back, and renamed by adding it again" {
  tab = open_hours()
  tab.click("Remove Good Friday, Fri 3 Apr 2026")
  expect cards(tab)[0] == "Missed, 11h 30m of 4h, Broken Fri 3 Apr 11:10"
  for name in ["Picnic", "Spring fair"] {
    tab.type("Date", "2026-04-03")
    tab.type("Occasion", name)
    tab.click("Add the holiday")
  }

  expect tab.texts(css(".holidays small")) == ["Fri 3 Apr 2026", "Mon 6 Apr 2026"]
  expect ledger_column(tab, 2)[2] == "Holiday: Spring fair"
}

test "moving the office to New York's zone makes the sample's first reply late" {
  tab = open_hours()
  pick(tab, "Time zone", "America/New_York")
  expect cards(tab)[0] == "Missed, 6h 50m of 4h, Broken Thu 2 Apr 14:10"
}

test "each office has its own week, holidays and zone, which outlast a reload" {
  tab = open_with_new_york()
  expect tab.value("Friday") == "09:00-17:00" and tab.is_visible("There are no holidays.")
  tab.type("Friday", "8-12")
  tab.type("Date", "2026-07-03")
  tab.click("Add the holiday")
  tab.reload()
  tab.click("Office hours")
  expect (tab.value("Friday"), tab.value("Time zone")) == ("09:00-17:00", "Europe/London")
  expect tab.texts(css(".holidays small")) == ["Fri 3 Apr 2026", "Mon 6 Apr 2026"]
  tab.type("Office to edit", "New York")
  expect (tab.value("Friday"), tab.value("Time zone")) == ("08:00-12:00", "America/New_York")
  expect tab.texts(css(".holidays small")) == ["Fri 3 Jul 2026"]
}

test "a blank or repeated name for an office is turned down" {
  (name, problem) = each(
    (" ", "An office needs a name."),
    ("main office", "There's already an office called Main office."),
  )
  tab = open_with_new_york()
  rename_office(tab, name)
  expect tab.texts(css(".rulebook [role=alert]")) == [problem]
  expect tab.value("Office's name") == "New York"
  add_office(tab, name)
  expect tab.texts(css("form + [role=alert]")) == [problem]
  expect tab.count(css(".rulebook option")) == 2
}

test "Undo takes back the adding, renaming and removing of an office" {
  tab = open_hours()
  expect not tab.is_visible("Remove Main office")
  rename_office(tab, "London")
  add_office(tab, "Leeds")
  tab.click("Remove Leeds")
  for name in ["London", "Leeds", "London"] {
    expect tab.value("Office's name") == name
    expect tab.is_visible("Office to edit") == (name == "Leeds")
    tab.click("Undo")
  }

  expect tab.value("Office's name") == "Main office"
}

test "adding an office, or removing one, moves no verdict" {
  tab = open_hours()
  add_office(tab, "Leeds")
  expect tab.is_visible("Your last change moved no verdict.")
  tab.type("Thursday", "")
  tab.click("Remove Leeds")
  expect tab.is_visible("Your last change moved no verdict.")
    and not tab.is_visible("Office to edit")
}
