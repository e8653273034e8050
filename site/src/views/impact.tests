import test_tabs { css, open_tab }
import ./page_helpers { choose }

with test_tabs

test "a change to a rule lists the verdicts that it moves, on every ticket" {
  tab = open_tab("/")
  tab.click("Edit Resolution")
  tab.type("Target of clause 2", "11h")
  tab.press("enter")
  expect tab.texts(css(".impact .link, .impact .badge"))
    == ["#1042 Resolution", "Missed", "Kept", "#1038 Resolution", "Missed", "Kept"]
  tab.click("#1038 Resolution")
  expect tab.texts(css(".replay h2")) == ["#1038 Reminders aren't being sent"]
  tab.type("Target of clause 2", "12h")
  tab.press("enter")
  expect tab.texts(css(".impact b")) == ["Your last change moved no verdict."]
  tab.click("Undo")
  expect tab.count(css(".impact b")) == 0
}

test "of 35 verdicts that move, 30 are listed and the rest are counted" {
  var rows = "ticket,time,event,urgency,plan\n"
  for i in 0..35 {
    rows.add("T{i},2026-04-07 09:00,opened,high,Business\nT{i},2026-04-07 11:30,solved,,\n")
  }

  tab = open_tab("/")
  choose(tab, "Import…")
  tab.paste(css("textarea"), rows)
  for step in ["Keep the other tickets that are here", "Import", "Edit First reply"] {
    tab.click(step)
  }

  tab.type("Target of clause 2", "3h")
  tab.press("enter")
  expect tab.texts(css(".impact b")) == ["Your last change moved 35 verdicts."]
  expect tab.count(css(".impact .link")) == 30
    and tab.texts(css(".impact li"))[30..] == ["And 5 more."]
  expect tab.texts(css(".scores .percent"))[..2] == ["100% kept", "None decided"]
}
