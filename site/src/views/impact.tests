import test_tabs { css, open_tab }

with test_tabs

test "a change to a rule lists the verdicts that it moves, on every ticket" {
  tab = open_tab("/")
  tab.click("Edit Resolution")
  tab.type("Target of clause 2", "11h")
  tab.press("enter")
  expect tab.texts(css(".impact .link, .impact .badge"))
    == ["#1042 Resolution", "Missed", "Kept", "#1038 Resolution", "Missed", "Kept"]
  tab.click("#1038 Resolution")
  expect tab.texts(css(".replay h2")) == ["#1038 Reminders aren't being sent"]
  tab.type("Target of clause 2", "12h")
  tab.press("enter")
  expect tab.texts(css(".impact b")) == ["Your last change moved no verdict."]
  tab.click("Undo")
  expect tab.count(css(".impact b")) == 0
}
