import test_tabs { BrowserTab, css, open_tab, role }
import ./page_helpers { cards, pick }

with test_tabs

fn edit_first_reply() -> BrowserTab {
  tab = open_tab("/")
  tab.click("Edit First reply")
  tab
}

test "a target's length and its hours both change the verdict" {
  tab = edit_first_reply()
  tab.type("Target of clause 3", "200m")
  tab.press("enter")
  expect cards(tab)[0] == "Missed, 3h 30m of 3h 20m, Broken Tue 7 Apr 10:30"
  tab.type("Hours of clause 3", "around the clock")
  expect cards(tab)[0] == "Missed, 115h 30m of 3h 20m, Broken Thu 2 Apr 18:30"
}

test "a target that can't be read is turned down" {
  tab = edit_first_reply()
  tab.type("Target of clause 3", each("soon", "0m", "1001h", ""))
  tab.press("enter")
  expect tab.has_text(css(".clause [role=alert]"), "wasn't used")
    and tab.value("Target of clause 3") == "4h"
  expect tab.is_disabled("Undo")
}

test "the reason for refusing a target goes below its row, and doesn't squeeze it" {
  tab = edit_first_reply()
  tab.type("Target of clause 1", "soon")
  tab.press("enter")
  field = tab.bounding_boxes(css(".target > input"))[0]
  reason = tab.bounding_boxes(css(".target > [role=alert]"))[0]
  expect reason.x == field.x and reason.y >= field.y + field.height
}

test "a new clause is out of reach until it's moved up" {
  tab = edit_first_reply()
  tab.click("Add a clause")
  pick(tab, "Plans of clause 5", "Business")
  pick(tab, "Urgencies of clause 5", "Normal")
  expect tab.is_visible("No ticket reaches this clause. Move it up.")
  tab.press_in(css(".clauses > li:nth-child(5) > button"), "space")
  for key in ["up", "up", "space"] { tab.press(key) }
  expect not tab.is_visible("No ticket reaches this clause. Move it up.")
  expect cards(tab)[0] == "Kept, 3h 30m of 8h, Was due Tue 7 Apr 15:10"
}

test "the grid shows each target, a plan that's typed in, and the gaps" {
  tab = edit_first_reply()
  tab.type("Plans of clause 1", "Gold")
  tab.press("enter")
  tab.click("Remove clause 4")
  expect tab.texts(css(".coverage tbody td")).join("|")
    == "Business|4h|4h|2h|2h|Enterprise|4h|4h|2h|1h 24/7|"
      + "Free|none|none|none|none|Gold|none|none|none|1h 24/7"
}
