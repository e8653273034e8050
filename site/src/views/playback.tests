import test_tabs { css, open_blank_tab, open_tab, wait }
import ./page_helpers { cards }

with test_tabs

test "stepping back shows the verdicts as they stood" {
  tab = open_tab("/")
  for _ in 0..4 { tab.click("Previous event") }
  expect tab.texts(css(".moment")) == ["Tue 7 Apr 15:00"]
  expect cards(tab)[1..] == [
    "Running, 0m of 6h, Due Wed 8 Apr 13:00",
    "Paused, 3h 30m of 16h, Due Thu 9 Apr 11:30 if resumed now",
  ]
  tab.click("Next event")
  expect cards(tab)[2] == "Running, 3h 30m of 16h, Due Thu 9 Apr 14:30"
  tab.click("Back to the end")
  expect cards(tab)[2] == "Missed, 9h 30m of 8h, Broken Wed 8 Apr 14:30"
}

test "the keys find the minute in which a promise breaks" {
  tab = open_tab("/")
  tab.press_in("Replay time", "shift+left")
  for _ in 0..30 { tab.press("left") }
  expect cards(tab)[2] == "Running, 8h of 8h, Due Wed 8 Apr 14:30"
  tab.press("right")
  expect cards(tab)[2] == "Missed, 8h 1m of 8h, Broken Wed 8 Apr 14:30"
  tab.press("home")
  tab.press("left")
  expect tab.texts(css(".moment")) == ["Thu 2 Apr 15:10"]
}

test "play starts at the opening, can be paused, and stops at the end" {
  tab = open_tab("/")
  tab.set_frame_rate(5)
  tab.click("Play")
  wait(1s)
  tab.click("Pause")
  paused_at = tab.texts(css(".moment"))
  wait(2s)
  expect paused_at[0].starts_with("Thu 2 Apr") and tab.texts(css(".moment")) == paused_at
  tab.click("Play")
  wait(15s)
  expect tab.texts(css(".moment")) == ["Wed 8 Apr 16:00"] and tab.is_visible("Play")
}

test "the playhead follows a drag, and stays where it's let go" {
  tab = open_tab("/")
  tab.point_at(css(".office .track"), 5.0, 5.0)
  tab.pointer_down()
  tab.point_at(css(".office .span", text: "Good Friday"), 5.0, 5.0)
  tab.pointer_up()
  tab.point_at(css(".office .span", text: "Easter Monday"), 5.0, 5.0)
  expect tab.has_text(css(".moment"), "Fri 3 Apr")
}

test "a touch that's canceled rewinds nothing" {
  tab = open_blank_tab()
  tab.add_touch_screen()
  tab.visit("/")
  tab.finger_down(css(".office .track"), 5.0, 5.0)
  expect tab.has_text(css(".moment"), "Thu 2 Apr")
  tab.cancel_touch()
  expect tab.texts(css(".moment")) == ["Wed 8 Apr 16:00"]
}
