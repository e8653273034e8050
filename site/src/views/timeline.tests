import test_tabs { css, open_tab }
import ./page_helpers

with test_tabs

test "each clock has its counted time and its deadline" {
  tab = open_tab("/")
  expect tab.texts(css(".clock .kind-counted"))
    == ["1h 50m", "1h 40m", "1h 40m", "2h", "3h 15m", "1h 50m", "1h 40m", "1h", "3h 30m"]
  expect tab.texts(css(".clock .deadline span"))
    == ["Was due Tue 7 Apr 11:10", "Was due Wed 8 Apr 13:00", "Broken Wed 8 Apr 14:30"]
  expect tab.attribute(css(".clock .kind-late"), "data-tip")
    == "Counted late: Toward 8h of office hours · Wed 8 Apr 14:30 to Wed 8 Apr 16:00 · 1h 30m"
}

test "the lanes show the holidays, the urgency and the holds" {
  tab = open_tab("/")
  expect tab.texts(css(".office .kind-holiday")) == ["Good Friday", "Easter Monday"]
  expect tab.texts(css(".urgency .span")) == ["Normal", "High"]
  expect tab.texts(css(".hold .lane-name"))
    == ["Waiting for the customer", "Waiting for a supplier"]
}

test "true to scale, the late time runs from the deadline to the last pin" {
  tab = open_tab("/")
  tab.click("True to scale")
  track = tab.bounding_box(css(".office .track"))
  late = tab.bounding_box(css(".clock .kind-late"))
  deadline = tab.bounding_box(css(".clock .deadline.broken"))
  pin = tab.bounding_box(css(".pins .pin", text: "9"))

  // The ticket was open for 6 days and 50 minutes, of which the last 90 minutes were late.
  expect (late.width - track.width * 90.0 / 8690.0).abs() < 0.5
  expect (deadline.x + deadline.width / 2.0 - late.x).abs() < 1.0
  expect (pin.x + pin.width / 2.0 - late.x - late.width).abs() < 1.0
}

test "zooming to a round makes it fill the chart, as far as its deadline" {
  tab = page_helpers.open_ticket("#1038 Reminders aren't being sent")
  tab.click("True to scale")
  tab.click("Zoom to First reply")
  expect tab.texts(css(".pins .pin")) == ["1", "2"] and tab.texts(css(".day")) == ["Mon 30"]
  track = tab.bounding_box(css(".office .track"))
  counted = tab.bounding_boxes(css(".clock .kind-counted"))[0]
  expect (counted.width - track.width * 45.0 / 120.0).abs() < 0.5
}

test "each hold is drawn over its whole length, where they overlap too" {
  tab = open_tab("/")
  expect tab.attribute(css(".urgency + .hold .held"), "data-tip")
    == "Waiting for the customer · Tue 7 Apr 10:40 to Tue 7 Apr 15:00 · 4h 20m"
  expect tab.attribute(css(".hold + .hold .held"), "data-tip")
    == "Waiting for a supplier · Tue 7 Apr 11:30 to Wed 8 Apr 10:00 · 22h 30m"
}
