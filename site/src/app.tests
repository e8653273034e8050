import test_tabs { css, open_blank_tab, open_tab }

with test_tabs

test "the first visit shows the sample's first ticket" {
  tab = open_tab("/")
  expect tab.texts(css(".replay h2")) == ["#1042 Invoices export with the wrong tax rate"]
  expect tab.is_visible("Harbor & Finch · Business plan · opened Thu 2 Apr 2026, 15:10 BST")
}

test "each screen fits a phone" {
  tab = open_blank_tab()
  tab.resize(390, 800)
  tab.visit("/")
  expect not tab.overflows_horizontally(css(".scroller"))
  for step in ["Replay", "All tickets (8)", "Rules", "Edit Resolution", "Office hours"] {
    tab.click(step)
    expect not tab.overflows_horizontally(css("html"))
      and not tab.overflows_horizontally(css("main"))
    if tab.is_visible(css(".rulebook")) { expect not tab.overflows_horizontally(css(".rulebook")) }
  }
}

test "saved work that can't be read is reported" {
  tab = open_tab("/")
  tab.store(:local, "casebook", "[1]")
  expect tab.texts(css(".alert")) == [
    "Your saved work couldn't be read, so this is the sample. "
      + "The File menu offers your work as a download, now or later.",
  ]
}

test "with no promises, a ticket still shows its history" {
  tab = open_tab("/")
  for name in ["First reply", "Next reply", "Resolution"] {
    tab.click("Edit {name}")
    tab.click("Remove this promise")
  }

  expect tab.has_text(css(".empty"), "There are no promises yet.")
    and tab.count(css(".history li")) == 9
  for step in ["File", "Go back to the sample", "Replace everything"] { tab.click(step) }
  expect tab.count(css(".verdict-card")) == 3
}

test "the page survives random use" {
  set_time_limit(120s)
  tab = open_tab("/")
  tab.click(each("Edit Resolution", "Office hours", "Small print"))
  tab.run_random_steps(60)
}

// For each form: the clicks that open it, one of its fields, and something to type there.
const fillings: List<(List<Text>, Text, Text)> = [
  (["Add an event"], "Note", "Typed"),
  (["Edit event 2"], "Note", "Typed"),
  (["Edit the ticket"], "Subject", "Typed"),
  (["New ticket"], "Subject", "Typed"),
  (["Set the present"], "Replay open tickets up to", "2026-05-01T09:00"),
  (["File", "Import…"], "Paste CSV, or drop a file here", "Typed"),
  (["Office hours"], "Occasion", "Typed"),
  (["Office hours"], "New office", "Typed"),
]

test "every form keeps what's typed while the layout changes, or another tab removes the ticket" {
  set_time_limit(120s)
  (steps, field, typed) = fillings[each(0..fillings.size)]
  tab = open_tab("/")
  tab.resize(1400, 900)
  for step in steps { tab.click(step) }
  tab.type(field, typed)
  for width in [820, 1400] { tab.resize(width, 900) }
  expect tab.is_visible(field) and tab.value(field).starts_with(typed)
  open_tab("/").click("Remove the ticket")
  expect tab.is_visible(field) and tab.value(field).starts_with(typed)
}

test "a promise's name that's half typed survives turning a tablet, and turning it back" {
  tab = open_tab("/")
  tab.resize(1400, 900)
  for step in ["All tickets (8)", "Edit Resolution"] { tab.click(step) }
  tab.press_in("Name", "end")
  tab.press("x")
  for width in [820, 1400] { tab.resize(width, 900) }
  expect tab.value("Name") == "Resolutionx" and tab.is_visible(css(".scores"))
  tab.click("Done with Resolution")
  tab.reload()
  expect tab.is_visible("Edit Resolutionx")
}

// For each editor of the rules: the click that opens it, and all of its fields for text.
const rule_fields: List<(Text, List<Text>)> = [
  (
    "Add a promise",
    [
      "Name",
      "Starts when",
      "Pauses while",
      "After a pause, leave at least",
      "Stops when",
      "Restarts from zero when",
      "Plans of clause 1",
      "Urgencies of clause 1",
      "Target of clause 1",
    ],
  ),
  (
    "Office hours",
    [
      "New office", "Office's name", "Monday", "Tuesday", "Wednesday", "Thursday", "Friday",
      "Saturday", "Sunday", "Time zone", "Occasion",
    ],
  ),
]

// "9-" is no target, shift or zone yet, so it can only survive in its field.
test "typing goes on in every field of the rules while the layout changes, either way" {
  set_time_limit(120s)
  (editor, fields) = rule_fields[each(0..rule_fields.size)]
  (width, other_width) = each((1180, 1179), (820, 1400))
  tab = open_tab("/")
  tab.resize(width, 900)
  if width < 1180 { tab.click("Rules") }
  tab.click(editor)
  expect tab.count(css(".rulebook input:not([type=checkbox], [type=date])")) == fields.size
  for field in fields {
    tab.type(field, "9")
    tab.resize(other_width, 900)
    tab.press("-")
    tab.resize(width, 900)
    expect tab.is_focused(field) and tab.value(field) == "9-"
    tab.press("escape")
  }
}

// No handler hears of a date until it's whole.
test "half a holiday's date survives a change of layout, even once the focus has left the rules" {
  tab = open_tab("/")
  tab.resize(1400, 900)
  tab.click("Office hours")
  tab.focus("Date")
  for key in ["0", "5", "0", "5"] { tab.press(key) }
  tab.focus("File")
  tab.resize(820, 900)
  expect tab.is_visible(css(".replay")) and not tab.is_visible("Date")
  tab.resize(1400, 900)
  tab.focus("Date")
  for key in ["right", "right", "2", "0", "2", "6"] { tab.press(key) }
  expect tab.value("Date") == "2026-05-05"
}

test "a rulebook that was shut in a wide window doesn't shut again on what's being typed" {
  tab = open_tab("/")
  tab.resize(1400, 900)
  tab.press_in(css("[role=separator][aria-label=Rulebook]"), "enter")
  expect not tab.is_visible("Office hours")
  tab.resize(820, 900)
  for step in ["Rules", "Office hours"] { tab.click(step) }
  tab.type("Monday", "9-")
  tab.resize(1400, 900)
  expect tab.is_visible("Monday") and tab.value("Monday") == "9-"
}
