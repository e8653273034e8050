import test_tabs { BrowserTab, css, open_tab, role }

pub fn card(name: Str) -> Text { css(".verdict-card b", text: name) }

// Each promise's verdict, count and deadline.
pub fn cards(tab: BrowserTab) -> List<Text> {
  parts = tab.texts(css(".verdict-card .badge, .verdict-card .count, .verdict-card small"))
  List.filled_by(parts.size / 3, i => parts[3 * i..3 * i + 3].join(", "))
}

// Columns count from 1.
pub fn ledger_column(tab: BrowserTab, column: Int) -> List<Text> {
  tab.texts(css(".ledger tbody td:nth-child({column})"))
}

pub fn open_ticket(title: Str) -> BrowserTab {
  tab = open_tab("/")
  tab.click("All tickets (8)")
  tab.click(title)
  tab
}

pub fn pick(tab: BrowserTab, field: Str, phrase: Str) {
  tab.type(field, phrase)
  tab.click(role(:option, phrase))
  tab.press("escape")
}

pub fn choose(tab: BrowserTab, item: Str) {
  tab.click("File")
  tab.click(item)
}

pub fn paste_and_import(tab: BrowserTab, text: Str) {
  choose(tab, "Import…")
  tab.paste(css("textarea"), text)
  tab.click(css("dialog .primary"))
}

// Downloads the verdicts. For each round of a clock such as "7,Resolution", this gives its verdict,
// start, deadline and count.
pub fn rounds(tab: BrowserTab, clock: Str) -> List<Text> {
  choose(tab, "Download the verdicts (CSV)")
  rows = (tab.downloads().last()?.text() else "").lines().filter(row => row.starts_with("{clock},"))
  rows.map(row => row.split(',').list()[3..7].join(", "))
}

pub fn add_office(tab: BrowserTab, name: Str) {
  tab.click("Office hours")
  tab.type("New office", name)
  tab.click("Add the office")
}

// The sample, with a second office that's open from 14:00 to 22:00 by London's clock in April.
pub fn open_with_new_york() -> BrowserTab {
  tab = open_tab("/")
  add_office(tab, "New York")
  pick(tab, "Time zone", "America/New_York")
  tab
}

// Renames the office that's being edited.
pub fn rename_office(tab: BrowserTab, name: Str) {
  tab.type("Office's name", name)
  tab.press("enter")
}

// `time` is such as "2027-01-08T12:00".
pub fn set_present(tab: BrowserTab, time: Str) {
  tab.click("Set the present")
  tab.type("Replay open tickets up to", time)
  tab.click("Save")
}
