import test_tabs { BrowserTab, css, open_tab, role }

pub fn card(name: Str) -> Text { css(".verdict-card b", text: name) }

// Each promise's verdict, count and deadline.
pub fn cards(tab: BrowserTab) -> List<Text> {
  parts = tab.texts(css(".verdict-card .badge, .verdict-card .count, .verdict-card small"))
  List.filled_by(parts.size / 3, i => parts[3 * i..3 * i + 3].join(", "))
}

// Columns count from 1.
pub fn ledger_column(tab: BrowserTab, column: Int) -> List<Text> {
  tab.texts(css(".ledger tbody td:nth-child({column})"))
}

pub fn story(tab: BrowserTab) -> Text { tab.texts(css(".story"))[0] }

pub fn copied(tab: BrowserTab) -> Text {
  tab.click("Copy for the customer")
  tab.copied() else panic("nothing was copied")
}

pub fn open_ticket(title: Str) -> BrowserTab {
  tab = open_tab("/")
  tab.click("All tickets (8)")
  tab.click(title)
  tab
}

pub fn pick(tab: BrowserTab, field: Str, phrase: Str) {
  tab.type(field, phrase)
  tab.click(role(:option, phrase))
  tab.press("escape")
}

pub fn choose(tab: BrowserTab, item: Str) {
  tab.click("File")
  tab.click(item)
}

pub fn paste_and_import(tab: BrowserTab, text: Str) {
  choose(tab, "Import…")
  tab.paste(css("textarea"), text)
  tab.click(css("dialog .primary"))
}

// Each row is a time such as "04-07 15:00", an event and an office.
pub fn ticket_7(rows: [(Str, Str, Str)], plan: Str = "Business", urgency: Str = "normal") -> Text {
  lines = rows.map(((time, event, office)) => {
    "7,2026-{time},{event},{if event == "opened" { urgency } else { "normal" }},{plan},{office}"
  })

  "ticket,time,event,urgency,plan,office\n{lines.join("\n")}"
}

// Imports a CSV, and opens its ticket 7.
pub fn replaying(tab: BrowserTab, text: Str) -> BrowserTab {
  paste_and_import(tab, text)
  tab.click("#7")
  tab
}

// What this item of the File menu downloads.
pub fn download(tab: BrowserTab, item: Str) -> Text {
  before = tab.downloads().size
  choose(tab, item)
  tab.downloads()[before].text()
}

pub fn backup_of(tab: BrowserTab) -> Text { download(tab, "Download a backup (JSON)") }

pub fn histories_of(tab: BrowserTab) -> Text { download(tab, "Download the histories (CSV)") }

pub fn verdicts_of(tab: BrowserTab) -> Text { download(tab, "Download the verdicts (CSV)") }

// Downloads the verdicts. For each round of a clock such as "7,Resolution", this gives its verdict,
// start, deadline and count.
pub fn rounds(tab: BrowserTab, clock: Str) -> List<Text> {
  rows = verdicts_of(tab).lines().filter(row => row.starts_with("{clock},"))
  rows.map(row => row.split(',').list()[3..7].join(", "))
}

pub fn add_office(tab: BrowserTab, name: Str) {
  tab.click("Office hours")
  tab.type("New office", name)
  tab.click("Add the office")
}

// The sample, with a second office that's open from 14:00 to 22:00 by London's clock in April.
pub fn open_with_new_york() -> BrowserTab {
  tab = open_tab("/")
  add_office(tab, "New York")
  pick(tab, "Time zone", "America/New_York")
  tab
}

// Renames the office that's being edited.
pub fn rename_office(tab: BrowserTab, name: Str) {
  tab.type("Office's name", name)
  tab.press("enter")
}

// `time` is such as "2027-01-08T12:00".
pub fn set_present(tab: BrowserTab, time: Str) {
  tab.click("Set the present")
  tab.type("Replay open tickets up to", time)
  tab.click("Save")
}
