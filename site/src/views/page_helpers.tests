import test_tabs { BrowserTab, css }

pub fn card(name: Str) -> Text { css(".verdict-card b", text: name) }

// Each promise's verdict, count and deadline.
pub fn cards(tab: BrowserTab) -> List<Text> {
  parts = tab.texts(css(".verdict-card .badge, .verdict-card .count, .verdict-card small"))
  List.filled_by(parts.size / 3, i => parts[3 * i..3 * i + 3].join(", "))
}

// Columns count from 1.
pub fn ledger_column(tab: BrowserTab, column: Int) -> List<Text> {
  tab.texts(css(".ledger tbody td:nth-child({column})"))
}
