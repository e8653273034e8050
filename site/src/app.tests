import test_tabs { css, open_blank_tab, open_tab }

with test_tabs

test "the first visit shows the sample's first ticket" {
  tab = open_tab("/")
  expect tab.texts(css(".replay h2")) == ["#1042 Invoices export with the wrong tax rate"]
  expect tab.is_visible("Harbor & Finch · Business plan · opened Thu 2 Apr 2026, 15:10 BST")
}

test "each screen fits a phone" {
  tab = open_blank_tab()
  tab.resize(390, 800)
  tab.visit("/")
  expect not tab.overflows_horizontally(css(".scroller"))
  for step in ["Replay", "All tickets (8)", "Rules", "Edit Resolution", "Office hours"] {
    tab.click(step)
    expect not tab.overflows_horizontally(css("html"))
      and not tab.overflows_horizontally(css("main"))
  }
}
