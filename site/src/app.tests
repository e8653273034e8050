import test_tabs { css, open_tab }

with test_tabs

test "the first visit shows the sample's first ticket" {
  tab = open_tab("/")
  expect tab.texts(css(".replay h2")) == ["#1042 Invoices export with the wrong tax rate"]
  expect tab.is_visible("Harbor & Finch · Business plan · opened Thu 2 Apr 2026, 15:10 BST")
}
