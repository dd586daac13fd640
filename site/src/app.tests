import test_tabs { css, open_tab }

with test_tabs

test "the page opens on the old house" {
  tab = open_tab("/")
  expect tab.count(css(".monastery .piece")) == 13 and tab.count(css(".rope")) == 13
  expect tab.count(css(".piece.cell")) == 4 and tab.count(css(".piece.tower")) == 1
}
