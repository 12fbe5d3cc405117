import test_tabs { css, open_tab }

with test_tabs

test "the tables are drawn from the back to the front, with a slice on each" {
  tab = open_tab("/")
  expect tab.texts(css(".height")) == ["135 cm", "110 cm", "70 cm", "50 cm", "30 cm"]
  expect tab.count(css(".slice")) == 5
}
