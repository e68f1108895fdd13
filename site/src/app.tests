import test_tabs { css, open_tab }

with test_tabs

test "the band is on stage, under a sock for each stroke" {
  tab = open_tab("/")
  expect tab.count(css("[data-musician]")) == 5 and tab.count(css(".sock")) == 4
}
