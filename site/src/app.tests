import test_tabs { css, open_tab }

with test_tabs

test "the board starts with six suspects, thirty price tags and no facts" {
  tab = open_tab("/")
  expect tab.count(css(".suspect")) == 6
  expect tab.count(css(".tag")) == 30
  expect tab.count(css(".fact")) == 0
}
