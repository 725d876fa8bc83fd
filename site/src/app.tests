import test_tabs { css, open_tab }

test "the page has a picture" with test_tabs {
  tab = open_tab("/")
  expect tab.count(css("canvas")) == 1
}
