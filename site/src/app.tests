import test_tabs { css, open_tab }

test "every candidate is drawn" with test_tabs {
  tab = open_tab("/")
  expect tab.count(css("svg.figure")) == 28
}
