import test_tabs { css, open_tab, wait }

test "the page draws a globe" with test_tabs {
  tab = open_tab("/")
  wait(100ms)
  expect tab.color_at(css("canvas"), 400.0, 400.0).a == 255
  expect tab.color_at(css("canvas"), 10.0, 10.0).a == 0
}
