import test_tabs { css, open_tab }

test "the page paints a camp" with test_tabs {
  expect open_tab("/").color_at(css("canvas"), 100, 400).a == 255
}
