import test_tabs { css, open_tab }

test "the stone is drawn in the middle of the screen" with test_tabs {
  color = open_tab("/").color_at(css("#stage"), 640.0, 400.0)
  expect color.b > 200 and color.r > color.g
}
