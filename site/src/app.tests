import test_tabs { css, open_tab, wait }

with test_tabs

test "a red skirt is drawn on the form" {
  tab = open_tab("/")
  stage = tab.bounding_box(css("canvas"))
  wait(3s)
  color = tab.color_at(css("canvas"), stage.width / 2.0, 0.42 * stage.height)
  expect color.r > 2 * color.g
}
