import test_tabs { css, open_tab, wait }
import ./page/visit { open_still, rpm }

with test_tabs

test "the page opens with a twirl, except for someone who has asked for less motion" {
  tab = open_tab("/")
  wait(400ms)
  expect rpm(tab) > 80
  tab.close()
  expect rpm(open_still()) == 0
}

test "a red skirt is drawn on the form" {
  tab = open_still()
  stage = tab.bounding_box(css("canvas"))
  color = tab.color_at(css("canvas"), stage.width / 2.0, 0.5 * stage.height)
  expect color.r > 2 * color.g
}
