import test_tabs { open_tab, wait }
import ./page/visit { open_still, rpm }

with test_tabs

test "the page opens with a twirl, except for someone who has asked for less motion" {
  tab = open_tab("/")
  wait(400ms)
  expect rpm(tab) > 80
  tab.close()
  expect rpm(open_still()) == 0
}
