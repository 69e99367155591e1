import test_tabs { css, open_tab, wait }
import ./page/visit { open_still, rpm }

with test_tabs

test "the page opens with a twirl, except for someone who has asked for less motion" {
  set_time_limit(120s)
  tab = open_tab("/")
  wait(400ms)
  expect rpm(tab) > 80
  tab.close()
  expect rpm(open_still()) == 0
}

test "from overhead, a circle skirt at its widest is drawn as a disk of its pattern's size" {
  set_time_limit(120s)
  tab = open_still()
  for label in ["Show both", "Overhead", "Denim 420 g/m²"] { tab.click(label) }
  tab.type("Turns a minute", "120")
  wait(5s)

  // The stage's height spans the skirt's 145 cm, and 15 cm to spare.
  stage = tab.bounding_box(css("canvas"))
  per_cm = stage.height / 160.0
  for side in [-1.0, 1.0] {
    alphas = [68.0, 75.0].map(
      cm => tab.color_at(
        css("canvas"),
        stage.width / 2.0 + side * cm * per_cm,
        stage.height / 2.0,
      ).a
    )
    expect alphas[0] == 255 and alphas[1] < 100
  }
}

test "nothing that's done at random breaks the page" {
  set_time_limit(240s)
  open_still().run_random_steps(60)
}
