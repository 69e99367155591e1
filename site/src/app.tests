import test_tabs { css, open_tab, wait }
import ./page/visit { degrees_wound, line, open_still, rpm, text_of }

with test_tabs

test "the page opens with a twirl, except for someone who has asked for less motion" {
  set_time_limit(120s)
  tab = open_tab("/")
  wait(400ms)
  expect rpm(tab) > 80
  tab.close()
  expect rpm(open_still()) == 0
}

test "the example in README.md gives the figures that it shows" {
  set_time_limit(120s)
  left = "4-cotton-plain-jade-solid-circle.60.100"
  right = "4-cotton-plain-orchid-solid-half_circle.60.100"
  tab = open_still("/?left={left}&right={right}")
  tab.click("Keep spinning")
  wait(5s)
  expect text_of(tab, ".caption h2") == "Left skirt floats | Right skirt bells out"
  tab.click("Stop dead")
  wait(3s)
  expect text_of(tab, ".widest") == "138 cm | 81 cm" and text_of(tab, ".limit") == "141 cm | 81 cm"
  expect line(tab, "Weight, with its trim") == ["215 g", "136 g"]
  wound = degrees_wound(tab)
  expect (wound[0] - 180).abs() <= 3 and (wound[1] - 130).abs() <= 3
}

test "from overhead, a circle skirt at its widest is drawn as a disk of its pattern's size" {
  set_time_limit(120s)
  tab = open_still()
  for label in ["Show both", "Overhead", "Denim 420 g/m²"] { tab.click(label) }
  tab.type("Turns a minute", "120")
  wait(5s)

  // The stage's height spans the skirt's 145 cm, and 15 cm to spare.
  stage = tab.bounding_box(css("canvas"))
  per_cm = stage.height / 160.0
  for side in [-1.0, 1.0] {
    alphas = [68.0, 75.0].map(
      cm => tab.color_at(
        css("canvas"),
        stage.width / 2.0 + side * cm * per_cm,
        stage.height / 2.0,
      ).a
    )
    expect alphas[0] == 255 and alphas[1] < 100
  }
}

test "nothing that's done at random breaks the page" {
  set_time_limit(240s)
  open_still().run_random_steps(60)
}
