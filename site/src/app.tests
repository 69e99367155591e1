import test_tabs { BoundingBox, css, open_tab, wait }
import ./page/visit { open_still, rpm, text_of }

with test_tabs

test "the page opens with a twirl, except for someone who has asked for less motion" {
  set_time_limit(120s)
  tab = open_tab("/")
  wait(400ms)
  expect rpm(tab) > 80
  tab.close()
  expect rpm(open_still()) == 0
}

test "from overhead, a circle skirt at its widest is drawn as a disk of its pattern's size" {
  set_time_limit(120s)
  tab = open_still()
  for label in ["Show both", "Overhead", "Denim 420 g/m²"] { tab.click(label) }
  tab.type("Turns a minute", "120")
  wait(5s)

  // The stage's height spans the skirt's 145 cm, and 15 cm to spare.
  stage = tab.bounding_box(css("canvas"))
  per_cm = stage.height / 160.0
  for side in [-1.0, 1.0] {
    alphas = [68.0, 75.0].map(
      cm => tab.color_at(
        css("canvas"),
        stage.width / 2.0 + side * cm * per_cm,
        stage.height / 2.0,
      ).a
    )
    expect alphas[0] == 255 and alphas[1] < 100
  }
}

test "the page fits a phone, even with the fullest skirt that can be cut" {
  set_time_limit(120s)
  (depth_cm, size, limits) =
    each((23, "", "205 cm | 165 cm"), (28, "&size=130.160.125", "265 cm | 185 cm"))
  tiers = "-double_circle.{depth_cm}.250".repeat(4)
  tab = open_still("/?left=4-denim-coins-ivory-dots{tiers}{size}")
  tab.resize(360, 740)
  expect text_of(tab, ".limit") == limits
  expect not tab.overflows_horizontally(css("html"))
}

test "from 320 pixels up, every button's words are inside it, and clear of its picture" {
  set_time_limit(240s)

  // Choosing a costume over a named skirt brings up Undo, and Flamenco has three tiers.
  tab = open_still("/?left_name=Gala")
  tab.click("Flamenco")
  for width in List.filled_by(30, step => 320 + 4 * step) + [480, 575, 576, 959, 960, 1280, 1600] {
    tab.resize(width, 800)
    expect tab.is_visible("Undo")
    expect not tab.overflows_horizontally(css("html, .choices, button"))

    pictures = tab.bounding_boxes(css(".shapes svg"))
    words = tab.bounding_boxes(css(".shapes span"))
    expect words.size == 18
    for at, button in tab.bounding_boxes(css(".shapes button")) {
      expect is_inside(words[at], button) and not words[at].overlaps(pictures[at])
    }
  }
}

fn is_inside(inner: BoundingBox, outer: BoundingBox) -> Bool {
  outer.x <= inner.x
    and inner.x + inner.width <= outer.x + outer.width
    and outer.y <= inner.y
    and inner.y + inner.height <= outer.y + outer.height
}

test "nothing that's done at random breaks the page" {
  set_time_limit(240s)
  open_still().run_random_steps(60)
}
