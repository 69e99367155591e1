// How the page fits its window, from a small phone's width up.
import test_tabs { BoundingBox, BrowserTab, css, wait }
import ./visit { names_on, open_still, stage_buttons, text_of }

with test_tabs

fn is_inside(inner: BoundingBox, outer: BoundingBox) -> Bool {
  outer.x <= inner.x
    and inner.x + inner.width <= outer.x + outer.width
    and outer.y <= inner.y
    and inner.y + inner.height <= outer.y + outer.height
}

// Those of the controls that have none of the others beside them.
fn left_alone(tab: BrowserTab, controls: [Text]) -> List<Text> {
  middles = controls.map(label => {
    box = tab.bounding_box(label)
    box.y + box.height / 2.0
  })

  List
    .filled_by(controls.size, at => at)
    .filter(at => middles.count(middle => middle.is_near(middles[at], 5.0)) == 1)
    .map(at => controls[at])
}

fn stage_heights(tab: BrowserTab) -> List<F64> {
  List.filled_by(13, extra => {
    tab.type("Name", "n".repeat(12 + extra))
    tab.bounding_box(css("canvas")).height
  })
}

test "the page fits a phone, even with the fullest skirt that can be cut" {
  set_time_limit(120s)
  (depth_cm, size, limits) =
    each((23, "", "205 cm | 165 cm"), (28, "&size=130.160.125", "265 cm | 185 cm"))
  tiers = "-double_circle.{depth_cm}.250".repeat(4)
  tab = open_still("/?left=4-denim-coins-ivory-dots{tiers}{size}")
  tab.resize(360, 740)
  expect text_of(tab, ".limit") == limits
  expect not tab.overflows_horizontally(css("html"))
}

test "from 320 pixels up, every button's words are inside it, and clear of its picture" {
  set_time_limit(240s)

  // Choosing a costume over a named skirt brings up Undo, and Flamenco has three tiers.
  tab = open_still("/?left_name=Gala")
  tab.click("Flamenco")
  shapes: List<Text> = ["Rectangle", "Gore", "Trumpet", "Half circle", "Circle", "Two circles"]
  phones = List.filled_by(30, step => 320 + 4 * step) + [390]
  for width in phones + [480, 575, 576, 959, 960, 1280, 1600] {
    tab.resize(width, 800)
    expect tab.is_visible("Undo")
    expect not tab.overflows_horizontally(css("html, .choices, button"))

    for tier in 1..=3 {
      for shape in shapes {
        expect not tab.overflows_horizontally("{shape} for tier {tier}")
      }
    }

    pictures = tab.bounding_boxes(css(".shapes svg"))
    words = tab.bounding_boxes(css(".shapes span"))
    expect words.size == 18
    for at, button in tab.bounding_boxes(css(".shapes button")) {
      expect is_inside(words[at], button) and not words[at].overlaps(pictures[at])
    }
  }
}

test "in a window of 1280 by 800, no button is alone on its row" {
  set_time_limit(120s)
  tab = open_still()
  tab.resize(1280, 800)
  expect left_alone(tab, stage_buttons) == []
}

test "at any width from a small phone's up, the controls fit, and none is alone on its row" {
  set_time_limit(240s)
  tab = open_still()
  for width in 320..=1600 by 40 {
    tab.resize(width, 800)
    expect left_alone(tab, stage_buttons + ["Turns a minute"]) == []
    expect not tab.overflows_horizontally(css("html"))
  }
}

test "a length's slider stays under the hand when its skirt stops being taken up" {
  set_time_limit(120s)
  tab = open_still("/?size=56.70.70")
  for width in [1280, 320] {
    tab.resize(width, 800)
    tab.click("Dervish")
    before = tab.bounding_box("Length of tier 1").y - tab.bounding_box("Dervish").y
    tab.type("Length of tier 1", "50")
    expect (tab.bounding_box("Length of tier 1").y - tab.bounding_box("Dervish").y).is_near(
      before,
      1.0,
    )
  }
}

test "the longest names stay under their own forms, however narrow the stage is" {
  set_time_limit(120s)
  tab = open_still()
  for label in ["Flamenco", "Right skirt", "Flamenco", "Keep spinning"] { tab.click(label) }
  wait(1s)
  for width in [320, 360, 576, 960] {
    tab.resize(width, 740)
    expect not tab.overflows_horizontally(css(".caption:first-child h2"))
    expect not tab.overflows_horizontally(css(".caption:last-child h2"))
  }
}

test "the longest names leave both of the table's columns in view on a phone" {
  set_time_limit(120s)
  tab = open_still()
  for label in ["Flamenco", "Right skirt", "Flamenco"] { tab.click(label) }
  for width in [320, 360] {
    tab.resize(width, 740)
    last = tab.bounding_box(css("thead th:last-child"))
    expect last.x + last.width <= F64(width)
  }
}

test "the widest names wrap, each in its own place, and the page still fits" {
  set_time_limit(120s)
  tab = open_still()
  tab.resize(320, 740)
  tab.type("Name", "W".repeat(25))
  tab.click("Right skirt")
  tab.type("Name", "M".repeat(25))
  for width in [320, 576, 960, 1280] {
    tab.resize(width, 740)
    expect names_on(tab) == ["W".repeat(24), "M".repeat(24)]
    expect not tab.overflows_horizontally(css("html"))
    expect not tab.overflows_horizontally(css(".caption h2, .pattern h3, thead th, thead th *"))
    for place in [".caption bdi", ".pattern bdi", "thead th:not(:first-child) span"] {
      boxes = tab.bounding_boxes(css(place))
      expect boxes.size == 2 and not boxes[0].overlaps(boxes[1])
      expect boxes.all(box => box.x >= 0.0 and box.x + box.width <= F64(width))
    }
  }
}

test "however long a name is, the stage doesn't jump as the skirt's manner changes" {
  set_time_limit(240s)
  tab = open_still()
  tab.click("Dirndl")

  // Some of the names tried leave room beside them for the shorter manner, but not the longer.
  hanging = stage_heights(tab)
  expect tab.texts(css(".caption em"))[0] == "hangs"
  tab.click("Keep spinning")
  wait(3s)
  expect stage_heights(tab) == hanging
  expect tab.texts(css(".caption em"))[0] == "bells out"
  expect hanging.first() != hanging.last()
}
