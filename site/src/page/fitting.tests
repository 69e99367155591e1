import test_tabs { BrowserTab, css, wait }
import ./visit { open_still, text_of }

with test_tabs

const sliders: List<Text> = ["Waist", "Hips", "Waist to floor"]

// The sliders' settings, which have to be the figures beside them too.
fn size_on(tab: BrowserTab) -> Text {
  settings = sliders.map(label => tab.value(label))
  expect tab.texts(css(".tape span")) == settings.map(cm => "{cm} cm")
  settings.join(".")
}

// A form's width in pixels where it's narrowest, in the part of the stage where its waist is.
fn waist_in(tab: BrowserTab, lane: F64) -> F64 {
  stage = tab.bounding_box(css("canvas"))
  middle = (0.25 + 0.5 * lane) * stage.width
  var half = 15.0
  while [0.28, 0.3, 0.32, 0.34, 0.36].all(share => {
    tab.color_at(css("canvas"), middle + half, share * stage.height).a == 255
  }) {
    half += 1.0
  }

  2.0 * half
}

test "new measurements sew both skirts again, clear the outlines, and go in the link" {
  set_time_limit(240s)
  tab = open_still()
  expect size_on(tab) == "67.96.108"
  waists = [0.0, 1.0].map(lane => waist_in(tab, lane))
  tab.click("Flick")
  wait(1s)
  tab.click("Stop dead")
  wait(500ms)
  expect tab.count(css(".legend")) == 1

  for (label, cm) in [("Waist", "85"), ("Hips", "110"), ("Waist to floor", "100")] {
    tab.type(label, cm)
  }

  wait(1s)
  expect text_of(tab, ".widest") == "– | –" and tab.count(css(".legend")) == 0
  for lane, waist in waists { expect waist_in(tab, F64(lane)) > 1.15 * waist }
  tab.click("Copy link")
  query = (tab.copied() else "").cut('?').1 else panic("the link has no query")
  expect query.ends_with("&size=85.110.100")
  for window in [tab, open_still("/?{query}")] {
    expect size_on(window) == "85.110.100"
    expect text_of(window, ".pattern h3") == "Swing | Ballroom"
    expect text_of(window, ".limit") == "151 cm | 171 cm"
    expect window.texts(css(".pattern p")) == [
      "Cut 4: 62 cm long, 21.3 cm along the top, 118.7 cm along the bottom",
      "Cut 8: 72 cm long, 10.7 cm along the top, 123.8 cm along the bottom",
    ]
  }
}

test "tight tiers are cut for her hips, and a costume leaves her size alone" {
  set_time_limit(120s)
  tab = open_still("/?left=4-cotton-plain-jade-solid-rectangle.60.100&size=85.110.100")
  expect text_of(tab, ".seam")
    == "Its 116 cm top is gathered onto the 85 cm above. Any less wouldn't go round the form."
  for label in ["Right skirt", "Tango"] { tab.click(label) }
  expect size_on(tab) == "85.110.100"
  expect tab.texts(css(".pattern p")) == [
    "Cut 4: 60 cm long, 28.9 cm along the top, 28.9 cm along the bottom",
    "Cut 6: 70 cm long, 15.2 cm along the top, 33.6 cm along the bottom",
  ]
  tab.type("Hips", "120")
  expect tab.texts(css(".pattern p")) == [
    "Cut 4: 60 cm long, 31.5 cm along the top, 31.5 cm along the bottom",
    "Cut 6: 70 cm long, 16.9 cm along the top, 35.3 cm along the bottom",
  ]
}

test "waist and hips carry each other along, and Back undoes Standard size" {
  set_time_limit(120s)
  tab = open_still()
  for (label, cm, size) in [
    ("Waist", "110", "110.110.108"), ("Hips", "160", "115.160.108"), ("Hips", "60", "60.60.108"),
  ] {
    tab.type(label, cm)
    expect size_on(tab) == size
  }

  for _ in 0..2 { tab.click("Standard size") }
  expect size_on(tab) == "67.96.108"
  tab.back()
  expect size_on(tab) == "60.60.108"
}

test "undoing a costume keeps the measurements that were set since" {
  set_time_limit(120s)
  tab = open_still("/?left=4-cotton-plain-jade-solid-circle.90.100&size=56.70.70")
  tab.click("Tango")
  tab.type("Waist to floor", "120")
  tab.click("Undo")
  expect size_on(tab) == "56.70.120" and tab.value("Length of tier 1") == "90"
}

test "a link whose size can't be read says so, and opens its skirts at the standard size" {
  set_time_limit(240s)
  message = "The link’s size couldn’t be read, so here is the standard size."
  skirt = "/?left=12-cotton-plain-jade-solid-circle.60.100"
  tab = open_still(skirt)
  expect not tab.is_visible(message)
  for size in ["49.80.100", "80.79.100", "60.106.100", "70.96.126", "70.96", "big", ""] {
    tab.visit("{skirt}&size={size}")
    expect tab.is_visible(message) and size_on(tab) == "67.96.108"
    expect text_of(tab, ".pattern:first-child p")
      == "Cut 12: 60 cm long, 5.6 cm along the top, 37.1 cm along the bottom"
  }

  for size in ["50.95.70", "130.130.125"] {
    tab.visit("{skirt}&size={size}")
    expect not tab.is_visible(message) and size_on(tab) == size
  }
}
