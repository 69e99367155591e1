import test_tabs { BrowserTab, css, wait }
import ./visit { copied_link, line, nudge, number_in, open_still, text_of }

with test_tabs

const sliders: List<Text> = ["Waist", "Hips", "Waist to floor"]

// The sliders' settings, which have to be the figures beside them too.
fn size_on(tab: BrowserTab) -> Text {
  settings = sliders.map(label => tab.value(label))
  expect tab.texts(css(".tape span")) == settings.map(cm => "{cm} cm")
  settings.join(".")
}

// A form's width in pixels where it's narrowest, in the part of the stage where its waist is.
fn waist_in(tab: BrowserTab, place: F64) -> F64 {
  stage = tab.bounding_box(css("canvas"))
  middle = (0.25 + 0.5 * place) * stage.width
  var half = 15.0
  while [0.28, 0.3, 0.32, 0.34, 0.36].all(share => {
    tab.color_at(css("canvas"), middle + half, share * stage.height).a == 255
  }) {
    half += 1.0
  }

  2.0 * half
}

test "new measurements sew both skirts again, clear the outlines, and go in the link" {
  set_time_limit(240s)
  tab = open_still()
  expect size_on(tab) == "67.96.108"
  waists = [0.0, 1.0].map(place => waist_in(tab, place))
  tab.click("Flick")
  wait(1s)
  tab.click("Stop dead")
  wait(500ms)
  expect tab.count(css(".legend")) == 1

  for (label, cm) in [("Waist", "85"), ("Hips", "110"), ("Waist to floor", "100")] {
    tab.type(label, cm)
  }

  wait(1s)
  expect text_of(tab, ".widest") == "– | –" and tab.count(css(".legend")) == 0
  for place, waist in waists { expect waist_in(tab, F64(place)) > 1.15 * waist }
  address = copied_link(tab)
  expect address.ends_with("&size=85.110.100")
  for window in [tab, open_still(address)] {
    expect size_on(window) == "85.110.100"
    expect text_of(window, ".pattern h3") == "Swing | Ballroom"
    expect text_of(window, ".limit") == "151 cm | 171 cm"
    expect window.texts(css(".pattern p")) == [
      "Cut 4: 62 cm long, 21.3 cm along the top, 118.7 cm along the bottom",
      "Cut 8: 72 cm long, 10.7 cm along the top, 123.8 cm along the bottom",
    ]
  }
}

test "tight tiers are cut for her hips, and a costume leaves her size alone" {
  set_time_limit(120s)
  tab = open_still("/?left=4-cotton-plain-jade-solid-rectangle.60.100&size=85.110.100")
  expect text_of(tab, ".seam")
    == "Its 116 cm top is gathered onto the 85 cm above. Any less wouldn't go round the form."
  for label in ["Right skirt", "Tango"] { tab.click(label) }
  expect size_on(tab) == "85.110.100"
  expect tab.texts(css(".pattern p")) == [
    "Cut 4: 60 cm long, 28.9 cm along the top, 28.9 cm along the bottom",
    "Cut 6: 70 cm long, 15.2 cm along the top, 33.6 cm along the bottom",
  ]
  tab.type("Hips", "120")
  expect tab.texts(css(".pattern p")) == [
    "Cut 4: 60 cm long, 31.5 cm along the top, 31.5 cm along the bottom",
    "Cut 6: 70 cm long, 16.9 cm along the top, 35.3 cm along the bottom",
  ]
}

test "waist and hips carry each other along, and Back undoes Standard size" {
  set_time_limit(120s)
  tab = open_still()
  for (label, cm, size) in [
    ("Waist", "110", "110.110.108"), ("Hips", "160", "115.160.108"), ("Hips", "60", "60.60.108"),
  ] {
    tab.type(label, cm)
    expect size_on(tab) == size
  }

  for _ in 0..2 { tab.click("Standard size") }
  expect size_on(tab) == "67.96.108"
  tab.back()
  expect size_on(tab) == "60.60.108"
}

test "undoing a costume keeps the measurements that were set since" {
  set_time_limit(120s)
  tab = open_still("/?left=4-cotton-plain-jade-solid-circle.90.100&size=56.70.70")
  tab.click("Tango")
  tab.type("Waist to floor", "120")
  tab.click("Undo")
  expect size_on(tab) == "56.70.120" and tab.value("Length of tier 1") == "90"
}

test "a link whose size can't be read says so, and opens its skirts at the standard size" {
  set_time_limit(240s)
  message = "The link’s size couldn’t be read, so here is the standard size."
  skirt = "/?left=12-cotton-plain-jade-solid-circle.60.100"
  tab = open_still(skirt)
  expect not tab.is_visible(message)
  for size in ["49.80.100", "80.79.100", "60.106.100", "70.96.126", "70.96", "big", ""] {
    tab.visit("{skirt}&size={size}")
    expect tab.is_visible(message) and size_on(tab) == "67.96.108"
    expect text_of(tab, ".pattern:first-child p")
      == "Cut 12: 60 cm long, 5.6 cm along the top, 37.1 cm along the bottom"
  }

  for size in ["50.95.70", "130.130.125"] {
    tab.visit("{skirt}&size={size}")
    expect not tab.is_visible(message) and size_on(tab) == size
  }
}

// The lengths on the tiers' sliders, for the skirt that's being worked on.
fn lengths_on(tab: BrowserTab) -> List<Int> {
  List.filled_by(
    tab.count(css(".tier")),
    index => number_in(tab.value("Length of tier {index + 1}")),
  )
}

test "a costume that's taken up keeps its name, and gets its lengths back as she grows" {
  set_time_limit(120s)
  tab = open_still("/?size=56.70.70")
  for label in ["Right skirt", "Dervish", "Left skirt", "Prairie"] { tab.click(label) }
  expect text_of(tab, ".pattern h3") == "Prairie | Dervish"
  expect tab.attribute("Prairie", "aria-pressed") == "true" and not tab.is_visible("Undo")
  expect lengths_on(tab) == [19, 19, 19] and tab.is_visible("57 cm long, of at most 57")
  expect text_of(tab, ".workroom .taken-up") == "Taken up by 15 cm to clear the floor."
  expect tab.texts(css(".pattern p")) == [
    "Taken up by 15 cm to clear the floor.",
    "Cut 4: 19 cm long, 28.0 cm along the top, 28.0 cm along the bottom",
    "Cut 4: 19 cm long, 49.0 cm along the top, 49.0 cm along the bottom",
    "Cut 4: 19 cm long, 85.7 cm along the top, 85.7 cm along the bottom",
    "Taken up by 35 cm to clear the floor.",
    "Cut 12: 57 cm long, 4.7 cm along the top, 34.6 cm along the bottom",
  ]

  tab.type("Waist to floor", "75")
  expect lengths_on(tab) == [20, 21, 21]
  for label in ["Right skirt", "Velvet 300 g/m²"] { tab.click(label) }
  tab.reload()
  tab.type("Waist to floor", "108")
  expect lengths_on(tab) == [22, 24, 26] and tab.count(css(".taken-up")) == 0
  tab.click("Right skirt")
  expect lengths_on(tab) == [92] and tab.count(css(".taken-up")) == 0
}

test "adding or removing a tier, or changing its length, makes the sewn lengths her choice" {
  set_time_limit(120s)
  (to_floor, button, lengths) = each(
    (70, "Add a tier", [14, 14, 14, 15][..]),
    (75, "Remove tier 2", [20, 21][..]),
    (75, "", [15, 21, 21][..]),
  )
  tab = open_still("/?size=56.70.{to_floor}")
  tab.click("Prairie")
  if button.is_empty() { tab.type("Length of tier 1", "15") } else { tab.click(button) }
  expect lengths_on(tab) == lengths and tab.count(css(".workroom .taken-up")) == 0
  expect text_of(tab, ".pattern h3") == "Left skirt | Ballroom"
  tab.type("Waist to floor", "108")
  expect lengths_on(tab) == lengths
}

// Whether the form or its cloth is on any edge of the stage, or where the two places meet.
fn is_cropped(tab: BrowserTab) -> Bool {
  stage = tab.bounding_box(css("canvas"))
  List.filled_by(20, step => F64(step) / 20.0).any(share => {
    (x, y) = (share * stage.width / 2.0, share * stage.height)
    [(x, 1.0), (x, stage.height - 2.0), (1.0, y), (stage.width / 2.0, y)].any(((across, down)) => {
      tab.color_at(css("canvas"), across, down).a == 255
    })
  })
}

test "the longest skirt on the largest form stays within its pattern, the stage and the floor" {
  set_time_limit(240s)
  tab = open_still("/?left=4-denim-coins-jade-solid-circle.112.100&size=130.160.125")
  expect text_of(tab, ".pattern:first-child p")
    == "Cut 4: 112 cm long, 32.5 cm along the top, 208.5 cm along the bottom"
  expect tab.texts(css(".limit"))[0] == "265 cm"
  tab.type("Turns a minute", "120")
  wait(3s)
  expect not is_cropped(tab)
  tab.click("Stop dead")
  for _ in 0..3 {
    wait(400ms)
    expect not is_cropped(tab)
  }

  expect 250 < number_in(tab.texts(css(".widest"))[0]) <= 265

  // Once it's at rest, a nudge measures where its hem hangs.
  wait(8s)
  expect tab.texts(css(".caption em"))[0] == "hangs"
  tab.click("Clear outlines")
  nudge(tab)
  expect 11 <= number_in(line(tab, "Highest hem, from the turntable")[0]) < 20

  tab.visit("/?left=4-denim-coins-jade-solid-circle.113.100&size=130.160.125")
  expect tab.is_visible("The link’s left skirt couldn’t be read, so here is Swing.")
}
