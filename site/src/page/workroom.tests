import test_tabs { css }
import ./visit { hue_at, line, open_still, text_of }

with test_tabs

test "each tier says how its seam is gathered" {
  set_time_limit(120s)
  tab = open_still()
  expect text_of(tab, ".seam") == "Its 67 cm top is sewn on flat."

  // The circle's hem is 67 + 2 pi 62 = 457 cm.
  tab.click("Add a tier")
  expect tab.texts(css(".seam"))[1] == "Its 7.3 m top is gathered onto the 4.6 m above."
  tab.type("Gather of tier 2", "50")
  expect tab.texts(css(".seam"))[1] == "The 4.6 m above is gathered onto its 228 cm top."
  tab.click("Rectangle for tier 1")
  expect tab.texts(css(".seam")) == [
    "Its 101 cm top is gathered onto the 67 cm above. Any less wouldn't go round the form.",
    "Its 101 cm top is sewn on flat. Any less wouldn't go round the form.",
  ]
}

test "tiers can be added until there are four, and removed until there's one" {
  set_time_limit(120s)
  tab = open_still()
  tab.click("Flick")
  for _ in 0..3 { tab.click("Add a tier") }
  expect tab.is_disabled("Add a tier") and tab.is_visible("95 cm long, of at most 95")
  tab.type("Length of tier 2", "10")
  expect tab.is_visible("87 cm long, of at most 95")
  for label in ["Remove tier 4", "Remove tier 1", "Remove tier 2"] { tab.click(label) }
  expect text_of(tab, ".slider span") == "10 cm | × 1.60"
  expect tab.value("Length of tier 1") == "10" and not tab.is_visible("Remove tier 1")
}

test "a slider follows a change of costume, even past the end that it had" {
  set_time_limit(120s)
  tab = open_still()
  tab.click("Prairie")
  tab.click("Dervish")
  expect tab.value("Length of tier 1") == "92"
}

test "a cut that a costume replaced can be had back, on the form that it was on" {
  set_time_limit(120s)
  tab = open_still()
  tab.click("Kathak")
  expect not tab.is_visible("Undo")
  tab.type("Length of tier 1", "33")
  tab.click("Tango")
  tab.click("Right skirt")
  tab.click("Undo")
  expect tab.value("Length of tier 1") == "72"
  tab.click("Left skirt")
  expect tab.value("Length of tier 1") == "33"
}

test "a dye colors the skirt on the stage" {
  set_time_limit(120s)
  tab = open_still()
  tab.click("Cornflower")
  expect [hue_at(tab, 0.25), hue_at(tab, 0.75)] == ["blue", "green"]
}

test "a skirt that's too long is taken up, and says so with its tiers and with its pieces" {
  set_time_limit(120s)
  tab = open_still("/?left=4-denim-coins-jade-solid-circle.112.100")
  expect tab.value("Length of tier 1") == "95" and tab.is_visible("95 cm long, of at most 95")
  expect text_of(tab, ".workroom .taken-up") == "Taken up by 17 cm to clear the floor."
  expect tab.texts(css(".pattern:first-child p")) == [
    "Taken up by 17 cm to clear the floor.",
    "Cut 4: 95 cm long, 16.8 cm along the top, 166.1 cm along the bottom",
  ]

  tab.click("Right skirt")
  expect tab.count(css(".workroom .taken-up")) == 0 and tab.count(css(".pattern .taken-up")) == 1
}

test "a chosen length outlasts a change of shape or gather, but not of length" {
  set_time_limit(120s)
  tab = open_still("/?left=4-denim-coins-jade-solid-circle.112.100")
  tab.click("Gore for tier 1")
  tab.type("Gather of tier 1", "150")
  expect tab.address().contains("-gore.112.150&")
  tab.type("Length of tier 1", "94")
  expect tab.address().contains("-gore.94.150&") and tab.count(css(".taken-up")) == 0
}

test "a gather between two steps of the slider is shown as it is, and outlasts a change of shape" {
  set_time_limit(120s)
  tab = open_still("/?left=4-cotton-plain-jade-solid-circle.60.103")
  expect text_of(tab, ".slider span") == "60 cm | × 1.03"
  expect text_of(tab, ".pattern:first-child p")
    == "Cut 4: 60 cm long, 17.3 cm along the top, 111.6 cm along the bottom"
  tab.click("Half circle for tier 1")
  expect text_of(tab, ".slider span") == "60 cm | × 1.03"
  expect text_of(tab, ".pattern:first-child p")
    == "Cut 4: 60 cm long, 17.3 cm along the top, 64.5 cm along the bottom"
  expect tab.address().contains("half_circle.60.103")
}

test "each trim adds its own weight to one skirt, and has its own note" {
  set_time_limit(120s)
  tab = open_still()
  for (trim, weight, note) in [
    ("Plain", "228 g", "A narrow rolled hem leaves the fabric to itself."),
    ("Ribbon", "255 g", "Ribbon rounds the folds a little."),
    ("Lace", "283 g", "Lace adds a little weight, and stays soft."),
    ("Horsehair", "296 g", "Stiff horsehair braid holds the hem in a few broad waves."),
    ("Coins", "639 g", "Coins throw the hem outward, and carry it on after a stop."),
  ] {
    tab.click(trim)
    expect line(tab, "Weight, with its trim") == [weight, "483 g"] and tab.is_visible(note)
  }
}
