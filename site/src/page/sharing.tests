import test_tabs { BrowserTab, css, wait }
import ../rules/outfit { Dye }
import ../rules/presets { Preset }
import ./visit { copied_link, hue_at, names_on, open_still, text_of }

with test_tabs

test "a link has both skirts, even if it's copied straight after a change" {
  set_time_limit(120s)
  tab = open_still()
  tab.click("Tango")
  tab.click("Right skirt")
  tab.type("Length of tier 1", "40")
  address = copied_link(tab)
  tab.close()

  friend = open_still(address)
  expect text_of(friend, ".pattern h3") == "Tango | Right skirt"
  expect text_of(friend, ".limit") == "59 cm | 101 cm"  // Tango has a 184 cm hem.
  expect hue_at(friend, 0.25) == "blue"
}

test "a reload keeps the skirts" {
  set_time_limit(120s)
  tab = open_still()
  tab.click("Kathak")
  wait(400ms)
  tab.reload()
  expect text_of(tab, ".pattern h3") == "Kathak | Ballroom"
}

test "a damaged link says so, and keeps the skirt that can be read" {
  set_time_limit(120s)
  tab = open_still("/?left=6-satin-plain-jade-solid-gore.70.100&right=8-sat")
  expect text_of(tab, ".pattern h3") == "Tango | Ballroom"
  expect tab.is_visible("The link’s right skirt couldn’t be read, so here is Ballroom.")
}

test "a reload straight after a change keeps that change" {
  set_time_limit(120s)
  tab = open_still()
  tab.click("Kathak")
  tab.reload()
  expect text_of(tab, ".pattern h3") == "Kathak | Ballroom"
}

test "a cut can be had back after a costume has been watched for longer than Undo lasts" {
  set_time_limit(120s)
  tab = open_still()
  tab.type("Length of tier 1", "33")
  tab.click("Tango")
  wait(11s)
  expect not tab.is_visible("Undo")
  tab.back()
  expect tab.value("Length of tier 1") == "33"
}

test "Undo doesn't lose the work that was done since the costume was chosen" {
  set_time_limit(120s)
  tab = open_still()
  tab.type("Length of tier 1", "33")
  tab.click("Tango")
  tab.type("Length of tier 1", "44")
  tab.click("Undo")
  expect tab.value("Length of tier 1") == "33"
  tab.back()
  expect tab.value("Length of tier 1") == "44"
}

test "a damaged link stays in the address, so that it can be mended" {
  set_time_limit(120s)
  damaged = "/?left=6-satin-plain-jade-solid-gore.70.100."
  tab = open_still(damaged)
  wait(1s)
  expect tab.address() == damaged
}

test "whichever button replaces part of a design, Back brings all of it back, and Forward the rest" {
  set_time_limit(120s)

  // This skirt is full length, so a new tier shortens another. The right one is only recolored.
  tab = open_still(
    "/?left=6-denim-lace-ivory-bands-gore.60.135-circle.35.80&right=6-satin-plain-ivory-dots-gore.70.100"
  )
  costumes = Preset.all.map(preset => "{preset.label}")
  for (skirt, labels) in [
    ("Left skirt", costumes + ["Add a tier", "Remove tier 1", "Remove tier 2"]),
    ("Right skirt", costumes[..2] + ["Tango"]),
  ] {
    tab.click(skirt)
    for label in labels {
      before = design_in(tab)
      tab.click(label)
      if tab.is_visible("Undo") { tab.click("Dismiss") }
      after = design_in(tab)
      expect after != before
      tab.back()
      expect design_in(tab) == before
      tab.forward()
      expect design_in(tab) == after
      tab.back()
    }
  }
}

// Every setting that the workroom shows.
fn design_in(tab: BrowserTab) -> List<Text> {
  chosen = tab.texts(css(".workroom [aria-pressed=true], .slider span"))
  dyes = Dye.all.filter(dye => tab.attribute(dye.label, "aria-pressed") == "true")
  chosen + dyes.map(dye => "{dye.name}")
}

test "a link that's damaged throughout gives a message for each part, and stays in the address" {
  set_time_limit(120s)
  damaged = "/?left=junk&right=junk&size=junk&left_name=Gala"
  tab = open_still(damaged)
  expect tab.is_visible("The link’s left skirt couldn’t be read, so here is Swing.")
  expect tab.is_visible("The link’s right skirt couldn’t be read, so here is Ballroom.")
  expect tab.is_visible("The link’s size couldn’t be read, so here is the standard size.")
  expect names_on(tab) == ["Swing", "Ballroom"] and text_of(tab, ".limit") == "145 cm | 165 cm"
  expect tab.address() == damaged
}
