import test_tabs { css, wait }
import ./visit { degrees_wound, line, nudge, number_in, open_still, text_of }

with test_tabs

test "every piece is laid out, at its own size" {
  set_time_limit(120s)
  tab = open_still()
  tab.click("Prairie")
  expect tab.count(css(".pattern.dye-cornflower .piece")) == 12
  expect tab.texts(css(".pattern.dye-cornflower p")) == [
    "Cut 4: 22 cm long, 33.6 cm along the top, 33.6 cm along the bottom",
    "Cut 4: 24 cm long, 58.8 cm along the top, 58.8 cm along the bottom",
    "Cut 4: 26 cm long, 102.9 cm along the top, 102.9 cm along the bottom",
  ]
  expect text_of(tab, ".pattern.dye-jade p")
    == "Cut 8: 72 cm long, 8.4 cm along the top, 121.5 cm along the bottom"

  // Ballroom's pieces are quarter circles of radius 773 mm, so they're 1094 mm from corner to
  // corner.
  strip = tab.bounding_box(css(".dye-cornflower .pieces:last-child .piece:first-child"))
  quarter = tab.bounding_box(css(".dye-jade .pieces .piece:first-child"))
  expect (strip.width / strip.height).is_near(1029.0 / 260.0, 0.02)
  expect (strip.width / quarter.width).is_near(1029.0 / 1094.0, 0.005)
}

test "a piece's top and bottom are given to the millimeter, so the tops add up to the waist" {
  set_time_limit(120s)
  tab = open_still()
  expect tab.texts(css(".pattern p")) == [
    "Cut 4: 62 cm long, 16.8 cm along the top, 114.2 cm along the bottom",
    "Cut 8: 72 cm long, 8.4 cm along the top, 121.5 cm along the bottom",
  ]

  tab.visit(
    "/?left=12-cotton-plain-jade-solid-circle.60.100&right=12-cotton-plain-jade-solid-rectangle.30.250"
  )
  expect tab.texts(css(".pattern p")) == [
    "Cut 12: 60 cm long, 5.6 cm along the top, 37.1 cm along the bottom",
    "Cut 12: 30 cm long, 14.0 cm along the top, 14.0 cm along the bottom",
  ]
}

test "the table adds up each skirt's cloth, weight, hem and seams" {
  set_time_limit(120s)
  tab = open_still()
  tab.click("Dirndl")
  tab.click("Denim 420 g/m²")
  tab.click("Coins")
  tab.click("6 panels")

  // The dirndl is 1.68 m by 0.64 m. Ballroom is 0.72 m long, and widens from 0.67 m to 9.72 m.
  expect line(tab, "Cloth") == ["1.1 m² of denim", "3.7 m² of satin"]
  expect line(tab, "Weight, with its trim") == ["603 g", "483 g"]
  expect line(tab, "Hem to finish") == ["168 cm", "9.7 m"]
  expect line(tab, "Seams, with the waistband’s") == ["18", "24"]
}

test "the table reports a twirl" {
  set_time_limit(120s)
  tab = open_still()
  expect line(tab, "Widest flare") == ["–", "–"]
  tab.click("Tango")
  tab.click("Flick")
  wait(2s)
  expect line(tab, "Wound on after a stop") == ["–", "–"]

  // The waist is 108 cm up. Tango's 70 cm open only to a steep cone, while Ballroom's 72 cm fly
  // nearly level.
  heights = line(tab, "Highest hem, from the turntable").map(number_in)
  expect 38 < heights[0] < 53 and 86 < heights[1] < 116
  tab.click("Stop dead")
  wait(1s)
  expect line(tab, "Widest flare") == tab.texts(css(".widest"))
  expect degrees_wound(tab).all(degrees => 60 < degrees < 360)
}

test "a skirt that's shown alone has the table to itself" {
  set_time_limit(120s)
  tab = open_still()
  tab.click("Right skirt")
  tab.click("Show both")
  expect text_of(tab, "thead th") == "Measure | Ballroom"
    and text_of(tab, ".pattern h3") == "Ballroom"
  expect tab.is_visible("9.7 m")
}

test "a hem that has hardly moved is reported at the height where it hangs" {
  set_time_limit(120s)
  tab = open_still()
  nudge(tab)

  // From 108 cm up, Swing's 62 cm lose 1 to the hips, and Ballroom's 72 lose 8 to its horsehair.
  expect line(tab, "Highest hem, from the turntable") == ["47 cm", "44 cm"]
}

test "a new cut isn't shown with the last one's widest flare" {
  set_time_limit(120s)
  tab = open_still()
  tab.type("Turns a minute", "120")
  wait(1400ms)
  tab.click("Tango")
  expect line(tab, "Widest flare") == ["–", "–"]
}
