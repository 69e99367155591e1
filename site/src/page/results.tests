import sim { always }
import test_tabs { BrowserTab, css, wait }
import ./visit { degrees_wound, line, names_on, number_in, open_still, text_of }

with test_tabs

fn figures(tab: BrowserTab, selector: Str) -> List<Int> { tab.texts(css(selector)).map(number_in) }

fn twirled() -> BrowserTab {
  tab = open_still()
  tab.type("Turns a minute", "90")
  wait(3s)
  tab
}

// Whether anything is drawn in the air, well to one side of the left form.
fn is_air_marked(tab: BrowserTab) -> Bool {
  stage = tab.bounding_box(css("canvas"))
  x = 0.25 * stage.width - 0.25 * stage.height
  for y in 0..(0.3 * stage.height).to_int_clamped() by 2 {
    if tab.color_at(css("canvas"), x, 0.25 * stage.height + F64(y)).a > 0 { return true }
  }

  false
}

test "the captions say how each skirt flies, and how near it is to its pattern's limit" {
  set_time_limit(120s)
  tab = twirled()
  expect text_of(tab, ".caption h2") == "Swing floats | Ballroom ripples"

  // Each can open flat, to twice its length and the waist's 21 cm.
  expect figures(tab, ".limit") == [145, 165]
  (now, widest) = (figures(tab, ".now"), figures(tab, ".widest"))
  expect 135 <= now[0] <= widest[0] <= 145 and 146 <= now[1] <= widest[1] <= 165

  bar = tab.bounding_box(css(".dye-jade .gauge")).width
  filled = tab.bounding_box(css(".dye-jade .gauge div:last-child")).width
  expect (165.0 * filled / bar).is_near(F64(now[1]), 1.0)
}

test "a stop wraps the skirts, and their outlines hang in the air until they're cleared" {
  set_time_limit(120s)
  tab = twirled()
  tab.click("Stop dead")
  wait(700ms)
  expect tab.texts(css(".caption h2"))[0] == "Swing wraps"
  widest = figures(tab, ".widest")
  wait(3s)
  expect figures(tab, ".widest") == widest and figures(tab, ".now")[0] < 60
  expect is_air_marked(tab)

  tab.click("Clear outlines")
  wait(200ms)
  expect text_of(tab, ".widest") == "– | –" and tab.is_disabled("Clear outlines")
  expect not is_air_marked(tab)
}

test "a new color keeps the outlines, but a new cut clears both" {
  set_time_limit(120s)
  tab = open_still()
  tab.click("Flick")
  wait(500ms)
  tab.click("Stop dead")
  tab.click("Orchid")
  wait(300ms)
  expect figures(tab, ".widest").size == 2
  tab.click("Half circle for tier 1")
  wait(200ms)
  expect text_of(tab, ".widest") == "– | –"

  // A half circle's hem is 67 + 62 pi = 262 cm round.
  expect figures(tab, ".limit") == [83, 165]
}

test "a skirt that comes back on the stage clears both outlines" {
  set_time_limit(120s)
  tab = open_still()
  for label in ["Show both", "Flick"] { tab.click(label) }
  wait(500ms)
  tab.click("Stop dead")
  wait(300ms)
  expect figures(tab, ".widest").size == 1
  tab.click("Show both")
  wait(200ms)
  expect text_of(tab, ".widest") == "– | –"
}

test "the same cut on both forms gives the same figures" {
  set_time_limit(120s)
  tiered = "4-cotton-lace-jade-solid-rectangle.30.200-rectangle.40.250"
  tab = open_still("/?left={tiered}&right={tiered}")
  tab.type("Turns a minute", "120")
  wait(2s)

  // The hem is five times the 67.2 cm waist, so it's 107 cm across.
  expect figures(tab, ".limit") == [107, 107] and figures(tab, ".widest") == [107, 107]
  expect figures(tab, ".now")[0] == figures(tab, ".now")[1]
}

test "a skirt that's chosen in mid-spin is measured over the same spin as its rival" {
  set_time_limit(120s)
  tab = open_still()
  tab.click("Right skirt")
  tab.type("Turns a minute", "60")
  wait(2s)
  for label in ["Keep spinning", "Swing"] { tab.click(label) }
  wait(3s)
  widest = figures(tab, ".widest")
  expect widest[0] == widest[1]
}

fn are_widths_allowed(tab: BrowserTab) -> Bool {
  limits = figures(tab, ".limit")
  in_table = line(tab, "Widest flare")
  [tab.texts(css(".now")), tab.texts(css(".widest")), in_table].all(texts => {
    widths = texts.map(text => if text == "–" { 0 } else { number_in(text) })
    widths.size == limits.size
      and List.filled_by(limits.size, at => limits[at] - widths[at]).all(spare => spare >= 0)
  })
}

test "no width on the page is ever over its skirt's limit, however the skirts or the size change" {
  set_time_limit(120s)
  tab = open_still()
  tab.type("Turns a minute", "120")
  always(
    () => are_widths_allowed(tab),
    () => {
      for label in [
        "Dirndl", "Show both", "Right skirt", "Left skirt", "Dervish", "Gore for tier 1",
      ] {
        wait(1400ms)
        tab.click(label)
      }

      wait(1400ms)
      tab.type("Hips", "50")
      wait(400ms)
    },
  )
}

test "a narrow skirt is ringed by its wider rival's outline, in the rival's color" {
  set_time_limit(120s)
  tab = open_still()
  for label in ["Tango", "Overhead", "Keep spinning"] { tab.click(label) }
  wait(3s)

  // This looks above the left form, well beyond Tango's hem. It takes two columns to be sure of a
  // dash.
  stage = tab.bounding_box(css("canvas"))
  var greens = 0
  for y in 0..(0.2 * stage.height).to_int_clamped() {
    for x in [0.0, 4.0] {
      color = tab.color_at(css("canvas"), 0.25 * stage.width + x, F64(y))
      if color.a > 5 and color.g > color.r { greens += 1 }
    }
  }

  expect greens > 0
}

test "the stage explains the dashes only while both skirts are shown" {
  set_time_limit(120s)
  tab = open_still()
  tab.click("Flick")
  wait(1s)
  expect text_of(tab, ".legend")
    == "The outline is a skirt’s widest flare. Dashes show the other’s."
  tab.click("Show both")
  wait(1500ms)
  expect text_of(tab, ".legend") == "The outline is a skirt’s widest flare."
}

test "a skirt that's shown alone hands its figures on to the same cut, until both are shown" {
  set_time_limit(120s)
  tab = open_still("/?right=4-cotton-ribbon-jade-solid-circle.62.100")
  for label in ["Show both", "Flick"] { tab.click(label) }
  wait(2s)
  tab.click("Stop dead")
  wait(2s)
  wound = degrees_wound(tab)
  expect names_on(tab) == ["Swing (left)"] and text_of(tab, ".widest") == "143 cm"
  expect (wound[0] - 210).abs() <= 5

  tab.click("Right skirt")
  wait(500ms)
  expect names_on(tab) == ["Swing (right)"] and text_of(tab, ".widest") == "143 cm"
  expect degrees_wound(tab) == wound

  tab.click("Show both")
  wait(500ms)
  expect text_of(tab, ".widest") == "– | –" and line(tab, "Wound on after a stop") == ["–", "–"]
}
