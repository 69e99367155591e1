// What the page's tests share: ways to open the page, to use it, and to read it back.
import test_tabs { BrowserTab, css, open_blank_tab, wait }

// The buttons under the stage.
pub const stage_buttons: List<Text> = [
  "Flick", "Reverse", "Stop dead", "Keep spinning", "Slow motion", "Clear outlines",
]

// Opens the page with its stand still. Few frames make the tests quick, and the cloth moves the
// same.
pub fn open_still(address: Str = "/") -> BrowserTab {
  tab = open_blank_tab()
  tab.set_reduced_motion(true)
  tab.set_frame_rate(10)
  tab.visit(address)
  wait(300ms)
  tab
}

pub fn text_of(tab: BrowserTab, selector: Str) -> Text { tab.texts(css(selector)).join(" | ") }

// The number that a text such as "120 cm" begins with.
pub fn number_in(text: Str) -> Int { text.cut(' ').0.to_int() else panic("that isn't a number") }

pub fn rpm(tab: BrowserTab) -> Int { number_in(text_of(tab, ".speed span")) }

// The strongest of red, green and blue, halfway down the stage and `share` of the way across it.
pub fn hue_at(tab: BrowserTab, share: F64) -> Str {
  wait(200ms)
  stage = tab.bounding_box(css("canvas"))
  color = tab.color_at(css("canvas"), share * stage.width, stage.height / 2.0)
  if color.a < 255 { return "nothing" }
  if color.r > max(color.g, color.b) { "red" } else if color.g > color.b { "green" } else { "blue" }
}

// Leaves the button down.
pub fn press_on_stage(tab: BrowserTab, x: F64 = 400.0, y: F64 = 200.0) {
  tab.point_at(css("canvas"), x, y)
  tab.pointer_down()
}

// Turns the stand by about a degree, once the skirts have come to rest.
pub fn nudge(tab: BrowserTab) {
  wait(4s)
  press_on_stage(tab)
  tab.point_at(css("canvas"), 402.0, 200.0)
  wait(1s)
  tab.pointer_up()
}

// Types a key at a time, in whatever has the focus.
pub fn type_keys(tab: BrowserTab, text: Str) {
  for letter in text.chars {
    tab.press(if letter == ' ' { "space" } else { "{letter}" })
  }
}

// Presses Copy link, and returns what was copied as an address that another tab can open.
pub fn copied_link(tab: BrowserTab) -> Text {
  tab.click("Copy link")
  query = (tab.copied() else "").cut('?').1 else panic("the link has no query")
  "/?{query}"
}

// The figures on one line of the table, for each skirt that's shown.
pub fn line(tab: BrowserTab, measure: Str) -> List<Text> {
  cells = tab.texts(css("tbody :is(th, td)"))
  at = cells.find(measure) else panic("the table has no such line")
  cells[at + 1..at + tab.count(css("thead th"))]
}

pub fn degrees_wound(tab: BrowserTab) -> List<Int> {
  line(tab, "Wound on after a stop").map(text => number_in(text.replace("°", "")))
}

// The names under the forms, which have to be those over the pieces and the table's columns too.
pub fn names_on(tab: BrowserTab) -> List<Text> {
  manners = tab.texts(css(".caption em"))
  headings = tab.texts(css(".caption h2"))
  names = List.filled_by(headings.size, place => headings[place].replace(" {manners[place]}", ""))
  expect tab.texts(css(".pattern h3")) == names
  expect tab.texts(css("thead th:not(:first-child)")) == names
  names
}
