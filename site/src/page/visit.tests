import test_tabs { BrowserTab, css, open_blank_tab, wait }

// Opens the page with its stand still. Few frames make the tests quick, and the cloth moves the
// same.
pub fn open_still(address: Str = "/") -> BrowserTab {
  tab = open_blank_tab()
  tab.set_reduced_motion(true)
  tab.set_frame_rate(10)
  tab.visit(address)
  wait(300ms)
  tab
}

pub fn text_of(tab: BrowserTab, selector: Str) -> Text { tab.texts(css(selector)).join(" | ") }

// The number that a text such as "120 cm" begins with.
pub fn number_in(text: Str) -> Int { text.cut(' ').0.to_int() else panic("that isn't a number") }

pub fn rpm(tab: BrowserTab) -> Int { number_in(text_of(tab, ".speed span")) }

// The strongest of red, green and blue, halfway down the stage and `share` of the way across it.
pub fn hue_at(tab: BrowserTab, share: F64) -> Str {
  wait(200ms)
  stage = tab.bounding_box(css("canvas"))
  color = tab.color_at(css("canvas"), share * stage.width, stage.height / 2.0)
  if color.a < 255 { return "nothing" }
  if color.r > max(color.g, color.b) { "red" } else if color.g > color.b { "green" } else { "blue" }
}

// Turns the stand by about a degree, once the skirts have come to rest.
pub fn nudge(tab: BrowserTab) {
  wait(4s)
  tab.point_at(css("canvas"), 400.0, 200.0)
  tab.pointer_down()
  tab.point_at(css("canvas"), 402.0, 200.0)
  wait(1s)
  tab.pointer_up()
}

// The two skirts' figures on one line of the table.
pub fn line(tab: BrowserTab, measure: Str) -> List<Text> {
  cells = tab.texts(css("tbody :is(th, td)"))
  at = cells.find(measure) else panic("the table has no such line")
  cells[at + 1..at + 3]
}

// The names under the forms, which have to be those over the pieces and the table's columns too.
pub fn names_on(tab: BrowserTab) -> List<Text> {
  manners = tab.texts(css(".caption em"))
  headings = tab.texts(css(".caption h2"))
  names = List.filled_by(headings.size, place => headings[place].replace(" {manners[place]}", ""))
  expect tab.texts(css(".pattern h3")) == names
  expect tab.texts(css("thead th:not(:first-child)")) == names
  names
}
