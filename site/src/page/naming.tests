// Typing a name, and where the page then shows it.
import test_tabs { BrowserTab, css, wait }
import ./visit { line, names_on, open_still, text_of, type_keys }

with test_tabs

fn hint(tab: BrowserTab) -> Text? { tab.attribute("Name", "placeholder") }

// Every figure on the page, and the colors down a line that crosses the left skirt's outline.
fn all_but_names(tab: BrowserTab) -> List<Text> {
  stage = tab.bounding_box(css("canvas"))
  colors = List.filled_by(100, step => {
    y = (0.3 + 0.003 * F64(step)) * stage.height
    color = tab.color_at(css("canvas"), 0.25 * stage.width - 0.25 * stage.height, y)
    "{color.r} {color.g} {color.b} {color.a}"
  })

  expect colors.any(color => color != "0 0 0 0")
  tab.texts(css(".caption em, .caption dd, .pattern p, tbody td")) + colors
}

test "a skirt takes her name as she types it, and nothing else changes" {
  set_time_limit(240s)
  tab = open_still()
  expect tab.value("Name") == "" and hint(tab) == "Swing"
  tab.click("Flick")
  wait(2s)
  tab.click("Stop dead")
  wait(12s)
  before = all_but_names(tab)
  expect not line(tab, "Widest flare").has("–")

  tab.focus("Name")
  var typed = ""
  for letter in "Spring gala".chars {
    type_keys(tab, "{letter}")
    typed.push_char(letter)
    expect tab.value("Name") == typed and names_on(tab) == [typed.trim(), "Ballroom"]
  }

  wait(1s)
  expect all_but_names(tab) == before
  expect tab.attribute("Swing", "aria-pressed") == "true"
  expect text_of(tab, "[role=tab]") == "Left skirt | Right skirt"
}

test "naming a skirt in mid-spin leaves it moving just as it would have" {
  set_time_limit(120s)
  figures = ["", "Spring gala"].map(name => {
    tab = open_still()
    tab.click("Flick")
    wait(500ms)
    tab.type("Name", name)
    wait(1s)
    shown = text_of(tab, ".speed span, .caption em, .caption dd")
    tab.close()
    shown
  })

  expect figures[0] == figures[1] and not figures[0].contains("–")
}

test "a name stays through changes of cut, color and size, until its box is emptied" {
  set_time_limit(120s)
  tab = open_still()
  tab.type("Name", "Spring gala")
  for label in ["Velvet 300 g/m²", "Orchid", "Add a tier"] { tab.click(label) }
  tab.type("Waist", "85")
  expect names_on(tab) == ["Spring gala", "Ballroom"]
  tab.type("Length of tier 1", "40")
  for label in ["Gore for tier 1", "Remove tier 2", "Lace", "6 panels", "Bands", "Standard size"] {
    tab.click(label)
  }

  tab.click("Right skirt")
  expect tab.value("Name") == "" and hint(tab) == "Ballroom"
  tab.click("Left skirt")
  expect tab.value("Name") == "Spring gala" and hint(tab) == "Left skirt"
  for blank in ["", "   "] {
    tab.type("Name", blank)
    expect names_on(tab) == ["Left skirt", "Ballroom"] and not tab.address().contains("_name")
  }

  tab.click("Jade")
  expect tab.value("Name") == ""
}

test "a name's spaces are tidied, and it outlasts being shown alone and a reload" {
  set_time_limit(120s)
  tab = open_still()
  tab.click("Right skirt")
  tab.type("Name", "  Act 2   finale ")
  expect tab.value("Name") == "  Act 2   finale " and names_on(tab) == ["Swing", "Act 2 finale"]
  tab.click("Show both")
  expect tab.value("Name") == "Act 2 finale" and names_on(tab) == ["Act 2 finale"]
  tab.reload()
  tab.click("Right skirt")
  expect tab.value("Name") == "Act 2 finale"
}

test "two skirts can be told apart, whatever she names them" {
  set_time_limit(120s)
  tab = open_still()
  tab.type("Name", "Ballroom")
  expect names_on(tab) == ["Ballroom (left)", "Ballroom"]
  tab.click("Right skirt")
  tab.type("Name", "Ballroom")
  expect names_on(tab) == ["Ballroom (left)", "Ballroom (right)"]
  tab.click("Show both")
  expect names_on(tab) == ["Ballroom (right)"] and tab.value("Name") == "Ballroom"
}

test "a 25th character isn't taken, in any alphabet" {
  set_time_limit(120s)
  tab = open_still()
  for character in ["W", "💃", "कि"] {
    tab.type("Name", character.repeat(25))
    expect tab.value("Name") == character.repeat(24)
    expect names_on(tab) == [character.repeat(24), "Ballroom"]
  }
}

test "a letter typed in the middle of a full name isn't taken, and the caret stays there" {
  set_time_limit(120s)
  tab = open_still()
  tab.type("Name", "💃idsummer night waltz in")
  for key in ["left", "left", "left", "x"] { tab.press(key) }
  expect tab.value("Name") == "💃idsummer night waltz in"
  for key in ["backspace", "s"] { tab.press(key) }
  expect names_on(tab) == ["💃idsummer night walts in", "Ballroom"]
}

test "a paste is cut to the room that's left, however long it is" {
  set_time_limit(120s)
  tab = open_still()
  tab.type("Name", " gala")
  tab.press("home")
  tab.paste("Name", "  Midsummer   night waltz ".repeat(10_000))
  expect tab.value("Name") == "Midsummer night wal gala"
  expect names_on(tab) == ["Midsummer night wal gala", "Ballroom"]
}

test "a character that can't be seen neither makes a name nor tells two apart" {
  set_time_limit(120s)
  (query, left, right) = each(
    ("left_name=Gala&right_name=Gala%E2%80%8B", "Gala (left)", "Gala (right)"),
    ("left_name=Ballroom%E2%80%8E", "Ballroom (left)", "Ballroom"),
    ("left_name=%E2%80%8B", "Swing", "Ballroom"),
  )
  tab = open_still("/?{query}")
  seen = names_on(tab).map(name => name.replace("\u{200b}", "").replace("\u{200e}", ""))
  expect seen == [left, right]
}
