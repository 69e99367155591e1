// How a name is had back: by the page's Undo, by Back, and from the keyboard.
import random
import test_tabs { BrowserTab, css }
import ./visit { names_on, open_still, type_keys }

with test_tabs

fn is_spring_gala(tab: BrowserTab) -> Bool {
  pieces = tab.texts(css(".pattern:first-child p"))
  names_on(tab) == ["Spring gala", "Ballroom"]
    and tab.value("Name") == "Spring gala"
    and pieces == ["Cut 4: 62 cm long, 16.8 cm along the top, 114.2 cm along the bottom"]
}

fn expect_left_name(tab: BrowserTab, name: Str) {
  expect tab.value("Name") == name and names_on(tab) == [name, "Ballroom"]
  expect tab.address().contains("&left_name={name.replace(" ", "%20")}&")
}

type Edit =
  | word
  | paste
  | select_all
  | backspace
  | home
  | costume
  | leave
  | other_skirt
  | undo
  | redo

test "a costume clears a name, and Undo or Back restores it with the cut" {
  set_time_limit(120s)
  costume = each("Tango", "Swing")
  tab = open_still()
  tab.type("Name", "Spring gala")
  tab.click(costume)
  expect names_on(tab) == [costume, "Ballroom"] and tab.value("Name") == ""
  tab.click("Undo")
  expect is_spring_gala(tab)
  tab.click(costume)
  expect names_on(tab) == [costume, "Ballroom"]
  tab.back()
  expect is_spring_gala(tab)
}

test "a costume and its Undo leave the other skirt's name alone" {
  set_time_limit(120s)
  tab = open_still("/?left_name=Spring%20gala&right_name=Encore")
  tab.click("Tango")
  expect names_on(tab) == ["Tango", "Encore"]
  tab.click("Right skirt")
  tab.type("Name", "Finale")
  tab.click("Undo")
  expect names_on(tab) == ["Spring gala", "Finale"] and tab.value("Name") == "Finale"
}

test "the box follows Back, even while it's being typed in" {
  set_time_limit(120s)
  tab = open_still("/?left_name=Spring%20gala")
  tab.click("Tango")
  tab.type("Name", "Encore ")
  tab.back()
  expect is_spring_gala(tab)
}

test "a costume that replaces an unnamed costume offers no Undo" {
  set_time_limit(120s)
  tab = open_still("/?right_name=Encore")
  tab.type("Name", "   ")
  tab.click("Tango")
  expect tab.value("Name") == "" and not tab.is_visible("Undo")
}

test "Ctrl+Z takes back a paste that was cut to fit, and Ctrl+Shift+Z makes it again" {
  set_time_limit(120s)
  tab = open_still()
  tab.focus("Name")
  type_keys(tab, "Spring gala")
  tab.press("ctrl+a")
  tab.paste("Name", "Midsummer night waltz in blue")
  expect_left_name(tab, "Midsummer night waltz in")
  tab.press("ctrl+z")
  expect_left_name(tab, "Spring gala")
  tab.press("ctrl+shift+z")
  expect_left_name(tab, "Midsummer night waltz in")
}

test "after a costume has cleared a name, the keys leave it clear, and the page's Undo restores it" {
  set_time_limit(120s)
  tab = open_still()
  tab.focus("Name")
  type_keys(tab, "Spring gala")
  tab.click("Tango")
  if each(false, true) { tab.focus("Name") }
  for key in ["ctrl+z", "ctrl+shift+z"] {
    tab.press(key)
    expect names_on(tab) == ["Tango", "Ballroom"] and tab.value("Name") == ""
  }

  tab.click("Undo")
  expect is_spring_gala(tab)
}

test "a run of typing is undone at once, with the caret put back, and a refused key is no step" {
  set_time_limit(120s)
  tab = open_still("/?left_name=night%20waltz%20in")
  tab.focus("Name")
  tab.press("home")
  type_keys(tab, "Midsummer ")
  tab.press("end")
  type_keys(tab, "x")
  tab.press("ctrl+z")
  expect_left_name(tab, "night waltz in")
  tab.press("ctrl+y")
  expect_left_name(tab, "Midsummer night waltz in")
  tab.press("ctrl+z")
  type_keys(tab, "A ")
  expect_left_name(tab, "A night waltz in")

  // The keys work from another control too.
  tab.click("Jade")
  tab.press("ctrl+z")
  expect_left_name(tab, "night waltz in")
  tab.press("ctrl+shift+z")
  expect_left_name(tab, "A night waltz in")
}

test "Ctrl+Z starts afresh after a change to the other skirt and back" {
  set_time_limit(120s)
  tab = open_still()
  tab.focus("Name")
  type_keys(tab, "Gala")
  for label in ["Right skirt", "Left skirt"] { tab.click(label) }
  tab.press_in("Name", "ctrl+z")
  expect_left_name(tab, "Gala")
  tab.press("end")
  type_keys(tab, " night")
  expect_left_name(tab, "Gala night")
  for _ in 0..2 {
    tab.press("ctrl+z")
    expect_left_name(tab, "Gala")
  }
}

test "however a name was edited, the keys give its skirt only a name that it has had" {
  set_time_limit(240s)
  var rng = random.new(each(1, 2, 3, 4)), lane = 0
  var had: List<(Int, Text)> = [(0, ""), (1, "")]
  tab = open_still()
  tab.focus("Name")
  for _ in 0..5 {
    var edits: List<Edit> = Edit.all + [Edit.undo, Edit.undo, Edit.redo]
    rng.shuffle(edit edits)
    for step in edits {
      if step is :word | :select_all | :backspace | :home { tab.focus("Name") }
      match step {
        :word => type_keys(tab, "Act  {rng.below(10)} ")
        :paste => tab.paste("Name", "Midsummer night waltz in blue")
        :select_all => tab.press("ctrl+a")
        :backspace | :home => tab.press(step.name)
        :costume => tab.click("Tango")
        :leave => tab.click("Jade")
        :other_skirt => {
          lane = 1 - lane
          tab.click(["Left skirt", "Right skirt"][lane])
        }
        :undo => tab.press("ctrl+z")
        :redo => tab.press("ctrl+shift+z")
      }

      // The box has the whole name, and nothing more.
      name = tab.value("Name").words().list().join(" ")
      expect name.size <= 24
      expect name == "" or names_on(tab)[lane].cut_text(" (").0 == name
      if step is :undo | :redo { expect had.has((lane, name)) } else { had.push((lane, name)) }
    }
  }
}
