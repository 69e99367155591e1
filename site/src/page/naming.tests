import random
import test_tabs { BrowserTab, css, wait }
import ./visit { copied_link, line, names_on, open_still, text_of, type_keys }

with test_tabs

test "a long name in a link is cut to 24 characters" {
  set_time_limit(120s)
  tab = open_still(
    "/?left=4-cotton-plain-jade-solid-circle.60.100&left_name=Midsummer%20night%20waltz%20in%20blue"
  )
  expect names_on(tab) == ["Midsummer night waltz in", "Ballroom"]
  expect tab.texts(css(".limit"))[0] == "141 cm"
}

test "a name with no skirt in the link goes on the usual costume" {
  set_time_limit(120s)
  tab = open_still("/?right_name=Encore")
  expect names_on(tab) == ["Swing", "Encore"]
  tab.click("Right skirt")
  expect tab.attribute("Ballroom", "aria-pressed") == "true"
  expect text_of(tab, ".limit") == "145 cm | 165 cm"
}

test "a skirt that can't be read loses its name, and the other keeps its own" {
  set_time_limit(120s)
  (rest, on_right) = each(("", "Ballroom"), ("&right_name=Gala", "Gala"))
  tab = open_still("/?left=junk&left_name=Encore{rest}")
  expect tab.is_visible("The link’s left skirt couldn’t be read, so here is Swing.")
  expect names_on(tab) == ["Swing", on_right]
}

test "the address has the names that there are, and is as it always was without them" {
  set_time_limit(120s)
  (given, written) = each(
    ("", ""),
    ("left_name=&right_name=%20", ""),
    ("right_name=+Act++2.", "&right_name=Act%202."),
    ("right_name=B&left_name=A", "&left_name=A&right_name=B"),
  )
  tab = open_still("/?{given}")
  tab.click("Copy link")
  left = "4-cotton-ribbon-scarlet-dots-circle.62.100"
  right = "8-satin-horsehair-jade-solid-double_circle.72.100"
  expect tab.address() == "/?left={left}&right={right}{written}&size=67.96.108"
}

fn hint(tab: BrowserTab) -> Text? { tab.attribute("Name", "placeholder") }

// Every figure on the page, and the colors down a line that crosses the left skirt's outline.
fn all_but_names(tab: BrowserTab) -> List<Text> {
  stage = tab.bounding_box(css("canvas"))
  colors = List.filled_by(100, step => {
    y = (0.3 + 0.003 * F64(step)) * stage.height
    color = tab.color_at(css("canvas"), 0.25 * stage.width - 0.25 * stage.height, y)
    "{color.r} {color.g} {color.b} {color.a}"
  })

  expect colors.any(color => color != "0 0 0 0")
  tab.texts(css(".caption em, .caption dd, .pattern p, tbody td")) + colors
}

test "a skirt takes her name as she types it, and nothing else changes" {
  set_time_limit(240s)
  tab = open_still()
  expect tab.value("Name") == "" and hint(tab) == "Swing"
  tab.click("Flick")
  wait(2s)
  tab.click("Stop dead")
  wait(12s)
  before = all_but_names(tab)
  expect not line(tab, "Widest flare").has("–")

  tab.focus("Name")
  var typed = ""
  for letter in "Spring gala".chars {
    type_keys(tab, "{letter}")
    typed.push_char(letter)
    expect tab.value("Name") == typed and names_on(tab) == [typed.trim(), "Ballroom"]
  }

  wait(1s)
  expect all_but_names(tab) == before
  expect tab.attribute("Swing", "aria-pressed") == "true"
  expect text_of(tab, "[role=tab]") == "Left skirt | Right skirt"
}

test "naming a skirt in mid-spin leaves it moving just as it would have" {
  set_time_limit(120s)
  figures = ["", "Spring gala"].map(name => {
    tab = open_still()
    tab.click("Flick")
    wait(500ms)
    tab.type("Name", name)
    wait(1s)
    shown = text_of(tab, ".speed span, .caption em, .caption dd")
    tab.close()
    shown
  })

  expect figures[0] == figures[1] and not figures[0].contains("–")
}

test "a name stays through changes of cut, color and size, until its box is emptied" {
  set_time_limit(120s)
  tab = open_still()
  tab.type("Name", "Spring gala")
  for label in ["Velvet 300 g/m²", "Orchid", "Add a tier"] { tab.click(label) }
  tab.type("Waist", "85")
  expect names_on(tab) == ["Spring gala", "Ballroom"]
  tab.type("Length of tier 1", "40")
  for label in ["Gore for tier 1", "Remove tier 2", "Lace", "6 panels", "Bands", "Standard size"] {
    tab.click(label)
  }

  tab.click("Right skirt")
  expect tab.value("Name") == "" and hint(tab) == "Ballroom"
  tab.click("Left skirt")
  expect tab.value("Name") == "Spring gala" and hint(tab) == "Left skirt"
  for blank in ["", "   "] {
    tab.type("Name", blank)
    expect names_on(tab) == ["Left skirt", "Ballroom"] and not tab.address().contains("_name")
  }

  tab.click("Jade")
  expect tab.value("Name") == ""
}

test "a name's spaces are tidied, and it outlasts being shown alone and a reload" {
  set_time_limit(120s)
  tab = open_still()
  tab.click("Right skirt")
  tab.type("Name", "  Act 2   finale ")
  expect tab.value("Name") == "  Act 2   finale " and names_on(tab) == ["Swing", "Act 2 finale"]
  tab.click("Show both")
  expect tab.value("Name") == "Act 2 finale" and names_on(tab) == ["Act 2 finale"]
  tab.reload()
  tab.click("Right skirt")
  expect tab.value("Name") == "Act 2 finale"
}

test "any name is shown as plain text, and comes back from a reload and a copied link" {
  set_time_limit(240s)
  (left, right) = each(
    ("Zoë’s #1 & <b>50%</b>", "Юбка-солнце 2.0 + a=b?"),
    ("%20%zz+%2B &size=1", ".."),
    (`"it's" \ /a/../;{x}`, "שמלה 💃🏽 舞 e\u{308}"),
  )
  tab = open_still()
  tab.type("Name", left)
  tab.click("Right skirt")
  tab.type("Name", right)
  expect names_on(tab) == [left, right] and tab.count(css("b")) == 0
  tab.reload()
  expect names_on(tab) == [left, right]
  address = copied_link(tab)
  tab.close()

  friend = open_still(address)
  expect names_on(friend) == [left, right]
  for (skirt, name, costume) in [
    ("Left skirt", left, "Swing"),
    ("Right skirt", right, "Ballroom"),
  ] {
    friend.click(skirt)
    expect friend.value("Name") == name and friend.attribute(costume, "aria-pressed") == "true"
  }
}

test "characters that can't be typed also stay in the address" {
  set_time_limit(120s)
  name = "a%00%01%7F%E2%80%AE%EF%BF%BF%F4%8F%BF%BFz"
  tab = open_still("/?left_name={name}")
  tab.click("Jade")
  expect tab.address().contains("&left_name={name}&")
}

test "two skirts can be told apart, whatever she names them" {
  set_time_limit(120s)
  tab = open_still()
  tab.type("Name", "Ballroom")
  expect names_on(tab) == ["Ballroom (left)", "Ballroom"]
  tab.click("Right skirt")
  tab.type("Name", "Ballroom")
  expect names_on(tab) == ["Ballroom (left)", "Ballroom (right)"]
  tab.click("Show both")
  expect names_on(tab) == ["Ballroom (right)"] and tab.value("Name") == "Ballroom"
}

test "a 25th character isn't taken, in any alphabet" {
  set_time_limit(120s)
  tab = open_still()
  for character in ["W", "💃", "कि"] {
    tab.type("Name", character.repeat(25))
    expect tab.value("Name") == character.repeat(24)
    expect names_on(tab) == [character.repeat(24), "Ballroom"]
  }
}

test "a letter typed in the middle of a full name isn't taken, and the caret stays there" {
  set_time_limit(120s)
  tab = open_still()
  tab.type("Name", "💃idsummer night waltz in")
  for key in ["left", "left", "left", "x"] { tab.press(key) }
  expect tab.value("Name") == "💃idsummer night waltz in"
  for key in ["backspace", "s"] { tab.press(key) }
  expect names_on(tab) == ["💃idsummer night walts in", "Ballroom"]
}

test "a paste is cut to the room that's left, however long it is" {
  set_time_limit(120s)
  tab = open_still()
  tab.type("Name", " gala")
  tab.press("home")
  tab.paste("Name", "  Midsummer   night waltz ".repeat(10_000))
  expect tab.value("Name") == "Midsummer night wal gala"
  expect names_on(tab) == ["Midsummer night wal gala", "Ballroom"]
}

fn is_spring_gala(tab: BrowserTab) -> Bool {
  pieces = tab.texts(css(".pattern:first-child p"))
  names_on(tab) == ["Spring gala", "Ballroom"]
    and tab.value("Name") == "Spring gala"
    and pieces == ["Cut 4: 62 cm long, 16.8 cm along the top, 114.2 cm along the bottom"]
}

test "a costume clears a name, and Undo or Back restores it with the cut" {
  set_time_limit(120s)
  costume = each("Tango", "Swing")
  tab = open_still()
  tab.type("Name", "Spring gala")
  tab.click(costume)
  expect names_on(tab) == [costume, "Ballroom"] and tab.value("Name") == ""
  tab.click("Undo")
  expect is_spring_gala(tab)
  tab.click(costume)
  expect names_on(tab) == [costume, "Ballroom"]
  tab.back()
  expect is_spring_gala(tab)
}

test "a costume and its Undo leave the other skirt's name alone" {
  set_time_limit(120s)
  tab = open_still("/?left_name=Spring%20gala&right_name=Encore")
  tab.click("Tango")
  expect names_on(tab) == ["Tango", "Encore"]
  tab.click("Right skirt")
  tab.type("Name", "Finale")
  tab.click("Undo")
  expect names_on(tab) == ["Spring gala", "Finale"] and tab.value("Name") == "Finale"
}

test "the box follows Back, even while it's being typed in" {
  set_time_limit(120s)
  tab = open_still("/?left_name=Spring%20gala")
  tab.click("Tango")
  tab.type("Name", "Encore ")
  tab.back()
  expect is_spring_gala(tab)
}

test "a costume that replaces an unnamed costume offers no Undo" {
  set_time_limit(120s)
  tab = open_still("/?right_name=Encore")
  tab.type("Name", "   ")
  tab.click("Tango")
  expect tab.value("Name") == "" and not tab.is_visible("Undo")
}

test "every character on a keyboard comes back from a reload" {
  set_time_limit(120s)
  tab = open_still()
  for first in 33..127 by 24 {
    name = List.filled_by(min(24, 127 - first), at => "{Char(u8(first + at))}").join("")
    tab.type("Name", name)
    tab.reload()
    expect tab.value("Name") == name and names_on(tab) == [name, "Ballroom"]
  }
}

test "a link that was cut off in the middle of a name's character still opens" {
  set_time_limit(120s)
  tab = open_still("/?left=6-satin-plain-jade-solid-gore.70.100&left_name=Zo%C3%AB%E2%8")
  expect tab.attribute("Tango", "aria-pressed") == "true"
  expect names_on(tab)[0].starts_with("Zoë")
}

fn expect_left_name(tab: BrowserTab, name: Str) {
  expect tab.value("Name") == name and names_on(tab) == [name, "Ballroom"]
  expect tab.address().contains("&left_name={name.replace(" ", "%20")}&")
}

test "Ctrl+Z takes back a paste that was cut to fit, and Ctrl+Shift+Z makes it again" {
  set_time_limit(120s)
  tab = open_still()
  tab.focus("Name")
  type_keys(tab, "Spring gala")
  tab.press("ctrl+a")
  tab.paste("Name", "Midsummer night waltz in blue")
  expect_left_name(tab, "Midsummer night waltz in")
  tab.press("ctrl+z")
  expect_left_name(tab, "Spring gala")
  tab.press("ctrl+shift+z")
  expect_left_name(tab, "Midsummer night waltz in")
}

test "after a costume has cleared a name, the keys leave it clear, and the page's Undo restores it" {
  set_time_limit(120s)
  tab = open_still()
  tab.focus("Name")
  type_keys(tab, "Spring gala")
  tab.click("Tango")
  if each(false, true) { tab.focus("Name") }
  for key in ["ctrl+z", "ctrl+shift+z"] {
    tab.press(key)
    expect names_on(tab) == ["Tango", "Ballroom"] and tab.value("Name") == ""
  }

  tab.click("Undo")
  expect is_spring_gala(tab)
}

test "a run of typing is undone at once, with the caret put back, and a refused key is no step" {
  set_time_limit(120s)
  tab = open_still("/?left_name=night%20waltz%20in")
  tab.focus("Name")
  tab.press("home")
  type_keys(tab, "Midsummer ")
  tab.press("end")
  type_keys(tab, "x")
  tab.press("ctrl+z")
  expect_left_name(tab, "night waltz in")
  tab.press("ctrl+y")
  expect_left_name(tab, "Midsummer night waltz in")
  tab.press("ctrl+z")
  type_keys(tab, "A ")
  expect_left_name(tab, "A night waltz in")

  // The keys work from another control too.
  tab.click("Jade")
  tab.press("ctrl+z")
  expect_left_name(tab, "night waltz in")
  tab.press("ctrl+shift+z")
  expect_left_name(tab, "A night waltz in")
}

type Edit =
  | word
  | paste
  | select_all
  | backspace
  | home
  | costume
  | leave
  | other_skirt
  | undo
  | redo

test "however a name was edited, the keys give its skirt only a name that it has had" {
  set_time_limit(240s)
  var rng = random.new(each(1, 2, 3, 4)), lane = 0
  var had: List<(Int, Text)> = [(0, ""), (1, "")]
  tab = open_still()
  tab.focus("Name")
  for _ in 0..5 {
    var edits: List<Edit> = Edit.all + [Edit.undo, Edit.undo, Edit.redo]
    rng.shuffle(edit edits)
    for step in edits {
      if step is :word | :select_all | :backspace | :home { tab.focus("Name") }
      match step {
        :word => type_keys(tab, "Act  {rng.below(10)} ")
        :paste => tab.paste("Name", "Midsummer night waltz in blue")
        :select_all => tab.press("ctrl+a")
        :backspace | :home => tab.press(step.name)
        :costume => tab.click("Tango")
        :leave => tab.click("Jade")
        :other_skirt => {
          lane = 1 - lane
          tab.click(["Left skirt", "Right skirt"][lane])
        }
        :undo => tab.press("ctrl+z")
        :redo => tab.press("ctrl+shift+z")
      }

      // The box has the whole name, and nothing more.
      name = tab.value("Name").words().list().join(" ")
      expect name.size <= 24
      expect name == "" or names_on(tab)[lane].cut_text(" (").0 == name
      if step is :undo | :redo { expect had.has((lane, name)) } else { had.push((lane, name)) }
    }
  }
}

test "a character that can't be seen neither makes a name nor tells two apart" {
  set_time_limit(120s)
  (query, left, right) = each(
    ("left_name=Gala&right_name=Gala%E2%80%8B", "Gala (left)", "Gala (right)"),
    ("left_name=Ballroom%E2%80%8E", "Ballroom (left)", "Ballroom"),
    ("left_name=%E2%80%8B", "Swing", "Ballroom"),
  )
  tab = open_still("/?{query}")
  seen = names_on(tab).map(name => name.replace("\u{200b}", "").replace("\u{200e}", ""))
  expect seen == [left, right]
}

test "an emoji keeps its joiner, on the page and in a copied link" {
  set_time_limit(120s)
  singer = "%F0%9F%91%A9%E2%80%8D%F0%9F%8E%A4"
  tab = open_still("/?left_name={singer}")
  expect names_on(tab) == ["👩\u{200d}🎤", "Ballroom"]
  expect copied_link(tab).contains("&left_name={singer}&")
}
