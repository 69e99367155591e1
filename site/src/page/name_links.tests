// How a skirt's name is kept in the address, and read from a link.
import test_tabs { css }
import ./visit { copied_link, names_on, open_still, text_of }

with test_tabs

test "a long name in a link is cut to 24 characters" {
  set_time_limit(120s)
  tab = open_still(
    "/?left=4-cotton-plain-jade-solid-circle.60.100&left_name=Midsummer%20night%20waltz%20in%20blue"
  )
  expect names_on(tab) == ["Midsummer night waltz in", "Ballroom"]
  expect tab.texts(css(".limit"))[0] == "141 cm"
}

test "a name with no skirt in the link goes on the usual costume" {
  set_time_limit(120s)
  tab = open_still("/?right_name=Encore")
  expect names_on(tab) == ["Swing", "Encore"]
  tab.click("Right skirt")
  expect tab.attribute("Ballroom", "aria-pressed") == "true"
  expect text_of(tab, ".limit") == "145 cm | 165 cm"
}

test "a skirt that can't be read loses its name, and the other keeps its own" {
  set_time_limit(120s)
  (rest, on_right) = each(("", "Ballroom"), ("&right_name=Gala", "Gala"))
  tab = open_still("/?left=junk&left_name=Encore{rest}")
  expect tab.is_visible("The link’s left skirt couldn’t be read, so here is Swing.")
  expect names_on(tab) == ["Swing", on_right]
}

test "the address has the names that there are, and is as it always was without them" {
  set_time_limit(120s)
  (given, written) = each(
    ("", ""),
    ("left_name=&right_name=%20", ""),
    ("right_name=+Act++2.", "&right_name=Act%202."),
    ("right_name=B&left_name=A", "&left_name=A&right_name=B"),
  )
  tab = open_still("/?{given}")
  tab.click("Copy link")
  left = "4-cotton-ribbon-scarlet-dots-circle.62.100"
  right = "8-satin-horsehair-jade-solid-double_circle.72.100"
  expect tab.address() == "/?left={left}&right={right}{written}&size=67.96.108"
}

test "any name is shown as plain text, and comes back from a reload and a copied link" {
  set_time_limit(240s)
  (left, right) = each(
    ("Zoë’s #1 & <b>50%</b>", "Юбка-солнце 2.0 + a=b?"),
    ("%20%zz+%2B &size=1", ".."),
    (`"it's" \ /a/../;{x}`, "שמלה 💃🏽 舞 e\u{308}"),
  )
  tab = open_still()
  tab.type("Name", left)
  tab.click("Right skirt")
  tab.type("Name", right)
  expect names_on(tab) == [left, right] and tab.count(css("b")) == 0
  tab.reload()
  expect names_on(tab) == [left, right]
  address = copied_link(tab)
  tab.close()

  friend = open_still(address)
  expect names_on(friend) == [left, right]
  for (skirt, name, costume) in [
    ("Left skirt", left, "Swing"),
    ("Right skirt", right, "Ballroom"),
  ] {
    friend.click(skirt)
    expect friend.value("Name") == name and friend.attribute(costume, "aria-pressed") == "true"
  }
}

test "characters that can't be typed also stay in the address" {
  set_time_limit(120s)
  name = "a%00%01%7F%E2%80%AE%EF%BF%BF%F4%8F%BF%BFz"
  tab = open_still("/?left_name={name}")
  tab.click("Jade")
  expect tab.address().contains("&left_name={name}&")
}

test "every character on a keyboard comes back from a reload" {
  set_time_limit(120s)
  tab = open_still()
  for first in 33..127 by 24 {
    name = List.filled_by(min(24, 127 - first), at => "{Char(u8(first + at))}").join("")
    tab.type("Name", name)
    tab.reload()
    expect tab.value("Name") == name and names_on(tab) == [name, "Ballroom"]
  }
}

test "a link that was cut off in the middle of a name's character still opens" {
  set_time_limit(120s)
  tab = open_still("/?left=6-satin-plain-jade-solid-gore.70.100&left_name=Zo%C3%AB%E2%8")
  expect tab.attribute("Tango", "aria-pressed") == "true"
  expect names_on(tab)[0].starts_with("Zoë")
}

test "an emoji keeps its joiner, on the page and in a copied link" {
  set_time_limit(120s)
  singer = "%F0%9F%91%A9%E2%80%8D%F0%9F%8E%A4"
  tab = open_still("/?left_name={singer}")
  expect names_on(tab) == ["👩\u{200d}🎤", "Ballroom"]
  expect copied_link(tab).contains("&left_name={singer}&")
}
