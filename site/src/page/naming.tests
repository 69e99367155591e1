import test_tabs { css }
import ./visit { names_on, open_still, text_of }

with test_tabs

test "a long name in a link is cut to 24 characters" {
  set_time_limit(120s)
  tab = open_still(
    "/?left=4-cotton-plain-jade-solid-circle.60.100&left_name=Midsummer%20night%20waltz%20in%20blue"
  )
  expect names_on(tab) == ["Midsummer night waltz in", "Ballroom"]
  expect tab.texts(css(".limit"))[0] == "141 cm"
}

test "a name with no skirt in the link goes on the usual costume" {
  set_time_limit(120s)
  tab = open_still("/?right_name=Encore")
  expect names_on(tab) == ["Swing", "Encore"]
  tab.click("Right skirt")
  expect tab.attribute("Ballroom", "aria-pressed") == "true"
  expect text_of(tab, ".limit") == "145 cm | 165 cm"
}

test "a skirt that can't be read loses its name, and the other keeps its own" {
  set_time_limit(120s)
  (rest, on_right) = each(("", "Ballroom"), ("&right_name=Gala", "Gala"))
  tab = open_still("/?left=junk&left_name=Encore{rest}")
  expect tab.is_visible("The link’s left skirt couldn’t be read, so here is Swing.")
  expect names_on(tab) == ["Swing", on_right]
}

test "the address has the names that there are, and is as it always was without them" {
  set_time_limit(120s)
  (given, written) = each(
    ("", ""),
    ("left_name=&right_name=%20", ""),
    ("right_name=+Act++2.", "&right_name=Act%202."),
    ("right_name=B&left_name=A", "&left_name=A&right_name=B"),
  )
  tab = open_still("/?{given}")
  tab.click("Copy link")
  left = "4-cotton-ribbon-scarlet-dots-circle.62.100"
  right = "8-satin-horsehair-jade-solid-double_circle.72.100"
  expect tab.address() == "/?left={left}&right={right}{written}&size=67.96.108"
}
