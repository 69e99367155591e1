import test_tabs { css }
import ./visit { hue_at, names_on, open_still }

with test_tabs

test "a costume goes on the form that's being worked on, and the other keeps its own" {
  set_time_limit(120s)
  tab = open_still()
  expect [hue_at(tab, 0.25), hue_at(tab, 0.5), hue_at(tab, 0.75)] == ["red", "nothing", "green"]
  tab.click("Right skirt")
  tab.click("Prairie")
  expect [hue_at(tab, 0.25), hue_at(tab, 0.75)] == ["red", "blue"]
  expect tab.attribute("Prairie", "aria-pressed") == "true"
  tab.click("Left skirt")
  expect tab.attribute("Prairie", "aria-pressed") == "false"
}

test "the skirt that's being worked on can have the stage to itself" {
  set_time_limit(120s)
  tab = open_still()
  tab.click("Show both")
  expect [hue_at(tab, 0.25), hue_at(tab, 0.5)] == ["nothing", "red"]
  tab.click("Right skirt")
  expect hue_at(tab, 0.5) == "green"
  tab.click("Show both")
  expect [hue_at(tab, 0.25), hue_at(tab, 0.75)] == ["red", "green"]
}

test "a cut that isn't a costume is called what its tab is, even alone on the stage" {
  set_time_limit(120s)
  tab = open_still(
    "/?left=12-cotton-plain-jade-solid-circle.60.100&right=12-cotton-plain-jade-solid-rectangle.30.250"
  )
  expect names_on(tab) == ["Left skirt", "Right skirt"]
  expect names_on(tab) == tab.texts(css("[role=tab]"))
  for label in ["Right skirt", "Show both"] { tab.click(label) }
  expect names_on(tab) == ["Right skirt"]
}

test "a costume keeps its name, and says which side it's on if both forms wear it" {
  set_time_limit(120s)
  tab = open_still()
  expect names_on(tab) == ["Swing", "Ballroom"]
  for label in ["Right skirt", "Swing", "Jade"] { tab.click(label) }
  expect names_on(tab) == ["Swing (left)", "Swing (right)"]
  tab.click("Show both")
  expect names_on(tab) == ["Swing (right)"]
  for label in ["Show both", "Velvet 300 g/m²"] { tab.click(label) }
  expect names_on(tab) == ["Swing", "Right skirt"]
}
