import test_tabs
import ./visit { hue_at, open_still }

with test_tabs

test "a costume goes on the form that's being worked on, and the other keeps its own" {
  set_time_limit(120s)
  tab = open_still()
  expect [hue_at(tab, 0.25), hue_at(tab, 0.5), hue_at(tab, 0.75)] == ["red", "nothing", "green"]
  tab.click("Right skirt")
  tab.click("Prairie")
  expect [hue_at(tab, 0.25), hue_at(tab, 0.75)] == ["red", "blue"]
  expect tab.attribute("Prairie", "aria-pressed") == "true"
  tab.click("Left skirt")
  expect tab.attribute("Prairie", "aria-pressed") == "false"
}

test "the skirt that's being worked on can have the stage to itself" {
  set_time_limit(120s)
  tab = open_still()
  tab.click("Show both")
  expect [hue_at(tab, 0.25), hue_at(tab, 0.5)] == ["nothing", "red"]
  tab.click("Right skirt")
  expect hue_at(tab, 0.5) == "green"
  tab.click("Show both")
  expect [hue_at(tab, 0.25), hue_at(tab, 0.75)] == ["red", "green"]
}
