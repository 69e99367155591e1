import sim { always }
import test_tabs { BrowserTab, css, wait }
import ./visit { open_still, rpm, text_of }

with test_tabs

fn setting(tab: BrowserTab) -> Text { text_of(tab, ".motor span") }

test "the figure beside the slider is its setting, while the stand's speed climbs and falls" {
  set_time_limit(120s)
  tab = open_still()
  expect setting(tab) == "70 rpm" and rpm(tab) == 0
  tab.type("Turns a minute", "120")
  expect setting(tab) == "120 rpm"
  wait(400ms)
  expect 0 < rpm(tab) < 120
  wait(1s)
  expect rpm(tab) == 120
  tab.click("Stop dead")
  wait(400ms)
  expect setting(tab) == "120 rpm" and rpm(tab) == 0
}

const buttons: List<Text> = [
  "Flick", "Reverse", "Stop dead", "Keep spinning", "Slow motion", "Clear outlines",
]

// Those of the controls that have none of the others beside them.
fn left_alone(tab: BrowserTab, controls: [Text]) -> List<Text> {
  middles = controls.map(label => {
    box = tab.bounding_box(label)
    box.y + box.height / 2.0
  })

  List
    .filled_by(controls.size, at => at)
    .filter(at => middles.count(middle => middle.is_near(middles[at], 5.0)) == 1)
    .map(at => controls[at])
}

test "in a window of 1280 by 800, no button is alone on its row" {
  set_time_limit(120s)
  tab = open_still()
  tab.resize(1280, 800)
  expect left_alone(tab, buttons) == []
}

test "whatever drives the stand, the slider's figure is always its setting" {
  set_time_limit(120s)
  tab = open_still()
  always(
    () => setting(tab) == "{tab.value("Turns a minute")} rpm",
    () => {
      for place, label in buttons {
        tab.type("Turns a minute", "{20 + 20 * place}")
        wait(200ms)
        tab.click(label)
        wait(200ms)
      }
    },
  )
}

test "at any width from a small phone's up, the controls fit, and none is alone on its row" {
  set_time_limit(240s)
  tab = open_still()
  for width in 320..=1600 by 40 {
    tab.resize(width, 800)
    expect left_alone(tab, buttons + ["Turns a minute"]) == []
    expect not tab.overflows_horizontally(css("html"))
  }
}
