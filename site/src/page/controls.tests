import sim { always }
import test_tabs { BrowserTab, wait }
import ./visit { open_still, rpm, stage_buttons, text_of }

with test_tabs

fn setting(tab: BrowserTab) -> Text { text_of(tab, ".motor span") }

test "the figure beside the slider is its setting, while the stand's speed climbs and falls" {
  set_time_limit(120s)
  tab = open_still()
  expect setting(tab) == "70 rpm" and rpm(tab) == 0
  tab.type("Turns a minute", "120")
  expect setting(tab) == "120 rpm"
  wait(400ms)
  expect 0 < rpm(tab) < 120
  wait(1s)
  expect rpm(tab) == 120
  tab.click("Stop dead")
  wait(400ms)
  expect setting(tab) == "120 rpm" and rpm(tab) == 0
}

test "whatever drives the stand, the slider's figure is always its setting" {
  set_time_limit(120s)
  tab = open_still()
  always(
    () => setting(tab) == "{tab.value("Turns a minute")} rpm",
    () => {
      for place, label in stage_buttons {
        tab.type("Turns a minute", "{20 + 20 * place}")
        wait(200ms)
        tab.click(label)
        wait(200ms)
      }
    },
  )
}
