// What the page counts as a stop, by the brake, by hand or by running down, and the figure that it
// then gives for "Wound on after a stop".
import math { tau }
import test_tabs { BrowserTab, css, wait }
import ./visit { degrees_wound, line, open_still, press_on_stage, rpm }

with test_tabs

fn jade(tier: Str) -> Text { "4-cotton-plain-jade-solid-{tier}.100" }

fn degrees_after(address: Str, stop: fn(BrowserTab)) -> List<Int> {
  tab = open_still(address)
  tab.click("Keep spinning")
  wait(3s)
  stop(tab)
  wound = degrees_wound(tab)
  tab.close()
  wound
}

test "winding is reported from the first stop until the outlines are cleared, and Reverse is no stop" {
  set_time_limit(240s)
  tab = open_still()
  for label in ["Keep spinning", "Reverse"] {
    tab.click(label)
    wait(3s)
  }

  expect not line(tab, "Widest flare").has("–")
  expect line(tab, "Wound on after a stop") == ["–", "–"]
  tab.click("Stop dead")
  wait(4s)
  wound = degrees_wound(tab)
  expect wound.all(degrees => degrees > 150)
  tab.click("Flick")
  wait(1s)
  expect degrees_wound(tab) == wound
  tab.click("Clear outlines")
  wait(1s)
  expect not line(tab, "Widest flare").has("–")
  expect line(tab, "Wound on after a stop") == ["–", "–"]
}

test "a stand that runs down by itself has stopped too, though it hardly winds a skirt" {
  set_time_limit(240s)
  tab = open_still()
  tab.click("Flick")
  wait(5s)
  expect line(tab, "Wound on after a stop") == ["–", "–"]
  wait(40s)
  expect degrees_wound(tab).all(degrees => degrees < 10)
}

test "pressing on the stage and holding still winds a skirt about as far as Stop dead does" {
  set_time_limit(240s)
  (address, expected) =
    each(("/?left={jade("circle.25")}&right={jade("rectangle.35")}", [91, 48]), ("/", [180, 166]))
  by_button = degrees_after(address, tab => {
    tab.click("Stop dead")
    wait(3s)
  })

  by_hand = degrees_after(address, tab => {
    press_on_stage(tab)
    wait(1s)
    tab.pointer_up()
    wait(400ms)
  })

  for place in 0..2 {
    expect (by_button[place] - expected[place]).abs() <= 2
    expect (by_hand[place] - by_button[place]).abs() <= 10
  }
}

test "a pause of half a second counts in full, in slow motion too, though the hand then moves on" {
  set_time_limit(240s)
  (pause, is_slow) = (each(250ms, 500ms), each(false, true))
  tab = open_still("/?left={jade("circle.8")}&right={jade("circle.8")}")
  tab.set_frame_rate(30)
  tab.type("Turns a minute", "40")
  wait(1s)
  if is_slow { tab.click("Slow motion") }
  press_on_stage(tab)

  // Only a move sideways turns the stand.
  wait(pause / 2)
  tab.point_at(css("canvas"), 400.0, 220.0)
  wait(pause / 2)
  for step in 1..=5 {
    tab.point_at(css("canvas"), 400.0 + 20.0 * F64(step), 220.0)
    wait(100ms)
  }

  if pause == 250ms {
    expect line(tab, "Wound on after a stop") == ["–", "–"]
  } else {
    expect degrees_wound(tab).all(degrees => degrees > 10)
  }
}

test "swinging the stand to and fro is no stop, until the hand holds still" {
  set_time_limit(600s)
  (pixels, frames_a_swing) = each((200.0, 240), (100.0, 180))
  tab = open_still()

  // A small stage is quicker to draw.
  tab.resize(440, 240)
  tab.set_frame_rate(60)
  press_on_stage(tab, x: 210.0, y: 50.0)
  for frame in 1..=2 * frames_a_swing {
    x = pixels * (tau * F64(frame) / F64(frames_a_swing)).sin()
    tab.point_at(css("canvas"), 210.0 + x, 50.0)
    wait(1s / 60)
    if frame % 10 == 0 { expect line(tab, "Wound on after a stop") == ["–", "–"] }
  }

  wait(1s)
  expect degrees_wound(tab).size == 2
}

test "a right-click on the stage doesn't stop the stand" {
  set_time_limit(120s)
  tab = open_still()
  tab.click("Keep spinning")
  wait(2s)
  tab.right_click(css("canvas"))
  wait(1s)
  expect rpm(tab) == 70 and line(tab, "Wound on after a stop") == ["–", "–"]
}
