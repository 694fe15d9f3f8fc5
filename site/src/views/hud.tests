// Clicks and taps on the buttons of a walk and its pause.
import test_tabs { BrowserTab, css, wait }
import ../audio/speakers { Speakers }
import ../helpers { SilentSpeakers, begin_on_touch_screen, begin_walk, expect_wren_on }

with test_tabs, Speakers = SilentSpeakers {}

test "the buttons steer the wren, and Space still springs after one is clicked" {
  tab = begin_walk()
  tab.click("Drop")
  wait(500ms)
  expect_wren_on(tab, "bass")
  tab.press("space")
  wait(500ms)
  tab.click("Spring")
  expect_wren_on(tab, "alto")
}

test "Enter still presses the Hop button after a click has" {
  tab = begin_walk()
  tab.click("Hop")
  wait(500ms)
  tab.press_in("Hop", "enter")
  expect tab.texts(css(".flying")) == ["Hop to stay light"]
}

test "a tap isn't lost when the next overlaps it" {
  set_time_limit(120s)
  (first, second, voice, flicks) =
    each(("Spring", "Hop", "alto", 1), ("Drop", "Hop", "bass", 0), ("Spring", "Drop", "tenor", 1))
  tab = begin_on_touch_screen(width: 390)
  tab.finger_down(first, 20.0, 20.0)
  wait(70ms)
  tab.finger_down(second, 20.0, 20.0, finger: 2)
  wait(20ms)
  tab.finger_up()
  tab.finger_up(finger: 2)
  wait(800ms)
  expect_wren_on(tab, voice)
  expect tab.texts(css(".bend")) == List.filled(flicks, Text("↑ A"))
}

// What the buttons have done, once any leap is over.
data Outcome {
  voice: Text = "tenor",
  mark: Text = "",
  is_muted: Bool = false,
  is_paused: Bool = false,
}

fn outcome(tab: BrowserTab) -> Outcome {
  wait(800ms)
  wren = tab.name_of(css(".scene"))
  Outcome {
    voice: wren.replace("A wren on the ", "").replace("'s ribbon", ""),
    mark: tab.texts(css(".bend")).join(""),
    is_muted: tab.is_visible("Unmute"),
    is_paused: tab.is_visible("Walk on"),
  }
}

table outcome_alone(button: Str) -> Outcome {
  "Spring" => Outcome { voice: "alto", mark: "↑ A" }
  "Drop"   => Outcome { voice: "bass" }
  "Mute"   => Outcome { is_muted: true }
  "Pause"  => Outcome { is_paused: true }
  else     => Outcome {}
}

test "a tap on any of a walk's buttons acts once, whatever another finger is doing" {
  set_time_limit(10m)
  button = each("Drop", "Hop", "Spring", "Mute", "Pause")
  other = each("nothing", "resting", "drifting", "holding Hop", "coming down")
  tab = begin_on_touch_screen(width: 390)
  if other is "resting" | "drifting" { tab.finger_down(css("main"), 100.0, 500.0, finger: 2) }
  if other == "drifting" { tab.finger_move(css("main"), 100.0, 440.0, finger: 2) }
  if other == "holding Hop" { tab.finger_down("Hop", 40.0, 20.0, finger: 2) }
  tab.finger_down(button, 20.0, 20.0)
  if other == "coming down" { tab.finger_down(css("main"), 100.0, 500.0, finger: 2) }
  wait(50ms)
  if button == "Hop" { expect tab.texts(css(".flying")) == ["Hop"] }
  tab.finger_up()
  if other != "nothing" { tab.finger_up(finger: 2) }
  expect outcome(tab) == outcome_alone(button)
}

test "two fingers on one button are two taps" {
  tab = begin_on_touch_screen()
  tab.finger_down("Spring", 20.0, 20.0)
  tab.finger_down("Spring", 60.0, 20.0, finger: 2)
  tab.finger_up()
  tab.finger_up(finger: 2)
  expect outcome(tab) == Outcome { voice: "soprano", mark: "↑ E" }
}

test "a finger that slides off a button, or is interrupted, doesn't press it" {
  set_time_limit(120s)
  tab = begin_on_touch_screen()
  tab.finger_down(each("Spring", "Pause"), 20.0, 20.0)
  if each(true, false) {
    tab.finger_move(css("main"), 600.0, 300.0)
    tab.finger_up()
  } else {
    tab.cancel_touch()
  }

  expect outcome(tab) == Outcome {}
}

test "beside a resting thumb, a finger can lift 10 pixels outside a button, but not 30" {
  set_time_limit(120s)
  (above, voice) = each((10.0, "alto"), (30.0, "tenor"))
  tab = begin_on_touch_screen(width: 390)
  tab.finger_down(css("main"), 100.0, 500.0, finger: 2)
  tab.finger_down("Spring", 20.0, 20.0)
  tab.finger_move("Spring", 20.0, -above)
  tab.finger_up()
  wait(500ms)
  expect_wren_on(tab, voice)
}

test "the pause's buttons take one tap each, even if a thumb is still on Hop" {
  set_time_limit(5m)
  (button, shown) = each(("Walk on", ".hud"), ("Start over", ".hud"), ("All carols", ".welcome"))

  // Here they lie over the next screen's buttons.
  tab = begin_on_touch_screen(width: 320, height: 256)
  wait(600ms)
  is_holding = each(false, true)
  if is_holding { tab.finger_down("Hop", 20.0, 30.0, finger: 2) }
  for target in ["Pause", button] {
    tab.finger_down(target, 20.0, 20.0)
    tab.finger_up()
    wait(600ms)
  }

  expect tab.count(css(shown)) == 1 and tab.count(css("dialog")) == 0
  expect tab.count(css(".bend")) == 0
}
