import test_tabs { BrowserTab, becomes_true, css, open_blank_tab, open_tab, wait }
import ../audio/speakers { Speakers }
import ../helpers { SilentSpeakers, begin_walk, damage_warning, expect_wren_on, walk_song }

with test_tabs, Speakers = SilentSpeakers {}

fn begin_on_touch_screen(width: Int = 1280, height: Int = 800) -> BrowserTab {
  tab = open_blank_tab()
  tab.resize(width, height)
  tab.add_touch_screen()
  tab.visit("/")
  walk_song(tab, "Silent Night")
  tab
}

// A bend's mark lasts 1.4 seconds, so this can't miss one.
fn expect_no_bend_for(tab: BrowserTab, time_ms: Int) {
  for _ in 0..time_ms / 500 {
    wait(500ms)
    expect tab.count(css(".bend")) == 0
  }
}

test "the Hop button repeats while it's held, and stops wherever it's let go" {
  set_time_limit(120s)
  (is_finger, is_let_go_outside) = (each(false, true), each(false, true))
  tab = begin_on_touch_screen()
  if is_finger {
    tab.finger_down("Hop", 20.0, 20.0)
  } else {
    tab.point_at("Hop", 20.0, 20.0)
    tab.pointer_down()
  }

  expect_no_bend_for(tab, 2500)
  if is_let_go_outside and is_finger { tab.finger_move(css("main"), 600.0, 300.0) }
  if is_let_go_outside and not is_finger { tab.point_at(css("main"), 600.0, 300.0) }
  expect_no_bend_for(tab, 2500)
  if is_finger { tab.finger_up() } else { tab.pointer_up() }

  // The hop that's under way is the last, and four beats are 1.6 seconds.
  expect becomes_true(300ms, () => tab.count(css(".flying")) == 0)
  expect_no_bend_for(tab, 1500)
  wait(150ms)
  expect tab.texts(css(".bend.tenor")) == ["↓ F"]
}

test "the wren hops on until both the key and the button are let go" {
  tab = begin_walk()
  tab.key_down("right")
  tab.point_at("Hop", 20.0, 20.0)
  tab.pointer_down()
  if each(true, false) { tab.key_up("right") } else { tab.pointer_up() }
  expect_no_bend_for(tab, 2500)
}

test "a pause or a canceled touch lets go of the Hop button" {
  tab = begin_on_touch_screen()
  tab.finger_down("Hop", 20.0, 20.0)
  if each(true, false) {
    tab.cancel_touch()
  } else {
    tab.press("p")
    tab.press("escape")
  }

  wait(2200ms)
  expect tab.texts(css(".bend.tenor")) == ["↓ F"]
}

test "a second finger springs once while the first holds Hop" {
  tab = begin_on_touch_screen()
  tab.finger_down("Hop", 20.0, 20.0)
  tab.finger_down("Spring", 20.0, 20.0, finger: 2)
  tab.finger_up(finger: 2)
  wait(1500ms)
  expect_wren_on(tab, "alto")
  expect_no_bend_for(tab, 2000)
}

test "Enter still presses the Hop button after a click has" {
  tab = begin_walk()
  tab.click("Hop")
  wait(500ms)
  tab.press_in("Hop", "enter")
  expect tab.texts(css(".flying")) == ["Hop to stay light"]
}

test "the right mouse button doesn't work Hop" {
  tab = begin_walk()
  tab.right_click("Hop")
  expect tab.count(css(".flying")) == 0
  wait(2s)
  expect tab.texts(css(".bend.tenor")) == ["↓ F"]
}

test "a tap isn't lost when the next overlaps it" {
  set_time_limit(120s)
  (first, second, voice, flicks) =
    each(("Spring", "Hop", "alto", 1), ("Drop", "Hop", "bass", 0), ("Spring", "Drop", "tenor", 1))
  tab = begin_on_touch_screen(width: 390)
  tab.finger_down(first, 20.0, 20.0)
  wait(70ms)
  tab.finger_down(second, 20.0, 20.0, finger: 2)
  wait(20ms)
  tab.finger_up()
  tab.finger_up(finger: 2)
  wait(800ms)
  expect_wren_on(tab, voice)
  expect tab.texts(css(".bend")) == List.filled(flicks, Text("↑ A"))
}

test "the wren hops on until both of its keys are let go" {
  (first, second) = each(("d", "right"), ("right", "d"))
  tab = begin_walk()
  tab.key_down("right")
  tab.key_down("d")
  wait(500ms)
  tab.key_up(first)
  expect_no_bend_for(tab, 6000)
  expect tab.texts(css(".flying")) == ["Hop to stay light"]
  tab.key_up(second)
  wait(2200ms)
  expect tab.texts(css(".bend.tenor")) == ["↓ F"]
}

// What the buttons have done, once any leap is over.
data Outcome {
  voice: Text = "tenor",
  mark: Text = "",
  is_muted: Bool = false,
  is_paused: Bool = false,
}

fn outcome(tab: BrowserTab) -> Outcome {
  wait(800ms)
  wren = tab.name_of(css(".scene"))
  Outcome {
    voice: wren.replace("A wren on the ", "").replace("'s ribbon", ""),
    mark: tab.texts(css(".bend")).join(""),
    is_muted: tab.is_visible("Unmute"),
    is_paused: tab.is_visible("Walk on"),
  }
}

table outcome_alone(button: Str) -> Outcome {
  "Spring" => Outcome { voice: "alto", mark: "↑ A" }
  "Drop"   => Outcome { voice: "bass" }
  "Mute"   => Outcome { is_muted: true }
  "Pause"  => Outcome { is_paused: true }
  else     => Outcome {}
}

test "a tap on any of a walk's buttons acts once, whatever another finger is doing" {
  set_time_limit(10m)
  button = each("Drop", "Hop", "Spring", "Mute", "Pause")
  other = each("nothing", "resting", "drifting", "holding Hop", "coming down")
  tab = begin_on_touch_screen(width: 390)
  if other is "resting" | "drifting" { tab.finger_down(css("main"), 100.0, 500.0, finger: 2) }
  if other == "drifting" { tab.finger_move(css("main"), 100.0, 440.0, finger: 2) }
  if other == "holding Hop" { tab.finger_down("Hop", 40.0, 20.0, finger: 2) }
  tab.finger_down(button, 20.0, 20.0)
  if other == "coming down" { tab.finger_down(css("main"), 100.0, 500.0, finger: 2) }
  wait(50ms)
  if button == "Hop" { expect tab.texts(css(".flying")) == ["Hop"] }
  tab.finger_up()
  if other != "nothing" { tab.finger_up(finger: 2) }
  expect outcome(tab) == outcome_alone(button)
}

test "two fingers on one button are two taps" {
  tab = begin_on_touch_screen()
  tab.finger_down("Spring", 20.0, 20.0)
  tab.finger_down("Spring", 60.0, 20.0, finger: 2)
  tab.finger_up()
  tab.finger_up(finger: 2)
  expect outcome(tab) == Outcome { voice: "soprano", mark: "↑ E" }
}

test "a finger that slides off a button, or is interrupted, doesn't press it" {
  set_time_limit(120s)
  tab = begin_on_touch_screen()
  tab.finger_down(each("Spring", "Pause"), 20.0, 20.0)
  if each(true, false) {
    tab.finger_move(css("main"), 600.0, 300.0)
    tab.finger_up()
  } else {
    tab.cancel_touch()
  }

  expect outcome(tab) == Outcome {}
}

test "beside a resting thumb, a finger can lift 10 pixels outside a button, but not 30" {
  set_time_limit(120s)
  (above, voice) = each((10.0, "alto"), (30.0, "tenor"))
  tab = begin_on_touch_screen(width: 390)
  tab.finger_down(css("main"), 100.0, 500.0, finger: 2)
  tab.finger_down("Spring", 20.0, 20.0)
  tab.finger_move("Spring", 20.0, -above)
  tab.finger_up()
  wait(500ms)
  expect_wren_on(tab, voice)
}

test "the pause's buttons take one tap each, even if a thumb is still on Hop" {
  set_time_limit(5m)
  (button, shown) = each(("Walk on", ".hud"), ("Start over", ".hud"), ("All carols", ".welcome"))

  // Here they lie over the next screen's buttons.
  tab = begin_on_touch_screen(width: 320, height: 256)
  wait(600ms)
  is_holding = each(false, true)
  if is_holding { tab.finger_down("Hop", 20.0, 30.0, finger: 2) }
  for target in ["Pause", button] {
    tab.finger_down(target, 20.0, 20.0)
    tab.finger_up()
    wait(600ms)
  }

  expect tab.count(css(shown)) == 1 and tab.count(css("dialog")) == 0
  expect tab.count(css(".bend")) == 0
}

test "the wren hops while any key, finger or mouse holds Hop, whichever is let go last" {
  set_time_limit(10m)
  holders = ["right", "d", "mouse", "finger", "thumb"]
  last = each(holders)
  tab = begin_on_touch_screen()
  for holder in holders { set_holding(tab, holder, true) }
  for holder in holders {
    if holder != last { set_holding(tab, holder, false) }
  }

  expect_no_bend_for(tab, 2500)
  set_holding(tab, last, false)
  wait(2200ms)
  expect tab.texts(css(".bend.tenor")) == ["↓ F"]
}

fn set_holding(tab: BrowserTab, holder: Str, is_down: Bool) {
  match holder {
    "mouse" => {
      tab.point_at("Hop", 20.0, 20.0)
      if is_down { tab.pointer_down() } else { tab.pointer_up() }
    }
    "finger" | "thumb" => {
      finger = if holder == "finger" { 1 } else { 2 }
      if is_down {
        tab.finger_down("Hop", 40.0 * F64(finger), 20.0, finger: finger)
      } else {
        tab.finger_up(finger: finger)
      }
    }
    key => if is_down { tab.key_down(key) } else { tab.key_up(key) }
  }
}

const walk_buttons: List<Text> = ["Drop", "Hop", "Spring", "Mute", "Pause"]

// Pointing at a button fails if anything else is there.
fn expect_uncovered(tab: BrowserTab, buttons: [Text]) {
  notices = tab.bounding_boxes(css(".toasts, #notices"))
  for button in buttons {
    box = tab.bounding_box(button)
    expect not notices.any(notice => notice.overlaps(box))
    tab.point_at(button, box.width / 2.0, box.height / 2.0)
  }
}

test "a notice from the screen before doesn't cover a walk's buttons" {
  set_time_limit(5m)
  (width, height) = each((1280, 800), (390, 800), (320, 256))
  (address, notice, start) = each(
    (
      "/?walk=silent_night-0420a5-end",
      "Copied. Whoever opens the link can hear your carol.",
      "Next carol",
    ),
    ("/?walk=silent_night-04", damage_warning, ""),
    ("/", "Your changes couldn't be saved on this device.", "Walk this carol"),
  )
  tab = open_tab(address)
  tab.resize(width, height)
  tab.set_frame_rate(10)
  if start == "Next carol" { tab.click("Copy link") }
  if start == "Walk this carol" {
    tab.set_storage_full(true)
    tab.click("Write a carol")
    tab.type("Title", "Mine")
  }

  wait(1s)
  expect tab.is_visible(notice)
  tab.press_in(if start.is_empty() { css(".song.first") } else { start }, "enter")
  wait(500ms)
  expect_uncovered(tab, walk_buttons)
  tab.click("Spring")
  expect_wren_on(tab, "alto")
}

test "in any window, no pile of notices covers the buttons of a walk or its pause" {
  set_time_limit(10m)
  tab = open_blank_tab()

  // A touch screen has larger buttons.
  if each(false, true) { tab.add_touch_screen() }
  tab.visit("/?walk=silent_night-0420a5-end")
  tab.set_frame_rate(4)
  tab.set_storage_full(true)
  for button in ["All carols", "Write a carol", "Add a line"] { tab.press_in(button, "enter") }
  tab.press_in("All carols", "enter")
  tab.back()
  for button in ["Copy link", "Copy link", "Copy link", "Next carol"] {
    tab.press_in(button, "enter")
  }

  is_paused = each(false, true)
  if is_paused { tab.press("p") }

  // These are on both sides of each size at which the layout changes.
  for width in [320, 559, 560, 759, 760, 1920] {
    for height in [256, 499, 500, 1080] {
      tab.resize(width, height)
      if is_paused { tab.focus("Walk on") }
      notices = tab.bounding_boxes(css(".toasts, #notices"))
      for button in tab.bounding_boxes(
        css(if is_paused { "dialog footer button" } else { ".hud button" })
      ) {
        expect not notices.any(notice => notice.overlaps(button))
      }
    }
  }

  expect tab.count(css(".toast")) == 3 and tab.count(css("#notices p")) == 1
  tab.resize(320, 256)
  expect_uncovered(
    tab,
    if is_paused { ["All carols", "Start over", "Walk on"] } else { walk_buttons },
  )
}
