// The keys, and all the ways to hold Hop. M is in mute.tests, and taps are in views/hud.tests.
import test_tabs { BrowserTab, becomes_true, css, wait }
import ./audio/speakers { Speakers }
import ./helpers {
  SilentSpeakers, begin_on_touch_screen, begin_walk, drawn_chord, drawn_pitch, expect_wren_on,
  place_of,
}

with test_tabs, Speakers = SilentSpeakers {}

test "a spring flicks the ribbon up once, however long its key is held" {
  tab = begin_walk()
  wait(300ms)
  key = each("up", "space", "w")
  tab.key_down(key)
  wait(400ms)
  tab.key_repeat(key)
  wait(400ms)
  expect drawn_pitch(tab, "tenor") == 12.0
  expect_wren_on(tab, "alto")
  expect place_of(tab, ".wren").1 == place_of(tab, ".alto .sounding").1
}

test "a drop goes down one ribbon, however long its key is held, and bends nothing" {
  tab = begin_walk()
  tab.press("up")
  wait(500ms)
  (chord, key) = (drawn_chord(tab), each("down", "s"))
  tab.key_down(key)
  wait(300ms)
  tab.key_repeat(key)
  wait(300ms)
  expect drawn_chord(tab) == chord
  expect_wren_on(tab, "tenor")
}

test "a key that's pressed with Ctrl, Alt or Meta isn't the game's, but one with Shift is" {
  tab = begin_walk()
  for modifier in ["ctrl", "alt", "meta"] {
    tab.press("{modifier}+up")
    tab.press("{modifier}+m")
    expect_wren_on(tab, "tenor")
    expect tab.is_visible("Mute")
  }

  tab.press("shift+w")
  expect_wren_on(tab, "alto")
}

test "Space springs even while one of a walk's buttons has the focus" {
  tab = begin_walk()
  tab.press_in(each("Drop", "Mute"), "space")
  wait(500ms)
  expect_wren_on(tab, "alto")
  expect tab.is_visible("Mute")
}

test "holding Escape doesn't end the pause that it began" {
  tab = begin_walk()
  tab.key_down("escape")
  tab.key_repeat("escape")
  expect tab.is_visible("Walk on")
}

test "no key that was down as a pause began can end it, but a fresh press can" {
  tab = begin_walk()
  key = each("escape", "p", "space", "enter", "up", "right", "down")
  tab.key_down(key)
  if not tab.is_visible("Walk on") { tab.click("Pause") }
  for _ in 0..3 {
    tab.key_repeat(key)
    expect tab.is_visible("Walk on")
  }

  tab.key_up(key)
  expect tab.is_visible("Walk on")
  tab.press(each("escape", "space", "enter"))
  expect not tab.is_visible("Walk on")
}

// A bend's mark lasts 1.4 seconds, so this can't miss one.
fn expect_no_bend_for(tab: BrowserTab, time_ms: Int) {
  for _ in 0..time_ms / 500 {
    wait(500ms)
    expect tab.count(css(".bend")) == 0
  }
}

test "holding the hop key keeps the ribbon from sinking, until it's let go" {
  tab = begin_walk()
  key = each("right", "d")
  tab.key_down(key)
  wait(3s)
  expect drawn_pitch(tab, "tenor") == 11.0
  tab.key_up(key)
  wait(2700ms)
  expect drawn_pitch(tab, "tenor") == 10.0
}

test "the wren hops on until both of its keys are let go" {
  (first, second) = each(("d", "right"), ("right", "d"))
  tab = begin_walk()
  tab.key_down("right")
  tab.key_down("d")
  wait(500ms)
  tab.key_up(first)
  expect_no_bend_for(tab, 6000)
  expect tab.texts(css(".flying")) == ["Hop to stay light"]
  tab.key_up(second)
  wait(2200ms)
  expect tab.texts(css(".bend.tenor")) == ["↓ F"]
}

test "a hop key that's let go during a pause doesn't stay held" {
  tab = begin_walk()
  tab.key_down("right")
  tab.click("Pause")
  tab.hide()
  tab.show()
  tab.click("Walk on")
  wait(2700ms)
  expect drawn_pitch(tab, "tenor") == 10.0
}

test "the Hop button repeats while it's held, and stops wherever it's let go" {
  set_time_limit(120s)
  (is_finger, is_let_go_outside) = (each(false, true), each(false, true))
  tab = begin_on_touch_screen()
  if is_finger {
    tab.finger_down("Hop", 20.0, 20.0)
  } else {
    tab.point_at("Hop", 20.0, 20.0)
    tab.pointer_down()
  }

  expect_no_bend_for(tab, 2500)
  if is_let_go_outside and is_finger { tab.finger_move(css("main"), 600.0, 300.0) }
  if is_let_go_outside and not is_finger { tab.point_at(css("main"), 600.0, 300.0) }
  expect_no_bend_for(tab, 2500)
  if is_finger { tab.finger_up() } else { tab.pointer_up() }

  // The hop that's under way is the last, and four beats are 1.6 seconds.
  expect becomes_true(300ms, () => tab.count(css(".flying")) == 0)
  expect_no_bend_for(tab, 1500)
  wait(150ms)
  expect tab.texts(css(".bend.tenor")) == ["↓ F"]
}

test "the wren hops on until both the key and the button are let go" {
  tab = begin_walk()
  tab.key_down("right")
  tab.point_at("Hop", 20.0, 20.0)
  tab.pointer_down()
  if each(true, false) { tab.key_up("right") } else { tab.pointer_up() }
  expect_no_bend_for(tab, 2500)
}

test "a pause or a canceled touch lets go of the Hop button" {
  tab = begin_on_touch_screen()
  tab.finger_down("Hop", 20.0, 20.0)
  if each(true, false) {
    tab.cancel_touch()
  } else {
    tab.press("p")
    tab.press("escape")
  }

  wait(2200ms)
  expect tab.texts(css(".bend.tenor")) == ["↓ F"]
}

test "a second finger springs once while the first holds Hop" {
  tab = begin_on_touch_screen()
  tab.finger_down("Hop", 20.0, 20.0)
  tab.finger_down("Spring", 20.0, 20.0, finger: 2)
  tab.finger_up(finger: 2)
  wait(1500ms)
  expect_wren_on(tab, "alto")
  expect_no_bend_for(tab, 2000)
}

test "the right mouse button doesn't work Hop" {
  tab = begin_walk()
  tab.right_click("Hop")
  expect tab.count(css(".flying")) == 0
  wait(2s)
  expect tab.texts(css(".bend.tenor")) == ["↓ F"]
}

test "the wren hops while any key, finger or mouse holds Hop, whichever is let go last" {
  set_time_limit(10m)
  holders = ["right", "d", "mouse", "finger", "thumb"]
  last = each(holders)
  tab = begin_on_touch_screen()
  for holder in holders { set_holding(tab, holder, true) }
  for holder in holders {
    if holder != last { set_holding(tab, holder, false) }
  }

  expect_no_bend_for(tab, 2500)
  set_holding(tab, last, false)
  wait(2200ms)
  expect tab.texts(css(".bend.tenor")) == ["↓ F"]
}

fn set_holding(tab: BrowserTab, holder: Str, is_down: Bool) {
  match holder {
    "mouse" => {
      tab.point_at("Hop", 20.0, 20.0)
      if is_down { tab.pointer_down() } else { tab.pointer_up() }
    }
    "finger" | "thumb" => {
      finger = if holder == "finger" { 1 } else { 2 }
      if is_down {
        tab.finger_down("Hop", 40.0 * F64(finger), 20.0, finger: finger)
      } else {
        tab.finger_up(finger: finger)
      }
    }
    key => if is_down { tab.key_down(key) } else { tab.key_up(key) }
  }
}
