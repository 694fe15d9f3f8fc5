// Whether everything fits and can be reached, in windows of all sizes and under notices.
import test_tabs { BoundingBox, BrowserTab, css, open_blank_tab, open_tab, wait }
import ./audio/speakers { Speakers }
import ./helpers { SilentSpeakers, damage_warning, expect_wren_on, open_draft, song_button }
import ./rules/keepsake { Keepsake }
import ./rules/link
import ./rules/samples { piece_of, wordy }
import ./rules/stage { Stage }

with test_tabs, Speakers = SilentSpeakers {}

const walk_buttons: List<Text> = ["Drop", "Hop", "Spring", "Mute", "Pause"]

fn is_inside(box: BoundingBox, width: Int, height: Int) -> Bool {
  0.0 <= box.x <= F64(width) - box.width and 0.0 <= box.y <= F64(height) - box.height
}

fn expect_buttons_inside(tab: BrowserTab, width: Int, height: Int) {
  for box in tab.bounding_boxes(css("button")) { expect is_inside(box, width, height) }
}

// Turns the wheel until a button is wholly in view. A test's click would get there by any means.
fn scroll_to(tab: BrowserTab, button: Str, screen: Str, width: Int, height: Int) {
  for _ in 0..20 {
    box = tab.bounding_box(button)
    if is_inside(box, width, height) { break }
    tab.scroll_by(css(screen), 0.0, if box.y < 0.0 { -60.0 } else { 60.0 })
  }

  expect is_inside(tab.bounding_box(button), width, height)
}

test "every screen's buttons fit in the window, and the bars keep clear of the ribbons" {
  set_time_limit(120s)
  (width, height) = each((1280, 800), (360, 640), (844, 390), (780, 1024))
  tab = open_tab("/?carol=three_kings&bends=042")
  tab.resize(width, height)
  expect_buttons_inside(tab, width, height)
  tab.click("All carols")
  expect_buttons_inside(tab, width, height)
  tab.click(song_button("Kings"))
  expect_buttons_inside(tab, width, height)

  for bar in [".advice", ".words", ".moves"] {
    box = tab.bounding_box(css(bar))
    expect not tab.bounding_boxes(css(".edge")).any(ribbon => ribbon.overlaps(box))
  }
}

test "at 320 by 256 a walk's buttons are in view, and the next carol can be reached" {
  set_time_limit(120s)
  tab = open_tab("/")
  tab.resize(320, 256)
  kings = song_button("We Three Kings")
  scroll_to(tab, kings, ".welcome", 320, 256)
  tab.click(kings)
  for button in walk_buttons { expect is_inside(tab.bounding_box(button), 320, 256) }

  tab.visit("/?carol=midwinter&bends=042")
  scroll_to(tab, "Next carol", ".finale", 320, 256)
  tab.click("Next carol")
  expect tab.texts(css(".tally p")) == ["0 of 10 lanterns"]
}

test "in any window from 320 by 256 up, every button is in view, or outside a walk can be scrolled to" {
  set_time_limit(10m)
  tab = open_tab("/?carol=midwinter&bends=042")
  tab.set_frame_rate(4)
  (screen, scroller) =
    each(("last", ".finale"), ("first", ".welcome"), ("walk", ""), ("pause", "dialog"))
  if screen != "last" { tab.click("All carols") }
  if screen is "walk" | "pause" { tab.click(song_button("Kings")) }
  if screen == "pause" { tab.click("Pause") }
  buttons: List<Text> = match screen {
    "first" => ["Silent Night", "Midwinter", "Kings"].map(title => song_button(title))
      + [Text("Write a carol")]
    "pause" => ["All carols", "Start over", "Walk on"]
    else => [
      "All carols", "Mute", "Sing it", "Copy link", "Save sound", "Walk this carol", "Next carol",
    ]
  }

  if screen != "walk" { expect tab.count(css("{scroller} button")) == buttons.size }

  // These are on both sides of each size at which the layout changes.
  for width in [320, 400, 559, 560, 759, 760] {
    for height in [256, 320, 499, 500] {
      tab.resize(width, height)
      if screen == "walk" {
        expect_buttons_inside(tab, width, height)
        continue
      }

      for button in buttons { scroll_to(tab, button, scroller, width, height) }
    }
  }
}

test "in a small window, neither the advice nor the words can cover the wren at any height" {
  set_time_limit(120s)
  tab = open_tab("/")
  tab.click(song_button("Kings"))
  for (width, height) in [(320, 256), (400, 300), (559, 256), (320, 499)] {
    tab.resize(width, height)
    wren = tab.bounding_box(css(".wren"))
    lowest = F64(Stage.fitting((width, height)).y(3))
    reach = BoundingBox { ..wren, y: 0.0, height: lowest + wren.height / 2.0 }
    expect not tab.bounding_boxes(css(".advice, .words")).any(box => box.overlaps(reach))
  }
}

test "every field and button of the editor, and of a long carol's last screen, can be scrolled to" {
  set_time_limit(10m)
  (width, height) = each((1280, 800), (390, 800), (320, 256))
  tab = open_draft(wordy())
  tab.resize(width, height)
  var controls: List<Text> = ["All carols", "Mute", "Title", "Key", "Beats in a bar", "Beat in ms"]
  for line in 1..=8 {
    controls.extend(["Remove line {line}", "Line {line} tune", "Line {line} words"])
  }

  controls.extend(["Add a line", "Sing it", "Walk this carol"])
  expect tab.count(css(".editor :is(button, input, select, textarea)")) == controls.size
  for control in controls { scroll_to(tab, control, ".editor", width, height) }
  expect not tab.overflows_horizontally(css(".editor"))

  tab.type("Title", "Mine")
  tab.visit("/?walk={link.write(Keepsake.unbent(piece_of(wordy())))}")
  for button in [
    "All carols", "Mute", "Sing it", "Copy link", "Save sound", "Walk this carol", "Next carol",
    "Edit",
  ] {
    scroll_to(tab, button, ".finale", width, height)
  }

  expect not tab.overflows_horizontally(css(".finale"))
  tab.click("Edit")
  for button in ["Keep my draft", "Replace my draft"] {
    scroll_to(tab, button, "dialog", width, height)
  }
}

test "the longest title and words leave a walk's buttons in view, and its ribbons clear" {
  set_time_limit(5m)
  tab = open_draft(wordy())
  tab.set_frame_rate(4)
  tab.click("Walk this carol")
  for (width, height) in [(1280, 800), (390, 800), (320, 256), (320, 500), (560, 256), (760, 500)] {
    tab.resize(width, height)
    expect_buttons_inside(tab, width, height)

    // The smallest window leaves the words out.
    if (width, height) == (320, 256) { continue }
    expect tab.bounding_box(css(".words")).y > F64(Stage.fitting((width, height)).y(3))
  }
}

// Pointing at a button fails if anything else is there.
fn expect_uncovered(tab: BrowserTab, buttons: [Text]) {
  notices = tab.bounding_boxes(css(".toasts, #notices"))
  for button in buttons {
    box = tab.bounding_box(button)
    expect not notices.any(notice => notice.overlaps(box))
    tab.point_at(button, box.width / 2.0, box.height / 2.0)
  }
}

test "a notice from the screen before doesn't cover a walk's buttons" {
  set_time_limit(5m)
  (width, height) = each((1280, 800), (390, 800), (320, 256))
  (address, notice, start) = each(
    (
      "/?walk=silent_night-0420a5-end",
      "Copied. Whoever opens the link can hear your carol.",
      "Next carol",
    ),
    ("/?walk=silent_night-04", damage_warning, ""),
    ("/", "Your changes couldn't be saved on this device.", "Walk this carol"),
  )
  tab = open_tab(address)
  tab.resize(width, height)
  tab.set_frame_rate(10)
  if start == "Next carol" { tab.click("Copy link") }
  if start == "Walk this carol" {
    tab.set_storage_full(true)
    tab.click("Write a carol")
    tab.type("Title", "Mine")
  }

  wait(1s)
  expect tab.is_visible(notice)
  tab.press_in(if start.is_empty() { css(".song.first") } else { start }, "enter")
  wait(500ms)
  expect_uncovered(tab, walk_buttons)
  tab.click("Spring")
  expect_wren_on(tab, "alto")
}

// This fails if style.css and stage.stet come to disagree.
test "in a tall window, a walk's notices begin where its sky does" {
  set_time_limit(120s)
  tab = open_tab("/?walk=silent_night-04")
  tab.press_in(song_button("Silent Night"), "enter")
  for width in [759, 760] {
    tab.resize(width, 500)
    expect tab.bounding_box(css(".toasts")).y == F64(stage.room_for_bars(width, 500).0)
  }
}

test "in any window, no pile of notices covers the buttons of a walk or its pause" {
  set_time_limit(10m)
  tab = open_blank_tab()

  // A touch screen has larger buttons.
  if each(false, true) { tab.add_touch_screen() }
  tab.visit("/?walk=silent_night-0420a5-end")
  tab.set_frame_rate(4)
  tab.set_storage_full(true)
  for button in ["All carols", "Write a carol", "Add a line"] { tab.press_in(button, "enter") }
  tab.press_in("All carols", "enter")
  tab.back()
  for button in ["Copy link", "Copy link", "Copy link", "Next carol"] {
    tab.press_in(button, "enter")
  }

  is_paused = each(false, true)
  if is_paused { tab.press("p") }

  // These are on both sides of each size at which the layout changes.
  for width in [320, 559, 560, 759, 760, 1920] {
    for height in [256, 499, 500, 1080] {
      tab.resize(width, height)
      if is_paused { tab.focus("Walk on") }
      notices = tab.bounding_boxes(css(".toasts, #notices"))
      for button in tab.bounding_boxes(
        css(if is_paused { "dialog footer button" } else { ".hud button" })
      ) {
        expect not notices.any(notice => notice.overlaps(button))
      }
    }
  }

  expect tab.count(css(".toast")) == 3 and tab.count(css("#notices p")) == 1
  tab.resize(320, 256)
  expect_uncovered(
    tab,
    if is_paused { ["All carols", "Start over", "Walk on"] } else { walk_buttons },
  )
}
