import test_tabs { BoundingBox, BrowserTab, css, open_tab, role, wait }
import ./helpers {
  SilentSpeakers, beat_width, begin_walk, drawn_chord, drawn_pitch, expect_wren_on, number_of,
  open_draft, place_of, song_button, wren_x,
}
import ./rules/keepsake { Keepsake }
import ./rules/link
import ./rules/samples { piece_of, wordy }
import ./rules/stage { Stage }

with test_tabs, Speakers = SilentSpeakers {}

test "nothing moves until the walk begins" {
  tab = open_tab("/")
  tab.press("up")
  wait(3s)
  expect place_of(tab, ".carol") == (wren_x, 0.0) and place_of(tab, ".wren") == (wren_x, 418.0)
}

test "the first chord is drawn as C major, with the wren on the tenor's ribbon" {
  tab = begin_walk()
  wait(600ms)
  expect drawn_chord(tab) == [7.0, 11.0, 16.0, 18.0]
  expect number_of(tab, ".soprano .sounding .edge", "width") == 3.0 * beat_width
  expect place_of(tab, ".wren") == (wren_x, 418.0)
}

test "lingering presses the tenor from G to F, and the others move to fit" {
  tab = begin_walk()
  wait(2100ms)
  expect drawn_pitch(tab, "tenor") == 10.0 and place_of(tab, ".wren").1 == 439.0

  // The choir turns to D minor, and each of the others is one step from a note of it.
  expect drawn_chord(tab) == [8.0, 10.0, 15.0, 19.0]
}

test "a spring flicks the ribbon up once, however long its key is held" {
  tab = begin_walk()
  wait(300ms)
  key = each("up", "space", "w")
  tab.key_down(key)
  wait(400ms)
  tab.key_repeat(key)
  wait(400ms)
  expect drawn_pitch(tab, "tenor") == 12.0
  expect_wren_on(tab, "alto")
  expect place_of(tab, ".wren").1 == place_of(tab, ".alto .sounding").1
}

test "a drop goes down one ribbon, however long its key is held, and bends nothing" {
  tab = begin_walk()
  tab.press("up")
  wait(500ms)
  (chord, key) = (drawn_chord(tab), each("down", "s"))
  tab.key_down(key)
  wait(300ms)
  tab.key_repeat(key)
  wait(300ms)
  expect drawn_chord(tab) == chord
  expect_wren_on(tab, "tenor")
}

test "holding the hop key keeps the ribbon from sinking, until it's let go" {
  tab = begin_walk()
  key = each("right", "d")
  tab.key_down(key)
  wait(3s)
  expect drawn_pitch(tab, "tenor") == 11.0
  tab.key_up(key)
  wait(2700ms)
  expect drawn_pitch(tab, "tenor") == 10.0
}

test "the ribbon that's being sung is always whole, and under the wren" {
  set_time_limit(120s)
  tab = begin_walk()
  for step in 0..60 {
    wait(150ms)
    if step % 5 == 0 {
      tab.press(if step % 15 == 10 { "down" } else { "up" })
    }

    for voice in ["bass", "tenor", "alto", "soprano"] {
      left = place_of(tab, ".carol").0 + place_of(tab, ".{voice} .sounding").0
      expect left <= wren_x <= left + number_of(tab, ".{voice} .sounding .edge", "width")
      expect number_of(tab, ".{voice} .sounding", "opacity") == 1.0
    }
  }
}

test "the path is drawn to the edge of the window, and melts behind the wren" {
  tab = begin_walk()
  tab.key_down("right")
  wait(2421ms)
  ribbons = List.filled_by(tab.count(css(".soprano .ribbon")), index => {
    ribbon = ".soprano .ribbon:nth-of-type({index + 1})"
    (x, y) = place_of(tab, ribbon)
    width = number_of(tab, "{ribbon} .edge", "width")
    (x / beat_width, width / beat_width, y, number_of(tab, ribbon, "opacity"))
  })

  // The tune is G, A, G, E twice over and then a D, and 2.3 seconds of it have been sung. Each
  // ribbon has its first beat, its length in beats, its height and its opacity.
  expect ribbons == [
    (0.0, 3.0, 271.0, 0.5),
    (3.0, 1.0, 250.0, 0.69),
    (4.0, 2.0, 271.0, 1.0),
    (6.0, 6.0, 313.0, 1.0),
    (12.0, 3.0, 271.0, 1.0),
    (15.0, 1.0, 250.0, 1.0),
    (16.0, 2.0, 271.0, 1.0),
    (18.0, 6.0, 313.0, 1.0),
    (24.0, 4.0, 187.0, 1.0),
  ]
}

test "a lantern hangs at its own height, and lights when the wren is brought to it" {
  tab = begin_walk()
  wait(500ms)
  expect place_of(tab, ".lantern:not(.reached)") == (8.5 * beat_width, 439.0)
  expect tab.texts(css(".signpost")) == ["tenor ↓1"]
  wait(1500ms)
  expect tab.count(css(".signpost")) == 0
  expect tab.texts(css(".bend")) == ["↓ F"] and tab.count(css(".lit")) == 0
  tab.press("right")
  wait(1600ms)
  expect place_of(tab, ".lit") == (8.5 * beat_width, 439.0) and tab.count(css(".awake")) == 1
}

test "a lantern stays dark if the wren passes it on another ribbon" {
  tab = begin_walk()
  wait(2s)
  tab.press("down")
  wait(2s)
  expect tab.count(css(".missed")) == 1 and tab.count(css(".lit")) == 0
}

test "the bars show the lanterns, the advice and the words as the walk goes on" {
  tab = begin_walk()
  wait(500ms)
  expect tab.texts(css(".tally p")) == ["0 of 9 lanterns"]
  expect tab.texts(css(".advice"))
    == ["Linger to press it down. The lantern is 1 step below this ribbon."]
  expect tab.texts(css(".words")) == ["Silent night, holy night,"]
  expect tab.texts(css(".words .sung")) == ["Si"]
  wait(1500ms)
  tab.click("Hop")
  wait(1600ms)
  expect tab.texts(css(".tally p")) == ["1 of 9 lanterns"]
  expect tab.texts(css(".words .sung")).join("") == "Silentnight,"
  wait(7s)
  expect tab.texts(css(".words")) == ["all is calm, all is bright"]
}

test "the buttons steer the wren, and Space still springs after one is clicked" {
  tab = begin_walk()
  tab.click("Drop")
  wait(500ms)
  expect_wren_on(tab, "bass")
  tab.press("space")
  wait(500ms)
  tab.click("Spring")
  expect_wren_on(tab, "alto")
}

test "a pause holds everything still, however it began" {
  tab = begin_walk()
  wait(1s)
  match each("button", "key", "hidden") {
    "button" => tab.click("Pause")
    "key" => tab.press("escape")
    else => {
      tab.hide()
      tab.show()
    }
  }

  paused_at = place_of(tab, ".carol")
  tab.press("up")
  wait(5s)
  expect place_of(tab, ".carol") == paused_at
  tab.click("Walk on")
  wait(1s)
  expect (paused_at.0 - place_of(tab, ".carol").0).is_near(2.5 * beat_width, 7.0)
  expect_wren_on(tab, "tenor")
}

test "M mutes and unmutes a paused walk, and leaves it paused" {
  tab = begin_walk()
  wait(500ms)
  tab.press("p")
  presses = each(1, 2)
  for _ in 0..presses { tab.press("m") }
  tab.click("Walk on")
  expect Speakers.mix.calls.last()?.args.is_muted == (presses == 1)
  expect tab.is_visible(if presses == 1 { "Unmute" } else { "Mute" })
}

test "wherever there's a Mute button outside the editor, each press of M does its job and no other" {
  set_time_limit(120s)
  tab = open_draft(wordy())
  tab.visit("/?walk={samples.sent_link}")
  tab.set_frame_rate(4)
  (buttons, dialogs) = each<(List<Text>, Int)>(
    ([], 0),
    (["Sing it"], 0),
    (["Sing it", "Edit"], 1),
    (["Walk this carol"], 0),
    (["Walk this carol", "Pause"], 1),
    (["Walk this carol", "Pause", "Walk on"], 0),
  )
  for button in buttons { tab.click(button) }
  for is_muted in [true, false] {
    tab.press("ctrl+m")
    tab.key_down("m")
    tab.key_repeat("m")
    tab.key_up("m")
    expect Speakers.mix.calls.last()?.args.is_muted == is_muted
    expect tab.is_visible("Unmute") == is_muted and tab.count(role(:dialog)) == dialogs
  }
}

test "M does nothing on the first screen" {
  tab = open_tab("/")
  tab.press("m")
  tab.click(song_button("Silent Night"))
  expect Speakers.mix.calls.last()?.args.is_muted == false and tab.is_visible("Mute")
}

test "a key that's pressed with Ctrl, Alt or Meta isn't the game's, but one with Shift is" {
  tab = begin_walk()
  for modifier in ["ctrl", "alt", "meta"] {
    tab.press("{modifier}+up")
    tab.press("{modifier}+m")
    expect_wren_on(tab, "tenor")
    expect tab.is_visible("Mute")
  }

  tab.press("shift+w")
  expect_wren_on(tab, "alto")
}

test "Space springs even while one of a walk's buttons has the focus" {
  tab = begin_walk()
  tab.press_in(each("Drop", "Mute"), "space")
  wait(500ms)
  expect_wren_on(tab, "alto")
  expect tab.is_visible("Mute")
}

test "holding Escape doesn't end the pause that it began" {
  tab = begin_walk()
  tab.key_down("escape")
  tab.key_repeat("escape")
  expect tab.is_visible("Walk on")
}

test "no key that was down as a pause began can end it, but a fresh press can" {
  tab = begin_walk()
  key = each("escape", "p", "space", "enter", "up", "right", "down")
  tab.key_down(key)
  if not tab.is_visible("Walk on") { tab.click("Pause") }
  for _ in 0..3 {
    tab.key_repeat(key)
    expect tab.is_visible("Walk on")
  }

  tab.key_up(key)
  expect tab.is_visible("Walk on")
  tab.press(each("escape", "space", "enter"))
  expect not tab.is_visible("Walk on")
}

test "a hop key that's let go during a pause doesn't stay held" {
  tab = begin_walk()
  tab.key_down("right")
  tab.click("Pause")
  tab.hide()
  tab.show()
  tab.click("Walk on")
  wait(2700ms)
  expect drawn_pitch(tab, "tenor") == 10.0
}

test "starting over forgets every bend, and the keys still work" {
  tab = begin_walk()
  wait(4s)
  tab.press("p")
  tab.click("Start over")
  wait(600ms)
  expect drawn_chord(tab) == [7.0, 11.0, 16.0, 18.0] and tab.count(css(".missed")) == 0
  tab.press("space")
  expect_wren_on(tab, "alto")
}

test "another carol can be chosen from the pause" {
  tab = begin_walk()
  tab.click("Pause")
  tab.click("All carols")
  tab.click(song_button("Midwinter"))
  expect tab.texts(css(".words")) == ["In the bleak midwinter, frosty wind made moan,"]
  expect tab.texts(css(".tally p")) == ["0 of 10 lanterns"]
}

test "every screen's buttons fit in the window, and the bars keep clear of the ribbons" {
  set_time_limit(120s)
  (width, height) = each((1280, 800), (360, 640), (844, 390), (780, 1024))
  tab = open_tab("/?carol=three_kings&bends=042")
  tab.resize(width, height)
  expect_buttons_inside(tab, width, height)
  tab.click("All carols")
  expect_buttons_inside(tab, width, height)
  tab.click(song_button("Kings"))
  expect_buttons_inside(tab, width, height)

  for bar in [".advice", ".words", ".moves"] {
    box = tab.bounding_box(css(bar))
    expect not tab.bounding_boxes(css(".edge")).any(ribbon => ribbon.overlaps(box))
  }
}

fn expect_buttons_inside(tab: BrowserTab, width: Int, height: Int) {
  for box in tab.bounding_boxes(css("button")) { expect is_inside(box, width, height) }
}

fn is_inside(box: BoundingBox, width: Int, height: Int) -> Bool {
  0.0 <= box.x <= F64(width) - box.width and 0.0 <= box.y <= F64(height) - box.height
}

// Turns the wheel until a button is wholly in view. A test's click would get there by any means.
fn scroll_to(tab: BrowserTab, button: Str, screen: Str, width: Int, height: Int) {
  for _ in 0..20 {
    box = tab.bounding_box(button)
    if is_inside(box, width, height) { break }
    tab.scroll_by(css(screen), 0.0, if box.y < 0.0 { -60.0 } else { 60.0 })
  }

  expect is_inside(tab.bounding_box(button), width, height)
}

test "at 320 by 256 a walk's buttons are in view, and the next carol can be reached" {
  set_time_limit(120s)
  tab = open_tab("/")
  tab.resize(320, 256)
  kings = song_button("We Three Kings")
  scroll_to(tab, kings, ".welcome", 320, 256)
  tab.click(kings)
  for button in ["Drop", "Hop", "Spring", "Pause", "Mute"] {
    expect is_inside(tab.bounding_box(button), 320, 256)
  }

  tab.visit("/?carol=midwinter&bends=042")
  scroll_to(tab, "Next carol", ".finale", 320, 256)
  tab.click("Next carol")
  expect tab.texts(css(".tally p")) == ["0 of 10 lanterns"]
}

test "in any window from 320 by 256 up, every button is in view, or outside a walk can be scrolled to" {
  set_time_limit(10m)
  tab = open_tab("/?carol=midwinter&bends=042")
  tab.set_frame_rate(4)
  (screen, scroller) =
    each(("last", ".finale"), ("first", ".welcome"), ("walk", ""), ("pause", "dialog"))
  if screen != "last" { tab.click("All carols") }
  if screen is "walk" | "pause" { tab.click(song_button("Kings")) }
  if screen == "pause" { tab.click("Pause") }
  buttons: List<Text> = match screen {
    "first" => ["Silent Night", "Midwinter", "Kings"].map(title => song_button(title))
      + [Text("Write a carol")]
    "pause" => ["All carols", "Start over", "Walk on"]
    else => [
      "All carols", "Mute", "Sing it", "Copy link", "Save sound", "Walk this carol", "Next carol",
    ]
  }

  if screen != "walk" { expect tab.count(css("{scroller} button")) == buttons.size }

  // These are on both sides of each size at which the layout changes.
  for width in [320, 400, 559, 560, 759, 760] {
    for height in [256, 320, 499, 500] {
      tab.resize(width, height)
      if screen == "walk" {
        expect_buttons_inside(tab, width, height)
        continue
      }

      for button in buttons { scroll_to(tab, button, scroller, width, height) }
    }
  }
}

test "in a small window, neither the advice nor the words can cover the wren at any height" {
  set_time_limit(120s)
  tab = open_tab("/")
  tab.click(song_button("Kings"))
  for (width, height) in [(320, 256), (400, 300), (559, 256), (320, 499)] {
    tab.resize(width, height)
    wren = tab.bounding_box(css(".wren"))
    lowest = F64(Stage.fitting((width, height)).y(3))
    reach = BoundingBox { ..wren, y: 0.0, height: lowest + wren.height / 2.0 }
    expect not tab.bounding_boxes(css(".advice, .words")).any(box => box.overlaps(reach))
  }
}

test "every field and button of the editor, and of a long carol's last screen, can be scrolled to" {
  set_time_limit(10m)
  (width, height) = each((1280, 800), (390, 800), (320, 256))
  tab = open_draft(wordy())
  tab.resize(width, height)
  var controls: List<Text> = ["All carols", "Mute", "Title", "Key", "Beats in a bar", "Beat in ms"]
  for line in 1..=8 {
    controls.extend(["Remove line {line}", "Line {line} tune", "Line {line} words"])
  }

  controls.extend(["Add a line", "Sing it", "Walk this carol"])
  expect tab.count(css(".editor :is(button, input, select, textarea)")) == controls.size
  for control in controls { scroll_to(tab, control, ".editor", width, height) }
  expect not tab.overflows_horizontally(css(".editor"))

  tab.type("Title", "Mine")
  tab.visit("/?walk={link.write(Keepsake.unbent(piece_of(wordy())))}")
  for button in [
    "All carols", "Mute", "Sing it", "Copy link", "Save sound", "Walk this carol", "Next carol",
    "Edit",
  ] {
    scroll_to(tab, button, ".finale", width, height)
  }

  expect not tab.overflows_horizontally(css(".finale"))
  tab.click("Edit")
  for button in ["Keep my draft", "Replace my draft"] {
    scroll_to(tab, button, "dialog", width, height)
  }
}

test "the longest title and words leave a walk's buttons in view, and its ribbons clear" {
  set_time_limit(5m)
  tab = open_draft(wordy())
  tab.set_frame_rate(4)
  tab.click("Walk this carol")
  for (width, height) in [(1280, 800), (390, 800), (320, 256), (320, 500), (560, 256), (760, 500)] {
    tab.resize(width, height)
    expect_buttons_inside(tab, width, height)

    // The smallest window leaves the words out.
    if (width, height) == (320, 256) { continue }
    expect tab.bounding_box(css(".words")).y > F64(Stage.fitting((width, height)).y(3))
  }
}
