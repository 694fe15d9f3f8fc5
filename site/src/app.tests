// A walk as it's played and drawn.
import test_tabs { css, open_tab, wait }
import ./helpers {
  SilentSpeakers, beat_width, begin_walk, drawn_chord, drawn_pitch, expect_wren_on, number_of,
  place_of, song_button, wren_x,
}

with test_tabs, Speakers = SilentSpeakers {}

test "nothing moves until the walk begins" {
  tab = open_tab("/")
  tab.press("up")
  wait(3s)
  expect place_of(tab, ".carol") == (wren_x, 0.0) and place_of(tab, ".wren") == (wren_x, 418.0)
}

test "the first chord is drawn as C major, with the wren on the tenor's ribbon" {
  tab = begin_walk()
  wait(600ms)
  expect drawn_chord(tab) == [7.0, 11.0, 16.0, 18.0]
  expect number_of(tab, ".soprano .sounding .edge", "width") == 3.0 * beat_width
  expect place_of(tab, ".wren") == (wren_x, 418.0)
}

test "lingering presses the tenor from G to F, and the others move to fit" {
  tab = begin_walk()
  wait(2100ms)
  expect drawn_pitch(tab, "tenor") == 10.0 and place_of(tab, ".wren").1 == 439.0

  // The choir turns to D minor, and each of the others is one step from a note of it.
  expect drawn_chord(tab) == [8.0, 10.0, 15.0, 19.0]
}

test "the ribbon that's being sung is always whole, and under the wren" {
  set_time_limit(120s)
  tab = begin_walk()
  for step in 0..60 {
    wait(150ms)
    if step % 5 == 0 {
      tab.press(if step % 15 == 10 { "down" } else { "up" })
    }

    for voice in ["bass", "tenor", "alto", "soprano"] {
      left = place_of(tab, ".carol").0 + place_of(tab, ".{voice} .sounding").0
      expect left <= wren_x <= left + number_of(tab, ".{voice} .sounding .edge", "width")
      expect number_of(tab, ".{voice} .sounding", "opacity") == 1.0
    }
  }
}

test "the path is drawn to the edge of the window, and melts behind the wren" {
  tab = begin_walk()
  tab.key_down("right")
  wait(2421ms)
  ribbons = List.filled_by(tab.count(css(".soprano .ribbon")), index => {
    ribbon = ".soprano .ribbon:nth-of-type({index + 1})"
    (x, y) = place_of(tab, ribbon)
    width = number_of(tab, "{ribbon} .edge", "width")
    (x / beat_width, width / beat_width, y, number_of(tab, ribbon, "opacity"))
  })

  // The tune is G, A, G, E twice over and then a D, and 2.3 seconds of it have been sung. Each
  // ribbon has its first beat, its length in beats, its height and its opacity.
  expect ribbons == [
    (0.0, 3.0, 271.0, 0.5),
    (3.0, 1.0, 250.0, 0.69),
    (4.0, 2.0, 271.0, 1.0),
    (6.0, 6.0, 313.0, 1.0),
    (12.0, 3.0, 271.0, 1.0),
    (15.0, 1.0, 250.0, 1.0),
    (16.0, 2.0, 271.0, 1.0),
    (18.0, 6.0, 313.0, 1.0),
    (24.0, 4.0, 187.0, 1.0),
  ]
}

test "a lantern hangs at its own height, and lights when the wren is brought to it" {
  tab = begin_walk()
  wait(500ms)
  expect place_of(tab, ".lantern:not(.reached)") == (8.5 * beat_width, 439.0)
  expect tab.texts(css(".signpost")) == ["tenor ↓1"]
  wait(1500ms)
  expect tab.count(css(".signpost")) == 0
  expect tab.texts(css(".bend")) == ["↓ F"] and tab.count(css(".lit")) == 0
  tab.press("right")
  wait(1600ms)
  expect place_of(tab, ".lit") == (8.5 * beat_width, 439.0) and tab.count(css(".awake")) == 1
}

test "a lantern stays dark if the wren passes it on another ribbon" {
  tab = begin_walk()
  wait(2s)
  tab.press("down")
  wait(2s)
  expect tab.count(css(".missed")) == 1 and tab.count(css(".lit")) == 0
}

test "the bars show the lanterns, the advice and the words as the walk goes on" {
  tab = begin_walk()
  wait(500ms)
  expect tab.texts(css(".tally p")) == ["0 of 9 lanterns"]
  expect tab.texts(css(".advice"))
    == ["Linger to press it down. The lantern is 1 step below this ribbon."]
  expect tab.texts(css(".words")) == ["Silent night, holy night,"]
  expect tab.texts(css(".words .sung")) == ["Si"]
  wait(1500ms)
  tab.click("Hop")
  wait(1600ms)
  expect tab.texts(css(".tally p")) == ["1 of 9 lanterns"]
  expect tab.texts(css(".words .sung")).join("") == "Silentnight,"
  wait(7s)
  expect tab.texts(css(".words")) == ["all is calm, all is bright"]
}

test "a pause holds everything still, however it began" {
  tab = begin_walk()
  wait(1s)
  match each("button", "key", "hidden") {
    "button" => tab.click("Pause")
    "key" => tab.press("escape")
    else => {
      tab.hide()
      tab.show()
    }
  }

  paused_at = place_of(tab, ".carol")
  tab.press("up")
  wait(5s)
  expect place_of(tab, ".carol") == paused_at
  tab.click("Walk on")
  wait(1s)
  expect (paused_at.0 - place_of(tab, ".carol").0).is_near(2.5 * beat_width, 7.0)
  expect_wren_on(tab, "tenor")
}

test "starting over forgets every bend, and the keys still work" {
  tab = begin_walk()
  wait(4s)
  tab.press("p")
  tab.click("Start over")
  wait(600ms)
  expect drawn_chord(tab) == [7.0, 11.0, 16.0, 18.0] and tab.count(css(".missed")) == 0
  tab.press("space")
  expect_wren_on(tab, "alto")
}

test "another carol can be chosen from the pause" {
  tab = begin_walk()
  tab.click("Pause")
  tab.click("All carols")
  tab.click(song_button("Midwinter"))
  expect tab.texts(css(".words")) == ["In the bleak midwinter, frosty wind made moan,"]
  expect tab.texts(css(".tally p")) == ["0 of 10 lanterns"]
}
