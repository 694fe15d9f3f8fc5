import test_tabs { BoundingBox, BrowserTab, css, open_tab, wait }
import ./audio/speakers { Speakers }
import ./helpers {
  SilentSpeakers, begin_walk, number_of, place_of, summary_in, wait_for_last_screen, walk_song,
}
import ./listening { Sample, Tape, sheet_notes }
import ./rules/pitch { Voice }

with test_tabs, Speakers = SilentSpeakers {}

// Flicks the tenor up from beat 4, and hops along the alto for the rest of Silent Night.
fn finish_walk() -> BrowserTab { walk_in(open_tab("/")) }

fn walk_in(tab: BrowserTab) -> BrowserTab {
  walk_song(tab, "Silent Night", frame_rate: 4)
  wait(1300ms)
  tab.press("up")
  tab.key_down("right")
  wait_for_last_screen(tab)
  tab
}

test "the page sings back the very notes that the journey made, and then stops" {
  set_time_limit(120s)
  tab = finish_walk()
  journey = Speakers.sing.calls.map(call => call.args.cue)
  wait(58s)
  hushes = Speakers.hush.calls.size
  expect tab.is_visible("Stop")
  wait(3s)
  expect Speakers.sing.calls[journey.size..].map(call => call.args.cue) == journey
  expect tab.is_visible("Sing it") and Speakers.hush.calls.size == hushes + 1
}

test "the last screen shows the bent carol and what the walk did" {
  tab = finish_walk()
  expect summary_in(tab) == "2 of 9 lanterns lit. 0 ribbons pressed down, and 1 flicked up."
  expect tab.count(css(".spark.lit")) == 2 and tab.count(css(".awake")) == 2
  expect tab.texts(css(".words")).size == 6

  // The tenor's G3 is written at a height of 131, and a step is 7. A beat is 400 / 24 wide.
  last_note = "#line-0 .tenor .note:last-of-type"
  expect number_of(tab, last_note, "y") + 2.0 == 124.0
  expect number_of(tab, last_note, "x").is_near(300.0, 0.01)
  expect number_of(tab, last_note, "width").is_near(100.0, 0.01)
  expect tab.attribute(css("#line-0 .tenor .written:last-of-type"), "d")?.contains(" 131 H ")
    == true
}

test "the carol is sung back at its own tempo, with the wren on the note that's sounding" {
  tab = finish_walk()
  tab.set_frame_rate(50)
  tab.click("Stop")
  notes = Speakers.sing.calls.size
  tab.click("Sing it")

  // The tune's fifth note is on beat 12, at 4.8 seconds.
  wait(4700ms)
  expect Speakers.sing.calls[notes..].count(call => call.args.cue.voice == :soprano) == 4
  wait(200ms)
  expect Speakers.sing.calls[notes..].count(call => call.args.cue.voice == :soprano) == 5

  wait(400ms)
  (x, y) = place_of(tab, ".playhead")
  expect x.is_near(13.0 * 400.0 / 24.0, 3.0) and y == number_of(tab, ".alto .sounding", "y") + 2.0
}

test "every carol is sung back as it's drawn, in pitch, start and length" {
  set_time_limit(5m)
  carol = each(Sample.all)
  tab = open_tab(carol.link())
  var tape = Tape.start(tab, "Sing it")
  while tape.now_ms() < carol.beats * carol.beat_ms {
    if tape.now_ms() > 0 {
      beats = F64(tape.now_ms()) / F64(carol.beat_ms)
      expect place_of(tab, ".playhead").0.is_near(beats * 400.0 / F64(carol.longest_line), 0.1)
    }

    tape.play_frame()
  }

  expect tab.is_visible("Sing it")
  for voice in Voice.all { expect tape.notes(voice) == sheet_notes(tab, carol, voice) }
}

test "the singing follows the words, and can be stopped and begun again" {
  tab = finish_walk()
  wait(13s)
  expect tab.texts(css(".current .words")) == ["all is calm, all is bright"]
  tab.click("Stop")
  notes = Speakers.sing.calls.size
  wait(2s)
  expect Speakers.sing.calls.size == notes and tab.count(css(".current")) == 0
  tab.click("Sing it")
  wait(1s)
  expect tab.texts(css(".current .words")) == ["Silent night, holy night,"]
}

test "leaving or hiding the last screen ends the singing" {
  tab = finish_walk()
  has_begun = each(false, true)
  wait(if has_begun { 4s } else { 500ms })
  hushes = Speakers.hush.calls.size
  if each(true, false) { tab.click("All carols") } else { tab.hide() }

  // A singer holds their note until they're told otherwise.
  expect Speakers.hush.calls.size == if has_begun { hushes + 1 } else { hushes }
  notes = Speakers.sing.calls.size
  tab.show()
  wait(5s)
  expect Speakers.sing.calls.size == notes and not tab.is_visible("Stop")
}

fn click_at(tab: BrowserTab, x: F64, y: F64) {
  tab.point_at(css("main"), x, y)
  tab.pointer_down()
  tab.pointer_up()
}

test "a click on Drop that comes just too late doesn't start the next carol" {
  set_time_limit(120s)
  tab = begin_walk(title: "Kings", frame_rate: 4)
  button = tab.bounding_box("Drop")
  wait_for_last_screen(tab)
  wait(300ms)
  click_at(tab, button.x + button.width / 2.0, button.y + button.height / 2.0)
  expect tab.texts(css("h1")) == ["We Three Kings, as the wren left it"]

  // Once the singers have drawn breath, the same click is meant.
  wait(1600ms)
  click_at(tab, button.x + button.width / 2.0, button.y + button.height / 2.0)
  expect tab.texts(css("h1")) == ["Silent Night"]
}

test "in any window, a player who's still making moves as the walk ends has it sung back" {
  set_time_limit(5m)
  windows = [(1280, 800), (360, 640), (844, 390), (780, 1024), (320, 256)]
  tab = begin_walk(title: "Kings", frame_rate: 4)
  var buttons = List<List<BoundingBox>>()
  for (width, height) in windows {
    tab.resize(width, height)
    buttons.push(tab.bounding_boxes(css(".move")))
  }

  wait_for_last_screen(tab)
  (address, notes) = (tab.address(), Speakers.sing.calls.size)

  // Someone who's keeping the wren light may leave nearly four beats between their clicks.
  for pause in [0ms, 1500ms] {
    wait(pause)
    for index, (width, height) in windows {
      tab.resize(width, height)
      for box in buttons[index] {
        for (across, down) in [(0.2, 0.1), (0.5, 0.5), (0.8, 0.9)] {
          click_at(tab, box.x + across * box.width, box.y + down * box.height)
          expect tab.address() == address and tab.is_visible("Stop")
        }
      }
    }
  }

  wait(1s)
  expect Speakers.sing.calls.size > notes and tab.count(css(".playhead")) == 1
  expect tab.copied() is none and tab.attribute("Save sound", "aria-busy") == "false"
}

test "the next carol starts afresh, without the last one being sung over it" {
  tab = finish_walk()
  wait(2500ms)
  notes = Speakers.sing.calls.size
  tab.click("Next carol")
  wait(900ms)
  expect tab.texts(css("h1")) == ["In the Bleak Midwinter"]
  expect Speakers.sing.calls[notes..].map(call => call.args.cue.voice)
    == [:bass, :tenor, :alto, :soprano]
}

test "the finished carol outlasts a reload, and is forgotten by the next walk" {
  tab = finish_walk()
  expect tab.address() == "/?walk=silent_night-043-end"
  tab.reload()
  expect summary_in(tab) == "0 ribbons pressed down, and 1 flicked up."
  tab.click("Walk this carol")

  // A page that's unloading can't reach a test's fake speakers. speakers.tests reloads in mid-song.
  tab.click("Pause")
  tab.reload()
  expect tab.is_visible("Walking on the Carol")
}

test "Back brings a finished carol back after the next one has begun" {
  set_time_limit(120s)
  tab = finish_walk()
  wait(2s)
  tab.click("Next carol")
  tab.back()
  expect tab.address() == "/?walk=silent_night-043-end"
  expect summary_in(tab) == "0 ribbons pressed down, and 1 flicked up."
}

test "the first screen remembers each carol's best walk, and not its latest" {
  (earlier, best) = each((0, 2), (5, 5))
  tab = open_tab("/")
  tab.store(:local, "records", `{"lanterns":{"silent_night":` + "{earlier}" + "}}")
  walk_in(tab).click("All carols")
  tab.reload()
  expect tab.texts(css(".song small"))
    == ["Best: {best} of 9 lanterns", "Deeper snow", "The long way round"]
}
