// What's shown when the speakers are slow. A tape has each note as it leaves the page.
import test_tabs { BrowserTab, css, open_tab }
import ./audio/speakers { Speakers }
import ./helpers {
  SilentSpeakers, beats_passed, drawn_chord, expect_wren_on, is_on_last_screen, number_of, place_of,
  song_button,
}
import ./listening { Sample, Span, Tape, nearest, sheet_notes, sheet_parts }
import ./rules/pitch { Voice }

with test_tabs, Speakers = SilentSpeakers {}

type Screen = walk | singing_back

fn start(screen: Screen, carol: Sample) -> (BrowserTab, Tape) {
  tab = open_tab(if screen == :walk { "/" } else { carol.link() })
  (tab, Tape.start(tab, if screen == :walk { song_button(carol.title) } else { "Sing it" }))
}

// The moment of the carol that the wren is at, to within a millisecond.
fn shown_ms(tab: BrowserTab, screen: Screen, carol: Sample) -> Int {
  beats = if screen == :walk {
    beats_passed(tab)
  } else if tab.count(css(".playhead")) == 1 {
    place_of(tab, ".playhead").0 * F64(carol.longest_line) / 400.0
  } else {
    0.0
  }

  nearest(beats * F64(carol.beat_ms))
}

test "the wren is at the moment that's heard, for any delay up to half a second" {
  set_time_limit(120s)
  screen = each(Screen.all)
  (reported_ms, delay_ms) = each((0, 0), (33, 33), (250, 250), (500, 500), (900, 500))
  Speakers.delay_ms = reported_ms
  var (tab, tape) = start(screen, :midwinter)
  for _ in 0..20 {
    tape.play_frame()
    expect (shown_ms(tab, screen, :midwinter) - max(tape.now_ms() - delay_ms, 0)).abs() <= 1
  }
}

test "the words and the singers' lips wait for the sound too" {
  set_time_limit(120s)
  Speakers.delay_ms = each(0, 250, 500)
  var (tab, tape) = start(each(Screen.all), :silent_night)
  words = if is_on_last_screen(tab) { ".current .sung" } else { ".sung" }
  for _ in 0..24 {
    tape.play_frame()

    // "Si" is sung from the start, and "lent" from 1.6 seconds. A closed mouth is 0.6 high.
    heard_ms = tape.now_ms() - Speakers.delay_ms
    (sung, mouth) = if heard_ms < 0 {
      ("", 0.6)
    } else if heard_ms < 1600 {
      ("Si", 3.7)
    } else {
      ("Silent", 2.6)
    }

    expect tab.texts(css(words)).join("") == sung
    expect number_of(tab, ".bass .mouth", "ry").is_near(mouth, 0.1)
  }
}

test "however the delay changes, the picture is back in step in two seconds, and never runs back" {
  set_time_limit(5m)
  (screen, before, after) = (each(Screen.all), each(0, 200, 500), each(0, 30, 500))
  Speakers.delay_ms = before
  var (tab, tape) = start(screen, :silent_night)
  var last_ms = 0
  for frame in 0..35 {
    if frame == 10 { Speakers.delay_ms = after }
    tape.play_frame()
    shown = shown_ms(tab, screen, :silent_night)
    expect shown >= last_ms
    if frame >= 29 { expect (shown - (tape.now_ms() - after)).abs() <= 1 }
    last_ms = shown
  }
}

test "a report that comes late and then changes leaves every note as long as its ribbon" {
  set_time_limit(5m)
  screen = each(Screen.all)
  var (tab, tape) = start(screen, :three_kings)
  var last_ms = 0
  tape.play_frame()
  while tape.now_ms() < 99 * 420 {
    (now, shown) = (tape.now_ms(), shown_ms(tab, screen, :three_kings))
    expect shown >= last_ms
    if 3000 <= now <= 10_000 { expect (now - shown - 200).abs() <= 1 }
    if now >= 12_000 { expect (now - shown - 30).abs() <= 1 }
    last_ms = shown
    Speakers.delay_ms = if now < 100 { 0 } else if now < 10_000 { 200 } else { 30 }
    tape.play_frame()
  }

  tape.play_frame()
  for voice in Voice.all {
    expect tape.notes(voice) == sheet_notes(tab, :three_kings, voice)
  }
}

// All four singers come back in after a pause, which makes two notes of each that it fell in.
fn split_at(notes: [Span], at_ms: Int) -> List<Span> {
  notes.flat_map(note => if note.start_ms < at_ms < note.end_ms {
    [Span { ..note, end_ms: at_ms }, Span { ..note, start_ms: at_ms }]
  } else {
    [note]
  })
}

test "through bends, a pause and the singing back, each note leaves in time to be heard on its ribbon" {
  set_time_limit(5m)
  (reported_ms, delay_ms) = each((250, 250), (900, 500))
  Speakers.delay_ms = reported_ms
  var (tab, tape) = start(:walk, :three_kings)
  var paused_ms = 0, frame = 0
  tape.play_frame()
  while tape.now_ms() - delay_ms < 99 * 420 {
    expect (shown_ms(tab, :walk, :three_kings) - max(tape.now_ms() - delay_ms, 0)).abs() <= 1
    if frame % 37 is 5 | 11 { tab.press("up") }
    if frame % 37 is 20 | 30 { tab.press("down") }

    // The notes of beat 9 have left the page by now, and haven't been heard yet.
    if tape.now_ms() == 3979 {
      tape.pause(tab)
      paused_ms = tape.now_ms()
    }

    tape.play_frame()
    frame += 1
  }

  drawn = sheet_parts(tab, :three_kings)
  for voice in Voice.all {
    expect tape.notes(voice) == split_at(drawn[Int(voice)], paused_ms)
  }

  var encore = tape.rest()
  while encore.is_blank() { encore.play_frame() }
  while encore.now_ms() - delay_ms < 99 * 420 {
    expect (shown_ms(tab, :singing_back, :three_kings) - max(encore.now_ms() - delay_ms, 0)).abs()
      <= 1
    encore.play_frame()
  }

  for voice in Voice.all { expect encore.notes(voice) == drawn[Int(voice)] }
}

test "a spring is made at once, and bends the first beat that isn't on its way to the ears" {
  (delay_ms, tenor) = each((0, [15.0, 12.0]), (250, [14.0, 12.0]))
  Speakers.delay_ms = delay_ms
  var (tab, tape) = start(:walk, :silent_night)
  while shown_ms(tab, :walk, :silent_night) < 970 { tape.play_frame() }
  tab.press("up")
  expect_wren_on(tab, "alto")

  // Beat 3 is written as C4, which is 14, and beat 4 as G3, which is 11.
  for index, beat in [3, 4] {
    while tape.now_ms() - delay_ms < beat * 400 { tape.play_frame() }
    expect drawn_chord(tab)[1] == tenor[index]
  }
}
