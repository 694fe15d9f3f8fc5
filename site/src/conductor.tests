import test_tabs { BrowserTab, css, open_tab, wait }
import ./helpers {
  SilentSpeakers, beat_width, beats_passed, begin_walk, drawn_chord, drawn_pitch, number_of,
  place_of, song_button,
}
import ./listening { Sample, Span, Tape, frame_ms, nearest, sheet_notes }

with test_tabs, Speakers = SilentSpeakers {}

fn white_key(step: F64) -> Int { Sample.silent_night.hertz(step) }

fn sung_hertz(from: Int) -> List<Int> {
  Speakers.sing.calls[from..].map(call => nearest(call.args.cue.hertz))
}

fn sounding_ribbon(tab: BrowserTab, carol: Sample, voice: Voice) -> Span {
  x = place_of(tab, ".{voice.name} .sounding").0
  width = number_of(tab, ".{voice.name} .sounding .edge", "width")
  Span {
    hertz: carol.hertz(drawn_pitch(tab, voice.name)),
    start_ms: nearest(x / beat_width * F64(carol.beat_ms)),
    end_ms: nearest((x + width) / beat_width * F64(carol.beat_ms)),
  }
}

test "the notes that are heard are the ribbons that are drawn, in pitch, start and length" {
  set_time_limit(5m)
  carol = each(Sample.all)
  is_written = carol is :wenceslas | :nowell | :joy
  tab = open_tab(if is_written { carol.link() } else { "/" })
  var tape = Tape.start(tab, if is_written { "Walk this carol" } else { song_button(carol.title) })
  var drawn = List.filled(4, Map<Int, Span>()), frame = 0
  loop {
    tape.play_frame()
    frame += 1
    now_ms = tape.now_ms()
    if now_ms >= carol.beats * carol.beat_ms { break }

    // These come at all parts of a beat, some in the air, with time to linger in between.
    if frame % 97 is 23 | 31 | 32 | 65 { tab.press("up") }
    if frame % 97 is 50 | 85 | 90 { tab.press("down") }

    // A ribbon's length is settled by the last frame of its last beat.
    if now_ms < 0 or now_ms % carol.beat_ms < carol.beat_ms - frame_ms { continue }
    expect beats_passed(tab).is_near(F64(now_ms) / F64(carol.beat_ms), 0.1 / beat_width)
    for voice in Voice.all {
      ribbon = sounding_ribbon(tab, carol, voice)
      expect ribbon.start_ms <= now_ms < ribbon.end_ms
      drawn[Int(voice)][ribbon.start_ms] = ribbon
    }
  }

  for voice in Voice.all {
    expect tape.notes(voice) == drawn[Int(voice)].values()
    expect sheet_notes(tab, carol, voice) == drawn[Int(voice)].values()
  }
}

test "a spring on the very first frame can't part the first chord from its ribbons" {
  tab = begin_walk()
  tab.press("up")
  wait(200ms)
  expect sung_hertz(0) == drawn_chord(tab).map(white_key)
}

test "a pause silences the choir, and all four come back in on the notes that are drawn" {
  tab = begin_walk()
  wait(3s)
  hushes = Speakers.hush.calls.size
  tab.click("Pause")
  (chord, notes) = (drawn_chord(tab), Speakers.sing.calls.size)
  wait(2s)
  expect Speakers.hush.calls.size == hushes + 1 and Speakers.sing.calls.size == notes
  tab.click("Walk on")
  wait(120ms)
  expect sung_hertz(notes)[..4] == chord.map(white_key)
}

test "after a pause at any part of a beat, the choir is on the notes that are drawn" {
  set_time_limit(120s)
  carol = each(Sample.midwinter, Sample.three_kings)
  tab = begin_walk(title: carol.title)

  // The pauses are 550 ms apart, so some come when the next beat has already been sent.
  for _ in 0..16 {
    wait(500ms)
    tab.click("Pause")
    (chord, notes) = (drawn_chord(tab), Speakers.sing.calls.size)
    tab.click("Walk on")
    wait(50ms)
    expect Speakers.sing.calls[notes..][..4].all(call => call.args.in_ms == 0)
    expect sung_hertz(notes)[..4] == chord.map(step => carol.hertz(step))
  }
}

test "a lantern rings once, two octaves above its ribbon" {
  tab = begin_walk()
  wait(2s)
  tab.press("right")
  wait(2s)
  expect Speakers.chime.calls.map(call => call.args.hertz.round()) == [698.0]
}

test "following the advice on the screen rings each lantern in its carol's own key" {
  tab = begin_walk(title: "Midwinter", frame_rate: 10)
  for _ in 0..30 {
    wait(400ms)
    move = tab.texts(css(".advice"))[0].cut(' ').0
    if move is "Spring" | "Drop" | "Hop" { tab.click(move) }
  }

  // The first line's lanterns hang at C4 and B♭4.
  expect Speakers.chime.calls.map(call => nearest(call.args.hertz / 4.0)) == [262, 466]
}

test "the wren's singer is brought forward, and muting lasts into the next walk" {
  tab = begin_walk()
  tab.press("up")
  wait(200ms)
  expect Speakers.mix.calls.last()?.args.soloist == some(Voice.alto)
  tab.click("Mute")
  tab.click("Pause")
  tab.click("Start over")
  wait(200ms)
  expect Speakers.mix.calls.last()?.args.is_muted == true and tab.is_visible("Unmute")
  tab.press("m")
  expect Speakers.mix.calls.last()?.args.is_muted == false
}
