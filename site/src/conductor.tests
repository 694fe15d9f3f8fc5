import test_tabs { BrowserTab, wait }
import ./helpers { SilentSpeakers, begin_walk, drawn_chord, number_of, place_of }

with test_tabs, Speakers = SilentSpeakers {}

// The frequency of a white key, counted in steps from C2. This doesn't use the page's own sums.
fn white_key(step: F64) -> Int {
  steps = step.to_int_clamped()
  hertz = [65.406, 73.416, 82.407, 87.307, 97.999, 110.0, 123.471][steps % 7] * 2.0.powi(steps / 7)
  hertz.round().to_int_clamped()
}

fn sung_hertz(from: Int) -> List<Int> {
  Speakers.sing.calls[from..].map(call => call.args.cue.hertz.round().to_int_clamped())
}

data Span { hertz: Int, start: Int, end: Int }

fn sounding_ribbon(tab: BrowserTab, voice: Voice) -> Span {
  (x, y) = place_of(tab, ".{voice.name} .sounding")
  width = number_of(tab, ".{voice.name} .sounding .edge", "width")
  Span { hertz: white_key(3.0 + (586.0 - y) / 21.0), start: to_beats(x), end: to_beats(x + width) }
}

fn to_beats(pixels: F64) -> Int { (pixels / 51.0).round().to_int_clamped() }

test "the notes that are heard are the ribbons that are drawn, in pitch, start and length" {
  set_time_limit(120s)
  voice = each(Voice.bass, Voice.tenor, Voice.alto, Voice.soprano)
  tab = begin_walk()
  var heard = List<Span>(), drawn = Map<Int, Span>(), calls_read = 0
  wait(25ms)
  for frame in 0..240 {
    wait(50ms)
    if frame is 47 | 62 | 63 | 131 { tab.press("up") }
    if frame is 100 | 170 { tab.press("down") }
    ribbon = sounding_ribbon(tab, voice)
    drawn[ribbon.start] = ribbon

    passed = 345.0 - place_of(tab, ".carol").0
    for call in Speakers.sing.calls[calls_read..] {
      if call.args.cue.voice != voice { continue }
      due = passed + F64(call.args.in_ms) * 51.0 / 400.0
      expect heard.is_empty() or due.is_near(F64(to_beats(due)) * 51.0, 0.1)
      if edit heard.last() is some(previous) { previous.end = to_beats(due) }
      heard.push(Span {
        hertz: call.args.cue.hertz.round().to_int_clamped(),
        start: to_beats(due),
        end: 0,
      })
    }

    calls_read = Speakers.sing.calls.size
  }

  expect heard.size >= 8
  expect heard[..heard.size - 1] == drawn.values()[..heard.size - 1]
}

test "a spring on the very first frame can't part the first chord from its ribbons" {
  tab = begin_walk()
  tab.press("up")
  wait(200ms)
  expect sung_hertz(0) == drawn_chord(tab).map(white_key)
}

test "a pause silences the choir, and all four come back in on the notes that are drawn" {
  tab = begin_walk()
  wait(3s)
  hushes = Speakers.hush.calls.size
  tab.click("Pause")
  (chord, notes) = (drawn_chord(tab), Speakers.sing.calls.size)
  wait(2s)
  expect Speakers.hush.calls.size == hushes + 1 and Speakers.sing.calls.size == notes
  tab.click("Walk on")
  wait(120ms)
  expect sung_hertz(notes)[..4] == chord.map(white_key)
}

test "a lantern rings once, two octaves above its ribbon" {
  tab = begin_walk()
  wait(2s)
  tab.press("right")
  wait(2s)
  expect Speakers.chime.calls.map(call => call.args.hertz.round()) == [698.0]
}

test "the wren's singer is brought forward, and muting lasts into the next walk" {
  tab = begin_walk()
  tab.press("up")
  wait(200ms)
  expect Speakers.mix.calls.last()?.args.soloist == some(Voice.alto)
  tab.click("Mute")
  tab.click("Pause")
  tab.click("Start over")
  wait(200ms)
  expect Speakers.mix.calls.last()?.args.is_muted == true and tab.is_visible("Unmute")
  tab.press("m")
  expect Speakers.mix.calls.last()?.args.is_muted == false
}
