// Ways to compare what's heard with what's drawn. None of them uses the page's own sums or tables.
import test_tabs { BrowserTab, css }
import ./audio/speakers { Speakers }
import ./helpers { number_of }
import ./rules/cue { Cue }
import ./rules/pitch { Voice }

// The carols differ in tempo and in key, so a slip that suits one of them shows in the others.
pub table Sample | title: Str               | beat_ms: Int | beats: Int | longest_line: Int {
  silent_night   | "Silent Night"           | 400          | 144        | 24
  midwinter      | "In the Bleak Midwinter" | 380          | 128        | 32
  three_kings    | "We Three Kings"         | 420          | 99         | 27
}

// The frequency of a note that's `steps` up the carol's scale from C2, to the nearest hertz.
pub fn Sample.hertz(self, steps: F64) -> Int {
  f = if self == :three_kings { 92.4986 } else { 87.3071 }
  b = if self == :midwinter { 116.5409 } else { 123.4708 }
  step = steps.to_int_clamped()
  expect F64(step) == steps
  nearest([65.4064, 73.4162, 82.4069, f, 97.9989, 110.0, b][step % 7] * 2.0.powi(step / 7))
}

pub fn nearest(number: F64) -> Int { number.round().to_int_clamped() }

// A note, timed from the start of its carol.
pub data Span { hertz: Int, start_ms: Int, end_ms: Int }

// Speakers that make no sound, and tell the Ear when each note would have begun and ended.
pub data Listener {}

pub port Ear {
  // A singer takes up a note at this time on the page's clock, or with no `hertz`, falls silent.
  hear(voice: Voice, hertz: F64?, at_ms: Int)
}

pub Listener is Speakers {
  fn wake(self) {}
  fn sing(self, cue: Cue, in_ms: Int) { Ear.hear(cue.voice, cue.hertz, Clock.now().ms() + in_ms) }
  fn chime(self, _hertz: F64) {}
  fn mix(self, _soloist: Voice?, _is_muted: Bool) {}

  fn hush(self) {
    for voice in Voice.all { Ear.hear(voice, none, Clock.now().ms()) }
  }
}

// When the first note began, on the page's clock.
pub fn first_note_ms() -> Int { Ear.hear.calls[0].args.at_ms }

// The notes that a singer has sung to their ends.
pub fn heard_notes(voice: Voice) -> List<Span> {
  changes = Ear.hear.calls.map(call => call.args).filter(change => change.voice == voice)
  began_ms = first_note_ms()
  var notes = List<Span>()
  for index in 1..changes.size {
    (change, next) = (changes[index - 1], changes[index])
    hertz = change.hertz else continue
    notes.push(Span {
      hertz: nearest(hertz),
      start_ms: change.at_ms - began_ms,
      end_ms: next.at_ms - began_ms,
    })
  }

  notes
}

// The last note is ended by the first frame that comes after it, so it may be that much too long.
pub fn expect_same_notes(heard: [Span], drawn: [Span], frame_ms: Int) {
  last = drawn.size - 1
  expect heard.size == drawn.size and heard[..last] == drawn[..last]
  expect heard[last].hertz == drawn[last].hertz and heard[last].start_ms == drawn[last].start_ms
  expect drawn[last].end_ms <= heard[last].end_ms <= drawn[last].end_ms + frame_ms
}

// A singer's notes on the last screen. The longest line is 400 wide, a step is 7 high, and the top
// of the highest pitch's bar is at 24.
pub fn sheet_notes(tab: BrowserTab, carol: Sample, voice: Voice) -> List<Span> {
  pixel_ms = F64(carol.beat_ms * carol.longest_line) / 400.0
  var notes = List<Span>()
  for line in 1..=tab.count(css(".sheet li")) {
    bars = ".sheet li:nth-child({line}) .{voice.name} .note"
    for index in 1..=tab.count(css(bars)) {
      bar = "{bars}:nth-of-type({index})"
      x = number_of(tab, bar, "x")
      notes.push(Span {
        hertz: carol.hertz(26.0 - (number_of(tab, bar, "y") - 24.0) / 7.0),
        start_ms: nearest(x * pixel_ms),
        end_ms: nearest((x + number_of(tab, bar, "width")) * pixel_ms),
      })
    }
  }

  notes
}
