import math { tau }
import test_tabs { BrowserTab, TestFile, open_tab, wait }
import ../helpers { SilentSpeakers, song_button, summary_in, wait_for_last_screen }
import ../listening { Sample, sheet_notes }
import ../rules/pitch { Voice }
import ./speakers { Speakers }

// The browser records in real time, of which a slow machine needs more. A deadline on the page's
// clock would pass at once, so this waits for the button, and only the test's time limit bounds it.
fn saved_sound(tab: BrowserTab) -> TestFile {
  tab.click("Save sound")
  while tab.attribute("Save sound", "aria-busy") == "true" { wait(100ms) }
  expect tab.downloads().size == 1
  tab.downloads()[0]
}

// How strong one frequency is in both channels of a WAV file, over a third of a second.
fn strength(file: [u8], from_seconds: F64, hertz: F64) -> F64 {
  first = (from_seconds * 24_000.0).to_int_clamped()
  measure(first, 8000, hertz, index => sample(file, index * 2) + sample(file, index * 2 + 1))
}

// The same over a tenth of a second. The echo may cancel a note in one channel, so each is
// measured by itself.
fn brief_strength(file: [u8], from_ms: Int, hertz: Int) -> F64 {
  [0, 1].sum(
    side => measure(from_ms * 24, 2400, F64(hertz), index => sample(file, index * 2 + side))
  )
}

fn measure(first: Int, count: Int, hertz: F64, sample_at: fn(Int) -> Int) -> F64 {
  var real = 0.0, imaginary = 0.0
  for index in first..first + count {
    level = F64(sample_at(index)) / 32768.0
    angle = tau * hertz * F64(index) / 24_000.0
    real += level * angle.cos_full_range()
    imaginary += level * angle.sin_full_range()
  }

  real.hypot(imaginary) / F64(count)
}

fn sample(file: [u8], index: Int) -> Int {
  Int(i16.wrap(file.le16(44 + index * 2) else panic("the file is too short")))
}

test "the saved sound has the bent notes in it, lasts the whole carol and never clips"
    with test_tabs {
  set_time_limit(5m)

  // The tenor is pressed from G to F at 1.6 seconds, which turns C major into D minor.
  file = saved_sound(open_tab("/?carol=silent_night&bends=042"))
  expect file.name == "Silent Night.wav" and file.body.size == 44 + 60 * 24_000 * 4

  (c_major, d_minor) = ([130.81, 196.0, 329.63, 392.0], [146.83, 174.61, 293.66, 440.0])
  for hertz in c_major { expect strength(file.body, 0.1, hertz) > 0.02 }
  for hertz in d_minor { expect strength(file.body, 2.0, hertz) > 0.02 }
  for hertz in [146.83, 174.61] { expect strength(file.body, 0.1, hertz) < 0.005 }
  for hertz in [130.81, 196.0] { expect strength(file.body, 2.0, hertz) < 0.01 }

  var loudest = 0
  for index in 0..60 * 24_000 * 2 { loudest = max(loudest, sample(file.body, index).abs()) }
  expect 10_000 < loudest < 30_000
}

test "in every carol's saved sound, each note that's drawn is heard from its start to its end"
    with test_tabs {
  set_time_limit(5m)
  carol = each(Sample.all)
  tab = open_tab(carol.link())
  file = saved_sound(tab)
  expect file.name == "{carol.title}.wav"

  // A player takes the pitch and the tempo from the header, where the measurements don't look.
  size = u32(file.body.size)
  expect file.body[..4] == "RIFF".bytes and file.body.le32(4) == size - 8
  expect file.body[8..16] == "WAVEfmt ".bytes and file.body.le32(16) == 16
  expect [20, 22, 32, 34].map(at => file.body.le16(at) else 0) == [1, 2, 4, 16]
  expect file.body.le32(24) == 24_000 and file.body.le32(28) == 96_000
  expect file.body[36..40] == "data".bytes and file.body.le32(40) == size - 44

  // There are 96 bytes to a millisecond, and the echo takes 2.4 seconds to die away.
  expect file.body.size - 44 - (carol.beats * carol.beat_ms + 2400) * 96 is 0 | 4
  expect_drawn_notes(file, tab, carol)
}

fn expect_drawn_notes(file: TestFile, tab: BrowserTab, carol: Sample) {
  for voice in Voice.all {
    notes = sheet_notes(tab, carol, voice)
    expect notes.sum(note => note.end_ms - note.start_ms) == carol.beats * carol.beat_ms
    for note in notes {
      expect brief_strength(file.body, note.start_ms + 60, note.hertz) > 0.02
      expect brief_strength(file.body, note.end_ms - 100, note.hertz) > 0.02
    }
  }
}

test "a walk that bent its last line is saved with those bends, and the written ending"
    with test_tabs, Speakers = SilentSpeakers {} {
  set_time_limit(5m)
  (carol, summary, chord) = each(
    (Sample.silent_night, "0 ribbons pressed down, and 1 flicked up.", [131, 165, 196, 262]),
    (Sample.nowell, "8 ribbons pressed down, and 0 flicked up.", [131, 196, 262, 330]),
  )
  tab = open_tab("/")
  tab.set_frame_rate(4)
  if carol == :nowell {
    tab.click("Write a carol")
    tab.click("Walk this carol")
  } else {
    tab.click(song_button(carol.title))
    tab.key_down("right")
    wait(49s)
    tab.press("up")
  }

  wait_for_last_screen(tab, at_most: 20s)
  expect summary_in(tab).ends_with(summary)
  if carol == :silent_night { expect tab.address() == "/?walk=silent_night-7b3-end" }
  wait(2s)
  tab.click("Stop")
  file = saved_sound(tab)
  expect_drawn_notes(file, tab, carol)
  for hertz in chord {
    expect brief_strength(file.body, carol.beats * carol.beat_ms - 100, hertz) > 0.02
  }
}
