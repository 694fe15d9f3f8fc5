import math { tau }
import test_tabs { BrowserTab, TestFile, open_tab, wait }

// The browser records in real time, of which a slow machine needs more. A deadline on the page's
// clock would pass at once, so this waits for the button, and only the test's time limit bounds it.
fn saved_sound(tab: BrowserTab) -> TestFile {
  tab.click("Save sound")
  while tab.attribute("Save sound", "aria-busy") == "true" { wait(100ms) }
  expect tab.downloads().size == 1
  tab.downloads()[0]
}

// How strong one frequency is in both channels of a WAV file, over a third of a second.
fn strength(file: [u8], from_seconds: F64, hertz: F64) -> F64 {
  first = (from_seconds * 24_000.0).to_int_clamped()
  var real = 0.0, imaginary = 0.0
  for index in first..first + 8000 {
    level = F64(sample(file, index * 2) + sample(file, index * 2 + 1)) / 32768.0
    angle = tau * hertz * F64(index) / 24_000.0
    real += level * angle.cos_full_range()
    imaginary += level * angle.sin_full_range()
  }

  real.hypot(imaginary) / 8000.0
}

fn sample(file: [u8], index: Int) -> Int {
  Int(i16.wrap(file.le16(44 + index * 2) else panic("the file is too short")))
}

test "the saved sound has the bent notes in it, lasts the whole carol and never clips"
    with test_tabs {
  set_time_limit(5m)

  // The tenor is pressed from G to F at 1.6 seconds, which turns C major into D minor.
  file = saved_sound(open_tab("/?carol=silent_night&bends=042"))
  expect file.name == "Silent Night.wav" and file.body.size == 44 + 60 * 24_000 * 4

  (c_major, d_minor) = ([130.81, 196.0, 329.63, 392.0], [146.83, 174.61, 293.66, 440.0])
  for hertz in c_major { expect strength(file.body, 0.1, hertz) > 0.02 }
  for hertz in d_minor { expect strength(file.body, 2.0, hertz) > 0.02 }
  for hertz in [146.83, 174.61] { expect strength(file.body, 0.1, hertz) < 0.005 }
  for hertz in [130.81, 196.0] { expect strength(file.body, 2.0, hertz) < 0.01 }

  var loudest = 0
  for index in 0..60 * 24_000 * 2 { loudest = max(loudest, sample(file.body, index).abs()) }
  expect 10_000 < loudest < 30_000
}
