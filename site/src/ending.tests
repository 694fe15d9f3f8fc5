// How a carol ends, wherever it's drawn or sung.
import test_tabs { BrowserTab, css, open_tab }
import ./audio/speakers { Speakers }
import ./helpers {
  SilentSpeakers, beat_width, drawn_chord, expect_wren_on, is_on_last_screen, place_of, song_button,
  summary_in,
}
import ./listening {
  Sample, Span, Tape, expect_ending, expect_same_everywhere, hertz_on, sheet_notes, sheet_parts,
}

with test_tabs, Speakers = SilentSpeakers {}

// C3, E3, G3 and C4, in hertz.
const silent_night_chord: List<Int> = [131, 165, 196, 262]

fn hop_through_silent_night(tab: BrowserTab, until_ms: Int) -> Tape {
  var tape = Tape.start(tab, song_button("Silent Night"))
  tab.key_down("right")
  tape.play_until(until_ms + Speakers.delay_ms)
  tape
}

// The beats of Silent Night on which the tenor's notes aren't the written ones.
fn bent_beats(notes: [Span]) -> List<Int> {
  written = sheet_notes(open_tab("/?carol=silent_night"), :silent_night, :tenor)
  List
    .filled_by(144, beat => beat)
    .filter(beat => hertz_on(notes, :silent_night, beat) != hertz_on(written, :silent_night, beat))
}

test "a spring in the last line bends it up to the ending, which is drawn and sung as written" {
  set_time_limit(5m)
  (spring_ms, first_bent) = each((48_900, 123), (52_100, 131))
  tab = open_tab("/")
  var tape = hop_through_silent_night(tab, spring_ms)
  tab.press("up")
  expect tab.count(css(".bend.tenor")) == 1
  tape.play_until(52_800)
  expect drawn_chord(tab) == [7.0, 9.0, 11.0, 14.0]

  // The last lantern is at G3, on beat 142.
  tape.play_until(57_000)
  expect place_of(tab, ".lit") == (142.5 * beat_width, 418.0)
  expect tab.texts(css(".advice")) == ["No lanterns are left ahead."]
  tape.play_until(57_700)
  expect summary_in(tab) == "1 of 9 lanterns lit. 0 ribbons pressed down, and 1 flicked up."
  expect_ending(tape.parts(), :silent_night, 132, silent_night_chord)
  if first_bent == 123 { expect_same_everywhere(tab, :silent_night, tape) }
  expect bent_beats(tape.notes(:tenor)) == List.filled_by(132 - first_bent, at => first_bent + at)
}

test "a spring or a linger that's too late bends nothing, and shows no mark" {
  set_time_limit(5m)
  (at_ms, delay_ms, is_spring) = each((52_500, 0, true), (52_100, 250, true), (52_800, 0, false))
  Speakers.delay_ms = delay_ms
  tab = open_tab("/")
  var tape = hop_through_silent_night(tab, at_ms)
  if is_spring { tab.press("up") } else { tab.key_up("right") }
  (voice, lit) = if is_spring { ("alto", 1) } else { ("tenor", 0) }
  while not is_on_last_screen(tab) {
    expect tab.count(css(".bend")) == 0
    expect_wren_on(tab, voice)
    tape.play_frame()
  }

  expect summary_in(tab) == "{lit} of 9 lanterns lit. Not one ribbon was bent."
  expect tape.parts() == sheet_parts(open_tab("/?carol=silent_night"), :silent_night)
}

test "left alone, each of the three carols comes home" {
  set_time_limit(5m)

  // The others are F3, A3, C4 and F4, and G2, D3, B3 and G4.
  (carol, pressed, ending, chord) = each(
    (Sample.silent_night, 22, 132, [131, 165, 196, 262]),
    (Sample.midwinter, 21, 120, [175, 220, 262, 349]),
    (Sample.three_kings, 16, 93, [98, 147, 247, 392]),
  )
  tab = open_tab("/")
  var tape = Tape.start(tab, song_button(carol.title))
  tape.play_until(carol.beats * carol.beat_ms + 100)
  expect summary_in(tab).ends_with(" lit. {pressed} ribbons pressed down, and 0 flicked up.")
  expect_ending(tape.parts(), carol, ending, chord)
  expect sheet_parts(tab, carol) == tape.parts()
}

test "left alone, the editor's example ends as the editor drew it" {
  set_time_limit(5m)
  tab = open_tab("/")
  tab.click("Write a carol")

  // These are C3, G3, C4 and E4.
  chord = [131, 196, 262, 330]
  expect_ending(sheet_parts(tab, :nowell), :nowell, 44, chord)
  var tape = Tape.start(tab, "Walk this carol")
  tape.play_until(48 * 350 + 100)
  expect summary_in(tab) == "1 of 4 lanterns lit. 8 ribbons pressed down, and 0 flicked up."
  expect_ending(tape.parts(), :nowell, 44, chord)
  expect_same_everywhere(tab, :nowell, tape)
}
