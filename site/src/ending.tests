// How a carol ends, wherever it's drawn or sung.
import test_tabs { BrowserTab, css, open_tab }
import ./audio/speakers { Speakers }
import ./helpers {
  SilentSpeakers, beat_width, damage_warning, drawn_chord, expect_wren_on, is_on_last_screen,
  open_copy, place_of, shown_draft, song_button, summary_in,
}
import ./listening { Sample, Span, Tape, sheet_notes }
import ./rules/pitch { Voice }
import ./rules/samples

with test_tabs, Speakers = SilentSpeakers {}

// C3, E3, G3 and C4, in hertz.
const silent_night_chord: List<Int> = [131, 165, 196, 262]

fn play_until(edit tape: Tape, sound_ms: Int) {
  while tape.is_blank() or tape.now_ms() < sound_ms { tape.play_frame() }
}

fn sung(tape: Tape) -> List<List<Span>> { Voice.all.map(voice => tape.notes(voice)) }

fn drawn(tab: BrowserTab, carol: Sample) -> List<List<Span>> {
  Voice.all.map(voice => sheet_notes(tab, carol, voice))
}

// Each singer's last note is in `chord`, and lasts all through the ending.
fn expect_ending(parts: [List<Span>], carol: Sample, ending: Int, chord: [Int]) {
  last = parts.filter_map(notes => notes.last())
  expect last.map(note => note.hertz) == chord
  expect last.all(note => note.start_ms <= ending * carol.beat_ms)
  expect last.all(note => note.end_ms == carol.beats * carol.beat_ms)
}

// The last screen, its singing back and its link in another browser all have the walk's notes.
fn expect_same_everywhere(tab: BrowserTab, carol: Sample, walked: Tape) {
  expect drawn(tab, carol) == sung(walked)
  var encore = walked.rest()
  play_until(edit encore, carol.beats * carol.beat_ms + 100)
  expect sung(encore) == sung(walked)

  theirs = open_copy(tab)
  expect drawn(theirs, carol) == sung(walked)
  var gift = Tape.start(theirs, "Sing it", after: encore)
  play_until(edit gift, carol.beats * carol.beat_ms + 100)
  expect sung(gift) == sung(walked)
}

fn hop_through_silent_night(tab: BrowserTab, until_ms: Int) -> Tape {
  var tape = Tape.start(tab, song_button("Silent Night"))
  tab.key_down("right")
  play_until(edit tape, until_ms + Speakers.delay_ms)
  tape
}

fn hertz_on(notes: [Span], carol: Sample, beat: Int) -> Int? {
  notes.first_where(note => note.start_ms <= beat * carol.beat_ms < note.end_ms)?.hertz
}

// The beats of Silent Night on which the tenor's notes aren't the written ones.
fn bent_beats(notes: [Span]) -> List<Int> {
  written = sheet_notes(open_tab("/?carol=silent_night"), :silent_night, :tenor)
  List
    .filled_by(144, beat => beat)
    .filter(beat => hertz_on(notes, :silent_night, beat) != hertz_on(written, :silent_night, beat))
}

test "a spring in the last line bends it up to the ending, which is drawn and sung as written" {
  set_time_limit(5m)
  (spring_ms, first_bent) = each((48_900, 123), (52_100, 131))
  tab = open_tab("/")
  var tape = hop_through_silent_night(tab, spring_ms)
  tab.press("up")
  expect tab.count(css(".bend.tenor")) == 1
  play_until(edit tape, 52_800)
  expect drawn_chord(tab) == [7.0, 9.0, 11.0, 14.0]

  // The last lantern is at G3, on beat 142.
  play_until(edit tape, 57_000)
  expect place_of(tab, ".lit") == (142.5 * beat_width, 418.0)
  expect tab.texts(css(".advice")) == ["No lanterns are left ahead."]
  play_until(edit tape, 57_700)
  expect summary_in(tab) == "1 of 9 lanterns lit. 0 ribbons pressed down, and 1 flicked up."
  expect_ending(sung(tape), :silent_night, 132, silent_night_chord)
  if first_bent == 123 { expect_same_everywhere(tab, :silent_night, tape) }
  expect bent_beats(tape.notes(:tenor)) == List.filled_by(132 - first_bent, at => first_bent + at)
}

test "a spring or a linger that's too late bends nothing, and shows no mark" {
  set_time_limit(5m)
  (at_ms, delay_ms, is_spring) = each((52_500, 0, true), (52_100, 250, true), (52_800, 0, false))
  Speakers.delay_ms = delay_ms
  tab = open_tab("/")
  var tape = hop_through_silent_night(tab, at_ms)
  if is_spring { tab.press("up") } else { tab.key_up("right") }
  (voice, lit) = if is_spring { ("alto", 1) } else { ("tenor", 0) }
  while not is_on_last_screen(tab) {
    expect tab.count(css(".bend")) == 0
    expect_wren_on(tab, voice)
    tape.play_frame()
  }

  expect summary_in(tab) == "{lit} of 9 lanterns lit. Not one ribbon was bent."
  expect sung(tape) == drawn(open_tab("/?carol=silent_night"), :silent_night)
}

test "left alone, each of the three carols comes home" {
  set_time_limit(5m)

  // The others are F3, A3, C4 and F4, and G2, D3, B3 and G4.
  (carol, pressed, ending, chord) = each(
    (Sample.silent_night, 22, 132, [131, 165, 196, 262]),
    (Sample.midwinter, 21, 120, [175, 220, 262, 349]),
    (Sample.three_kings, 16, 93, [98, 147, 247, 392]),
  )
  tab = open_tab("/")
  var tape = Tape.start(tab, song_button(carol.title))
  play_until(edit tape, carol.beats * carol.beat_ms + 100)
  expect summary_in(tab).ends_with(" lit. {pressed} ribbons pressed down, and 0 flicked up.")
  expect_ending(sung(tape), carol, ending, chord)
  expect drawn(tab, carol) == sung(tape)
}

test "left alone, the editor's example ends as the editor drew it" {
  set_time_limit(5m)
  tab = open_tab("/")
  tab.click("Write a carol")

  // These are C3, G3, C4 and E4.
  chord = [131, 196, 262, 330]
  expect_ending(drawn(tab, :nowell), :nowell, 44, chord)
  var tape = Tape.start(tab, "Walk this carol")
  play_until(edit tape, 48 * 350 + 100)
  expect summary_in(tab) == "1 of 4 lanterns lit. 8 ribbons pressed down, and 0 flicked up."
  expect_ending(sung(tape), :nowell, 44, chord)
  expect_same_everywhere(tab, :nowell, tape)
}

// The chord on each beat from `from` up to `to`.
fn chords(parts: [List<Span>], carol: Sample, from: Int, to: Int) -> List<List<Int>> {
  List.filled_by(to - from, at => parts.filter_map(notes => hertz_on(notes, carol, from + at)))
}

test "an earlier link to a written carol is drawn and counted as it was sent, and so is its copy" {
  set_time_limit(120s)
  mine = open_tab(Sample.joy.link())
  for tab in [mine, open_copy(mine)] {
    expect tab.texts(css("h1")) == ["Joy to the World, as the wren left it"]
    expect summary_in(tab) == "6 ribbons pressed down, and 2 flicked up."

    // These are E3, G3, C4 and C5, and then D3, F3, D4 and D5.
    parts = drawn(tab, :joy)
    expect chords(parts, :joy, 48, 52).all(chord => chord == [165, 196, 262, 523])
    expect chords(parts, :joy, 52, 54).all(chord => chord == [147, 175, 294, 587])
  }

  mine.click("Edit")
  expect shown_draft(mine).lines.map(line => line.tune)
    == ["C5:4 B4:3 A4 G4:6 F4:2 E4:4 D4:4 C4:6", "G4:2 A4:6 A4:2 B4:6 B4:2 C5:6"]
  mine.visit(Sample.joy.link().replace("342-end", "343-end"))
  expect mine.is_visible(damage_warning)
}

test "a walk that's begun from an earlier link has the written ending, and so has its own link" {
  set_time_limit(5m)
  tab = open_tab(Sample.joy.link())
  var tape = Tape.start(tab, "Walk this carol")
  play_until(edit tape, 54 * 250 + 100)

  // These are C3, G3, E4 and C5.
  expect_ending(sung(tape), :joy, 48, [131, 196, 330, 523])
  expect_same_everywhere(tab, :joy, tape)
}

test "a written carol's link from since then keeps the written ending" {
  tab = open_tab("/?walk={samples.later_link}")
  expect summary_in(tab) == "5 ribbons pressed down, and 2 flicked up."
  expect_ending(drawn(tab, :joy), :joy, 48, [131, 196, 330, 523])
}

test "a link to Silent Night has a bent ending if it has the first form or a bend starts there" {
  set_time_limit(5m)

  // The chords are on beats 132 to 135, and from there to the end.
  (c_major, f_major) = ([131, 165, 196, 262], [131, 175, 220, 262])
  one_each = "1 ribbon pressed down, and 1 flicked up."
  one_up = "0 ribbons pressed down, and 1 flicked up."
  (query, summary, first, last) = each(
    ("walk=silent_night-7b3884-end", one_each, f_major, c_major),
    ("carol=silent_night&bends=7b3884", one_each, f_major, c_major),
    ("carol=silent_night&bends=7b3", one_up, f_major, f_major),
    ("walk=silent_night-7b3-end", one_up, c_major, c_major),
  )
  mine = open_tab("/?{query}")
  for tab in [mine, open_copy(mine)] {
    expect summary_in(tab) == summary
    parts = drawn(tab, :silent_night)
    expect chords(parts, :silent_night, 132, 136).all(chord => chord == first)
    expect chords(parts, :silent_night, 136, 144).all(chord => chord == last)
  }
}

test "an earlier link to Silent Night counts its bend in the ending" {
  tab = open_tab("/?walk=silent_night-0810a30b31311432213313814014715317518c1-end")
  expect summary_in(tab) == "0 ribbons pressed down, and 13 flicked up."

  // These are D3, F3, A3 and D4.
  expect_ending(drawn(tab, :silent_night), :silent_night, 143, [147, 175, 220, 294])
}
