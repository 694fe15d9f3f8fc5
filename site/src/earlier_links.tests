// Links that were sent while a carol's ending could be bent.
import test_tabs { css, open_tab }
import ./audio/speakers { Speakers }
import ./helpers {
  SilentSpeakers, copy_address, damage_warning, open_copy, shown_draft, summary_in,
}
import ./listening {
  Sample, Span, Tape, expect_ending, expect_same_everywhere, hertz_on, sheet_parts,
}
import ./rules/samples

with test_tabs, Speakers = SilentSpeakers {}

// The chord on each beat from `from` up to `to`.
fn chords(parts: [List<Span>], carol: Sample, from: Int, to: Int) -> List<List<Int>> {
  List.filled_by(to - from, at => parts.filter_map(notes => hertz_on(notes, carol, from + at)))
}

test "an earlier link to a written carol is drawn and counted as it was sent, and so is its copy" {
  set_time_limit(120s)
  mine = open_tab(Sample.joy.link())
  for tab in [mine, open_copy(mine)] {
    expect tab.texts(css("h1")) == ["Joy to the World, as the wren left it"]
    expect summary_in(tab) == "6 ribbons pressed down, and 2 flicked up."

    // These are E3, G3, C4 and C5, and then D3, F3, D4 and D5.
    parts = sheet_parts(tab, :joy)
    expect chords(parts, :joy, 48, 52).all(chord => chord == [165, 196, 262, 523])
    expect chords(parts, :joy, 52, 54).all(chord => chord == [147, 175, 294, 587])
  }

  mine.click("Edit")
  expect shown_draft(mine).lines.map(line => line.tune)
    == ["C5:4 B4:3 A4 G4:6 F4:2 E4:4 D4:4 C4:6", "G4:2 A4:6 A4:2 B4:6 B4:2 C5:6"]
  mine.visit(Sample.joy.link().replace("342-end", "343-end"))
  expect mine.is_visible(damage_warning)
}

test "a walk that's begun from an earlier link has the written ending, and so has its own link" {
  set_time_limit(5m)
  tab = open_tab(Sample.joy.link())
  var tape = Tape.start(tab, "Walk this carol")
  tape.play_until(54 * 250 + 100)

  // These are C3, G3, E4 and C5.
  expect_ending(tape.parts(), :joy, 48, [131, 196, 330, 523])
  expect_same_everywhere(tab, :joy, tape)
}

test "a current link to a written carol has the written ending, though its last line is bent" {
  tab = open_tab("/?walk={samples.current_joy_link}")
  expect summary_in(tab) == "5 ribbons pressed down, and 2 flicked up."
  expect_ending(sheet_parts(tab, :joy), :joy, 48, [131, 196, 330, 523])
}

test "a link to Silent Night has a bent ending if it has the first form or a bend starts there" {
  set_time_limit(5m)

  // The chords are on beats 132 to 135, and from there to the end.
  (c_major, f_major) = ([131, 165, 196, 262], [131, 175, 220, 262])
  one_each = "1 ribbon pressed down, and 1 flicked up."
  one_up = "0 ribbons pressed down, and 1 flicked up."
  (query, summary, first, last) = each(
    ("walk=silent_night-7b3884-end", one_each, f_major, c_major),
    ("carol=silent_night&bends=7b3884", one_each, f_major, c_major),
    ("carol=silent_night&bends=7b3", one_up, f_major, f_major),
    ("walk=silent_night-7b3-end", one_up, c_major, c_major),
  )
  mine = open_tab("/?{query}")
  for tab in [mine, open_copy(mine)] {
    expect summary_in(tab) == summary
    parts = sheet_parts(tab, :silent_night)
    expect chords(parts, :silent_night, 132, 136).all(chord => chord == first)
    expect chords(parts, :silent_night, 136, 144).all(chord => chord == last)
  }
}

test "an earlier link to Silent Night counts its bend in the ending" {
  tab = open_tab("/?walk=silent_night-0810a30b31311432213313814014715317518c1-end")
  expect summary_in(tab) == "0 ribbons pressed down, and 13 flicked up."

  // These are D3, F3, A3 and D4.
  expect_ending(sheet_parts(tab, :silent_night), :silent_night, 143, [147, 175, 220, 294])
}

test "an earlier link's copy is marked only if its ending is bent and no bend starts there" {
  (opened, copied) = each(
    ("/?carol=silent_night&bends=7b3", "/?walk=early_silent_night-7b3-end"),
    ("/?walk=early_silent_night-042-end", "/?walk=silent_night-042-end"),
    ("/?walk=early_silent_night-7b3884-end", "/?walk=silent_night-7b3884-end"),
  )
  expect copy_address(open_tab(opened)) == copied
}

test "a link that's marked as earlier twice is damaged" {
  tab = open_tab("/?walk=early_early_silent_night-7b3-end")
  expect tab.is_visible(damage_warning)
}
