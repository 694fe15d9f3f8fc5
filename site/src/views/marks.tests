import test_tabs { BrowserTab, css, open_tab }
import ../audio/speakers { Speakers }
import ../helpers { SilentSpeakers, beat_width, open_draft, place_of, song_button }
import ../rules/samples { wordless }

with test_tabs, Speakers = SilentSpeakers {}

// Each dotted mark's label, and the beat that it stands on.
fn dotted_marks(tab: BrowserTab) -> List<(Text, F64)> {
  labels = tab.texts(css(".breath-mark"))
  List.filled_by(
    labels.size,
    index => (labels[index], place_of(tab, ".breath-mark:nth-of-type({index + 1})").0 / beat_width),
  )
}

fn walk_with_last_line(tune: Text) -> BrowserTab {
  tab = open_draft(wordless(["C4:4 E4:4", tune]))
  tab.click("Walk this carol")
  tab
}

test "in each carol, a mark shows where the last note begins, after those of the lines" {
  (title, lines, line_beats, ending) =
    each(("Silent Night", 6, 24, 132.0), ("Midwinter", 4, 32, 120.0), ("Kings", 4, 24, 93.0))
  tab = open_tab("/")
  tab.click(song_button(title))
  starts = List.filled_by(lines - 1, index => (Text("new line"), F64((index + 1) * line_beats)))
  expect dotted_marks(tab) == starts + [(Text("last note"), ending)]
}

test "a written carol's last note has a mark, even if it repeats the note before" {
  expect dotted_marks(walk_with_last_line("G4:7 G4")) == [("new line", 8.0), ("last note", 15.0)]
}

test "if the last line is one note, its mark says only that" {
  expect dotted_marks(walk_with_last_line("G4:8")) == [("last note", 8.0)]
}

test "the labels of the last line and the last note never overlap" {
  set_time_limit(120s)
  tab = walk_with_last_line(each("G4 G4:8", "G4:2 G4:8", "G4:4 G4:8"))
  tab.click("Pause")
  for (width, height) in [(1280, 800), (900, 600), (320, 256)] {
    tab.resize(width, height)
    labels = tab.bounding_boxes(css(".breath-mark text"))
    expect labels.size == 2 and not labels[0].overlaps(labels[1])
  }
}
