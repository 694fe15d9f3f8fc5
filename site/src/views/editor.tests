import json
import test_tabs { BrowserTab, becomes_true, css, open_tab, wait }
import ../audio/speakers { Speakers }
import ../helpers { SilentSpeakers, open_draft, shown_draft, summary_in, write_carol }
import ../listening { Tape, sheet_parts }
import ../rules/draft { Draft, example }
import ../rules/samples { leaps, wenceslas, wordless }

with test_tabs, Speakers = SilentSpeakers {}

// The mistakes that a screen reader gives as a field's description.
fn mistakes_beside(tab: BrowserTab, field: Str) -> List<Text> {
  found = tab.texts(css("#{tab.attribute(field, "aria-describedby") else ""} p"))
  expect tab.attribute(field, "aria-invalid") == "{not found.is_empty()}"
  found
}

fn is_refused(tab: BrowserTab) -> Bool {
  is_disabled = tab.is_disabled("Walk this carol")
  expect tab.is_disabled("Sing it") == is_disabled
  expect (tab.count(css(".mistakes p")) > 0) == is_disabled
  expect (tab.count(css(".sheet")) == 0) == is_disabled
  is_disabled
}

test "the editor starts with an example that can be walked" {
  tab = open_tab("/")
  tab.click("Write a carol")
  expect shown_draft(tab) == example and not is_refused(tab)
  expect tab.texts(css(".words")) == [
    "The first Nowell the angel did say",
    "was to certain poor shepherds in fields as they lay.",
  ]
  tab.click("Walk this carol")
  expect tab.texts(css("h1")) == ["The First Nowell"]
}

test "the editor's guide gives the limits on a note, a line and a carol" {
  guide = open_draft(example).texts(css(".guide dd"))
  expect guide[0].contains("a note can have up to 16.")
  expect guide[2] == "A carol has 2 to 8 lines of 8 to 48 beats, and at most 256 beats in all."
}

test "the editor, and a walk that only hops, sing the tune that was typed and the parts that are drawn" {
  set_time_limit(120s)
  tab = open_tab("/")
  write_carol(tab, wenceslas)
  expect tab.texts(css(".words"))[0] == "Good King Wenceslas looked out, on the feast of Stephen,"
  drawn = sheet_parts(tab, :wenceslas)
  button = each("Sing it", "Walk this carol")
  var tape = Tape.start(tab, button)
  tab.key_down("right")
  for _ in 0..130 { tape.play_frame() }
  expect tape.parts() == drawn

  tune = tape.notes(:soprano)
  expect tune.size == 26 and tune[0].hertz == 392 and tune[25].end_ms == 12_800
  expect tune.filter(note => note.hertz == 370).map(note => note.start_ms) == [11 * 400, 27 * 400]

  // These are G2, D3, B3 and G4.
  expect drawn.map(notes => notes[notes.size - 1].hertz) == [98, 147, 247, 392]
  if button == "Walk this carol" { expect summary_in(tab).starts_with("1 of 4 ") }
}

test "acting on the advice every 350 ms lights every lantern, with slow speakers too" {
  set_time_limit(120s)
  Speakers.delay_ms = each(0, 250)
  tab = open_draft(wenceslas)
  tab.set_frame_rate(20)
  tab.click("Walk this carol")
  while tab.texts(css(".advice")).first() is some(advice) {
    move = advice.cut(' ').0
    if move is "Spring" | "Drop" | "Hop" { tab.click(move) }
    wait(350ms)
  }

  expect summary_in(tab).starts_with("All 4 lanterns lit!")
}

test "a faulty note is quoted beside its tune, and stays as it was typed" {
  tab = open_draft(wenceslas)
  for name in ["H4", "B3", "B5", "Bb4", "C#5", "G4:0", "G4:17"] {
    var typed = wenceslas
    typed.lines[0].tune = "{name}{wenceslas.lines[0].tune[2..]}"
    tab.type("Line 1 tune", typed.lines[0].tune)
    expect mistakes_beside(tab, "Line 1 tune")[0].starts_with("“{name}”")
    expect tab.count(css(".mistakes p")) == 1 and is_refused(tab) and shown_draft(tab) == typed
  }

  tab.type("Line 1 tune", wenceslas.lines[0].tune)
  expect not is_refused(tab)
}

test "a mistake in the title, a number or the words is beside its field, and outlasts a reload" {
  (field, text, message) = each(
    ("Title", "x".repeat(41), "A title needs 1 to 40 characters."),
    ("Beats in a bar", Text("1x"), "Give a whole number from 2 to 12."),
    ("Beat in ms", Text(""), "Give a whole number from 250 to 1000."),
    ("Line 1 words", Text(wenceslas.lines[0].words[5..]), "There are 12 syllables for 13 notes."),
    ("Line 2 words", "a".repeat(161), "These words have 161 characters, and can have at most 160."),
  )
  tab = open_draft(wenceslas)
  tab.type(field, text)
  tab.reload()
  tab.click("Write a carol")
  expect tab.value(field) == text and mistakes_beside(tab, field) == [message] and is_refused(tab)
}

test "a line of 7 or 49 beats is refused, and so is a carol of 257" {
  set_time_limit(120s)
  tab = open_draft(wordless(["G4:8", "G4:8"]))
  for (tune, is_wrong) in [("G4:7", true), ("G4:8", false), ("G4:16 G4:16 G4:16", false)] {
    tab.type("Line 2 tune", tune)
    expect is_refused(tab) == is_wrong
  }

  tab.type("Line 2 tune", "G4:16 G4:16 G4:16 G4")
  expect mistakes_beside(tab, "Line 2 tune") == ["This line has 49 beats, and needs 8 to 48."]
  tab.click("All carols")
  write_carol(tab, wordless(List.filled(8, "G4:16 G4:16")))
  expect not is_refused(tab) and tab.is_disabled("Add a line")
  tab.type("Line 8 tune", "G4:16 G4:16 G4")
  expect mistakes_beside(tab, "Line 8 tune")[0].contains("257") and is_refused(tab)
}

test "the widest leaps are accepted in every key, and sung to la" {
  set_time_limit(120s)
  tab = open_draft(leaps(:c_major))
  for scale in Scale.all {
    tab.type("Key", scale.label)
    expect not is_refused(tab) and shown_draft(tab).scale == scale
  }

  expect tab.texts(css(".words")) == List.filled(8, Text("la ".repeat(32).trim()))
}

test "a line can be added, and any can be removed while there are more than two" {
  tab = open_draft(wenceslas)
  expect tab.is_disabled("Remove line 1")
  tab.click("Add a line")
  expect tab.is_focused("Line 3 tune") and is_refused(tab)
  tab.type("Line 3 tune", "G4:8")
  tab.click("Remove line 1")
  expect shown_draft(tab).lines == [wenceslas.lines[1], DraftLine { tune: "G4:8" }]
}

test "a stored draft of nine lines is shown whole, and can be walked once one is removed" {
  set_time_limit(120s)
  typed = wordless(List.filled(9, "C4:8"))
  tab = open_draft(typed)
  expect shown_draft(tab) == typed and is_refused(tab) and tab.is_disabled("Add a line")
  expect tab.texts(css(".mistakes p")) == ["A carol needs 2 to 8 lines."]
  tab.click("Remove line 9")
  expect not is_refused(tab)
  tab.click("Walk this carol")
  expect tab.texts(css("h1")) == [typed.title]
}

test "a stored draft of one line can't lose it, and is put right by adding another" {
  tab = open_draft(wordless(["C4:8"]))
  expect is_refused(tab) and tab.is_disabled("Remove line 1")
  expect tab.texts(css(".mistakes p")) == ["A carol needs 2 to 8 lines."]
  tab.click("Add a line")
  tab.type("Line 2 tune", "C4:8")
  expect not is_refused(tab)
}

const three = DraftLine { tune: "C4:8", words: "three" }
const four = DraftLine { tune: "D4:8", words: "four" }

// Types more lines under the example, in a browser that has a layout and an Undo.
fn add_lines(lines: [DraftLine]) -> BrowserTab {
  tab = open_tab("/")
  tab.resize(1920, 1080)
  tab.click("Write a carol")
  for index, line in lines {
    tab.click("Add a line")
    tab.type("Line {index + 3} tune", line.tune)
    tab.type("Line {index + 3} words", line.words)
  }

  expect not tab.overflows_horizontally(css(".editor"))
  tab
}

test "a double click or tap on Remove removes one line, and two a second apart remove two" {
  set_time_limit(120s)
  tab = add_lines([three, four])
  (how, pause) = each(("double click", 0s), ("tap", 100ms), ("tap", 1s), ("click", 1s))
  if how == "double click" {
    tab.double_click("Remove line 3")
  } else {
    for _ in 0..2 {
      if how == "tap" { tab.tap("Remove line 3") } else { tab.click("Remove line 3") }
      wait(pause)
    }
  }

  expect shown_draft(tab).lines == if pause < 1s { example.lines + [four] } else { example.lines }
}

test "Undo and Redo don't put a removed line's words into the next" {
  set_time_limit(120s)
  tab = add_lines([three, four])
  is_emptied = each(true, false)
  if is_emptied {
    tab.click("Line 3 words")
    for _ in 0..5 { tab.press("backspace") }
  }

  tab.click("Remove line 3")
  tab.press("ctrl+z")
  if not is_emptied { tab.press("ctrl+y") }
  expect shown_draft(tab).lines == example.lines + [four]
  tab.reload()
  tab.click("Write a carol")
  expect shown_draft(tab).lines == example.lines + [four]
}

// Two of these are alike, so a field can't be told from the next line's by what it holds.
const four_lines: List<DraftLine> = [
  three,
  DraftLine { tune: "E4:8" },
  DraftLine { tune: "E4:8" },
  four,
]

test "whichever line is removed, in whichever tab, Undo and Redo put its typing in no other" {
  set_time_limit(10m)
  tab = open_draft(Draft { ..example, lines: four_lines })
  expect not tab.overflows_horizontally(css(".editor"))
  gone = each(0..4)
  tab.type("Line {gone + 1} tune", four_lines[gone].tune)
  tab.type("Line {gone + 1} words", "x")
  tab.press("backspace")

  var left = four_lines
  _ = left.remove(gone)
  match each("here", "elsewhere", "elsewhere, and one added") {
    "here" => tab.click("Remove line {gone + 1}")
    place => {
      if place != "elsewhere" { left.push(DraftLine { tune: "G4:8" }) }
      tab.store(:local, "draft", json.encode(Draft { ..example, lines: left }))
    }
  }

  expect becomes_true(1s, () => shown_draft(tab).lines == left)
  kept = tab.stored(:local, "draft")
  tab.click("Line 1 words")
  for key in List.filled(3, "ctrl+z") + List.filled(3, "ctrl+y") {
    tab.press(key)
    expect tab.stored(:local, "draft") == kept
  }

  expect shown_draft(tab).lines == left
}

test "a double click or tap on any line's Remove leaves all the others, in any window" {
  set_time_limit(10m)
  (width, height) = each((1920, 1080), (390, 800))
  (gone, is_tap) = (each(0..4), each(false, true))
  tab = open_draft(Draft { ..example, lines: four_lines })
  tab.resize(width, height)
  tab.hover("Remove line {gone + 1}")
  button = tab.bounding_box("Remove line {gone + 1}")
  (x, y) = (button.x + button.width / 2.0, button.y + button.height / 2.0)
  if is_tap {
    for _ in 0..2 {
      tab.finger_down(css("main"), x, y)
      tab.finger_up()
      wait(150ms)
    }
  } else {
    tab.double_click("Remove line {gone + 1}")
  }

  var left = four_lines
  _ = left.remove(gone)
  expect shown_draft(tab).lines == left
}

test "Undo and Redo work on whatever was typed since a line was last removed" {
  set_time_limit(5m)
  tab = add_lines([three, four])
  meanwhile = each("nothing", "a removal first", "a new line", "typing in another tab")
  if meanwhile == "a removal first" { tab.click("Remove line 4") }
  tab.click("Line 3 words")
  tab.press("backspace")
  if meanwhile == "a new line" { tab.click("Add a line") }
  if meanwhile == "typing in another tab" {
    var theirs = Draft { ..shown_draft(tab), title: "Other" }
    theirs.lines[0].words = ""
    tab.store(:local, "draft", json.encode(theirs))
    expect becomes_true(1s, () => shown_draft(tab) == theirs) and tab.is_focused("Line 3 words")
  }

  tab.press("ctrl+z")
  expect tab.value("Line 3 words") == "three"
  tab.press("ctrl+y")
  expect tab.value("Line 3 words") == "thre"
}

test "any edit stops the singing, and so does leaving the editor" {
  tab = open_draft(Draft { ..wenceslas, lines: wenceslas.lines + wenceslas.lines })
  tab.click("Sing it")
  wait(1s)
  match each("title", "key", "words", "add", "remove", "leave") {
    "title" => tab.type("Title", "W")
    "key" => tab.type("Key", "E minor")
    "words" => tab.type("Line 2 words", "")
    "add" => tab.click("Add a line")
    "remove" => tab.click("Remove line 4")
    else => tab.click("All carols")
  }

  notes = Speakers.sing.calls.size
  wait(2s)
  expect notes > 0 and Speakers.sing.calls.size == notes and Speakers.hush.calls.size == 1
  expect not tab.is_visible("Stop")
}

test "the game's keys are only text in the editor, even while it sings" {
  tab = open_draft(wordless(["G4:8", "G4:8"]))
  is_singing = each(false, true)
  field = each("Title", "Line 1 words")
  tab.type(field, "")
  tab.type(field, "a")
  for key in ["m", "p", "w", "s", "d", "space", "left", "left", "right", "x"] {
    if is_singing and not tab.is_visible("Stop") and tab.is_enabled("Sing it") {
      tab.click("Sing it")
    }

    if not tab.is_focused(field) { tab.focus(field) }
    tab.press(key)
  }

  expect tab.value(field) == "ampwsdx "
  tab.press_in("Add a line", "m")
  expect tab.is_visible("Mute") and not Speakers.mix.calls.any(call => call.args.is_muted)
}

test "two tabs share the draft, and neither loses the other's edits" {
  (one, other) = (open_draft(wenceslas), open_tab("/"))
  other.click("Write a carol")
  one.type("Title", "One")
  other.type("Beat in ms", "500")
  expect becomes_true(1s, () => shown_draft(one) == shown_draft(other))
  expect shown_draft(one) == Draft { ..wenceslas, title: "One", beat_ms: "500" }
}

test "a carol can still be written when the browser can't keep it" {
  tab = open_tab("/")
  tab.set_storage_full(true)
  write_carol(tab, wenceslas)
  expect shown_draft(tab) == wenceslas and not is_refused(tab)
}

test "a written carol keeps no best score, and is followed by Silent Night" {
  tab = open_draft(Draft { ..wordless(["G4:8", "G4:8"]), title: "Silent Night" })
  records = each(`{"lanterns":{}}`, `{"lanterns":{"silent_night":0}}`)
  tab.store(:local, "records", records)
  tab.set_frame_rate(4)
  tab.click("Walk this carol")
  wait(7s)
  expect tab.count(css(".spark.lit")) > 0 and tab.stored(:local, "records") == records
  tab.click("Next carol")
  expect tab.texts(css(".tally p")) == ["0 of 9 lanterns"]
}
