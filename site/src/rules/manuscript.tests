import ./samples { wenceslas, wordless }

fn mistakes_in(draft: Draft) -> List<(Field, Text)> {
  :faulty(mistakes) = read(draft) else return []
  expect not mistakes.is_empty()
  mistakes.map(it => (it.field, it.message))
}

fn faulty_fields(draft: Draft) -> List<Field> { mistakes_in(draft).map(it => it.0) }

fn phrases_of(draft: Draft) -> List<Phrase> {
  :correct(manuscript) = read(draft) else panic("{mistakes_in(draft)[0].1}")
  manuscript.phrases
}

fn with_lengths(lengths: [Int]) -> Draft { wordless(lengths.map(beats => "G4 ".repeat(beats))) }

test "each note of a correct draft has its syllable and its vowel" {
  expect mistakes_in(draft.example) == []
  line = phrases_of(wenceslas)[1]
  expect line.map(it => Int(it.note.pitch)) == [22, 21, 20, 19, 20, 19, 18, 16, 15, 16, 17, 18, 18]
  expect line.map(it => Int(it.note.beats)) == [1, 1, 1, 1, 1, 1, 2, 1, 1, 1, 1, 2, 2]
  expect line.map(it => it.vowel.name).join("") == "iioeoaioeoaue"
}

test "blank words are sung to la, and a tilde carries a vowel on, even from the line before" {
  var typed = wordless(["C4:4 D4:4", "C4:4 D4:4", "C4:4 D4:4"])
  typed.lines[0].words = "~ noon"
  typed.lines[1].words = "~ ~"
  typed.lines[2].words = " "
  sung = phrases_of(typed).flat_map(phrase => phrase.map(it => "{it.text}:{it.vowel.name}"))
  expect sung == ["~:a", "noon:o", "~:o", "~:o", "la:a", "la:a"]
}

test "a faulty note is quoted, and is the only mistake" {
  name = each("H4", "B3", "B5", "Bb4", "C#5", "G4:0", "G4:17")
  var typed = wenceslas
  typed.lines[0].tune = "{name}{wenceslas.lines[0].tune[2..]}"
  expect faulty_fields(typed) == [:tune(0)] and mistakes_in(typed)[0].1.starts_with("“{name}” ")
}

test "every mistake is reported at once, and a repeated one once" {
  var typed = Draft { ..wenceslas, title: "", bar_beats: "four", beat_ms: "" }
  typed.lines[1].tune = "H4 B3 H4"
  expect faulty_fields(typed) == [:title, :bar_beats, :beat_ms, :tune(1), :tune(1), :words(1)]
}

test "words need a syllable for each note" {
  var typed = wenceslas
  typed.lines[0].words = wenceslas.lines[0].words.replace("Good ", "")
  expect mistakes_in(typed) == [(:words(0), "There are 12 syllables for 13 notes.")]
  typed.lines[0].words = "{wenceslas.lines[0].words} ~"
  expect mistakes_in(typed) == [(:words(0), "There are 14 syllables for 13 notes.")]
}

test "a line has 8 to 48 beats, and a carol has 2 to 8 lines and at most 256 beats" {
  expect faulty_fields(with_lengths([8, 48])) == []
  expect faulty_fields(with_lengths([7, 49, 0])) == [:tune(0), :tune(1), :tune(2)]
  expect faulty_fields(with_lengths([32; 8])) == []
  expect mistakes_in(with_lengths([32, 32, 32, 32, 32, 32, 32, 33]))
    == [(:tune(7), "This line takes the carol to 257 beats, and it can have at most 256.")]
  expect faulty_fields(with_lengths([48; 8])) == [:tune(5)]
  for count in [0, 1, 9] {
    expect faulty_fields(with_lengths(List.filled(count, 8))) == [:lines]
  }
}

test "titles and words are measured in characters, and not in bytes" {
  var typed = wordless(["C4:8", "C4:8"])
  typed.title = "é".repeat(40)
  typed.lines[1].words = "🎄".repeat(160)
  expect faulty_fields(typed) == []
  typed.title.add("e")
  typed.lines[1].words.add("e")
  expect faulty_fields(typed) == [:title, :words(1)]
  expect faulty_fields(Draft { ..wenceslas, title: " \u{a0}" }) == [:title]
}

test "a bar and a beat are whole numbers within their limits" {
  for (bar_beats, beat_ms) in [("2", "250"), (" 12", "1000 ")] {
    expect faulty_fields(Draft { ..wenceslas, bar_beats, beat_ms }) == []
  }

  for (bar_beats, beat_ms) in [("1", "249"), ("13", "1001"), ("4.0", "4e2"), ("-4", "400 ms")] {
    expect faulty_fields(Draft { ..wenceslas, bar_beats, beat_ms }) == [:bar_beats, :beat_ms]
  }
}

test "tidying a draft changes nothing about its carol" (tune_gap: Text, draft: Draft) {
  expect read(draft.tidied()) == read(draft)
  spaced = wordless([" C4:4\n\u{a0}D4:4{tune_gap}", "C4:8"])
  expect read(spaced.tidied()) == read(spaced)
}
