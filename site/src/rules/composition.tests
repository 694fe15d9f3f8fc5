import ./samples { Sketch, composed, wenceslas, wordless }
import ./score { Score }

test "Wenceslas has 26 notes in 12.8 seconds, and ends on G major with G in the bass" {
  carol = composed(wenceslas).carol
  expect Score(carol).notes(:soprano, 0, 32).size == 26 and carol.duration_ms() == 12_800
  expect [0, 11, 27].map(beat => carol.key.hertz(carol.beats[beat].harmony.soprano).round())
    == [392.0, 370.0, 370.0]
  expect carol.lines[0].syllables.map(it => it.spelling()).join("")
    == "Good King Wenceslas looked out, on the feast of Stephen, "
  last = carol.beats[31].harmony
  expect carol.key.spell(last.root + 7) == "G" and carol.key.spell(last.bass) == "G"
}

test "bars are counted from the start of each line" {
  carol = composed(wordless(["C4 ".repeat(9), "C4 ".repeat(9)])).carol
  expect List.filled_by(18, beat => beat).filter(beat => carol.beats[beat].onset != :syllable)
    == [0, 4, 8, 9, 13, 17]
}

test "the soprano has each note that was typed, and a line has its own beats" (sketch: Sketch) {
  carol = composed(sketch.draft()).carol
  sung = carol.lines.map(
    line => Score(carol)
      .notes(:soprano, line.start, line.end)
      .map(it => (Int(it.pitch), it.end - it.start))
  )
  expect sung == sketch.notes()
}

test "a draft with a mistake isn't arranged" {
  expect compose(Draft { ..wenceslas, title: "" }) is none
}
