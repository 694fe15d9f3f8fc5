import ./songbook { Song }

fn silent_night() -> Score { Score(Song.silent_night.carol()) }

fn spans(score: Score, voice: Voice, from: Int, to: Int) -> List<(Int, Int, Int)> {
  score.notes(voice, from, to).map(note => (Int(note.pitch), note.start, note.end))
}

test "the soprano's notes are the tune's, and a note that's half over is given whole" {
  expect spans(silent_night(), :soprano, 1, 7) == [(18, 0, 3), (19, 3, 4), (18, 4, 6), (16, 6, 12)]
}

test "a repeated pitch is two notes for the soprano, and one for the alto" {
  expect spans(silent_night(), :soprano, 24, 30) == [(22, 24, 28), (22, 28, 30)]
  expect silent_night().notes(:alto, 24, 30).map(note => (note.start, note.end)) == [(24, 30)]
}

test "a bend splits the note where the singing has got to, and lasts to the end of the line" {
  var score = silent_night()
  score.sing_until(20)
  expect score.bend(:soprano, :up) == Bend { beat: 20, voice: :soprano, direction: :up }
  expect spans(score, :soprano, 18, 25) == [(16, 18, 20), (17, 20, 24), (22, 24, 28)]
}

test "a singer at the end of their range won't go further" {
  var score = silent_night()
  for _ in 0..4 { expect score.bend(:soprano, :down) is not none }
  before = copy score
  expect score.bend(:soprano, :down) is none and score == before

  // The long E reached middle C two bends before the G did, and has stayed there.
  expect spans(score, :soprano, 0, 12) == [(14, 0, 3), (15, 3, 4), (14, 4, 6), (14, 6, 12)]
}

test "nothing can be bent once the whole carol has been sung" {
  var score = silent_night()
  score.sing_until(1000)
  expect score.bend(:bass, :up) is none
}

test "a bend in the last line stops where the ending begins" {
  (written, from) = (silent_night(), each(120, 123, 131))
  var score = silent_night()
  score.sing_until(from)
  expect score.bend(:tenor, :up) == Bend { beat: from, voice: :tenor, direction: :up }
  for beat in from..132 {
    expect score.pitch(:tenor, beat) == written.pitch(:tenor, beat) + 1
  }

  expect score.beats[..from] == written.beats[..from] and score.beats[132..] == written.beats[132..]
}

test "no bend starts in the ending" {
  var score = silent_night()
  score.sing_until(each(132, 133, 143))
  before = copy score
  expect score.bend(each(Voice.all), each(Direction.all)) is none and score == before
}
