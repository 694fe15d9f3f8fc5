import ./samples { Sketch, composed, leaps, piece_of, wenceslas }
import ./walk { Move, Walk }

fn reads_back(take walk: Walk) -> Bool {
  walk.run_until(300_000)
  made = Keepsake.of(walk)
  read_whole(write(made)) == Keepsake { ..made, route: none }
}

test "a link gives back the carol that any walk made" (song: Song, moves: List<(Move, u8)>) {
  var walk = Walk(:song(song))
  for (move, pause) in moves {
    walk.run_until(walk.now_ms + Int(pause) * 10)
    walk.make(move)
  }

  expect reads_back(walk)
}

test "the busiest walk still fits in a link" {
  var walk = Walk(:song(each(Song.silent_night, Song.midwinter, Song.three_kings)))
  while not walk.is_over() {
    walk.make(if walk.voice == :soprano { :drop } else { :spring })
    walk.run_until(walk.now_ms + 20)
  }

  expect reads_back(walk)
}

test "a bend is written as its beat, voice and direction" {
  expect write_bends([Bend { beat: 26, voice: :alto, direction: :up }]) == "1a5"
}

test "a link is refused if it's cut short, out of order, past the end or not a carol's" {
  expect read("silent_night", "0421a5") is not none
  expect read("silent_night", each("0421a", "1a5042", "ff2", "048", "0x2", "-12", "é2")) is none
  expect read("jingle_bells", "") is none
}

test "no text makes reading a link panic" (code: Text) {
  _ = read("midwinter", code)
  _ = read_whole(code)
}

test "a link gives back any written carol, with its title, its words and its bends" (
  sketch: Sketch,
  title: Text,
  moves: List<(Move, u8)>,
) {
  set_time_limit(120s)
  var typed = sketch.draft()
  typed.title = "é{title.first_bytes(39)}"
  typed.lines[0].words = "~ ".repeat(sketch.notes()[0].size)
  var walk = Walk(piece_of(typed))
  for (move, pause) in moves {
    walk.run_until(walk.now_ms + Int(pause) * 10)
    walk.make(move)
  }

  expect reads_back(walk)
}

test "the longest written carol fits in a link, with as many bends as a wren can make" {
  set_time_limit(120s)
  var walk = Walk(piece_of(leaps(each(Scale.all), beat_ms: 1000)))
  while not walk.is_over() {
    // It springs off any ribbon that can rise, drops if a lower one can, and otherwise lingers.
    beat = min(walk.score.sung, 255)
    can_rise = Voice.all.map(voice => walk.score.pitch(voice, beat) < voice.high)
    if walk.flight is none and can_rise[..Int(walk.voice) + 1].has(true) {
      walk.make(if can_rise[Int(walk.voice)] { :spring } else { :drop })
    }

    walk.run_until(walk.now_ms + 20)
  }

  expect walk.marks.size > 300 and reads_back(walk)
}

fn wenceslas_link() -> Text {
  write(replay(piece_of(wenceslas), "0420a5") else panic("the bends weren't made"))
}

// If this fails, links that have been sent no longer open.
test "a written carol's link stays as it is" { expect wenceslas_link() == samples.sent_link }

test "a written carol's link doesn't open with any character lost or changed" {
  set_time_limit(120s)
  whole = wenceslas_link()
  for at in 0..whole.size {
    expect read_whole(whole[..at]) is none
    expect read_whole("{whole[..at]}{whole[at + 1..]}") is none
    expect read_whole("{whole[..at]}{if whole[at] == '3' { 2 } else { 3 }}{whole[at + 1..]}")
      is none
  }

  expect read_whole(whole.replace("-0420a5-", "-042-")) is none
}

test "a link whose carol breaks a limit is refused, even with the right checksum" {
  score = Score(composed(wenceslas).carol)
  for (title, beat_ms, opens) in [("W", "250", true), ("", "250", false), ("W", "249", false)] {
    packed = pack(Draft { ..wenceslas, title, beat_ms })
    expect (read_whole("own_{checksum(packed, score)}_{packed}--end") is not none) == opens
  }
}

test "a link is refused if its sender heard other parts" {
  var score = Score(composed(wenceslas).carol)
  _ = score.bend(:alto, :up)
  packed = pack(wenceslas)
  expect read_whole("own_{checksum(packed, score)}_{packed}--end") is none
}

// Such links were sent while the ending could be bent. Beat 0x7b is 123, and 0x84 is 132.
test "an earlier link to one of the three carols opens, without its bends in the ending" {
  opened = read("silent_night", each("7b3", "7b3842", "7b38428858f7")) else panic("it was refused")
  expect opened.bends == [Bend { beat: 123, voice: :tenor, direction: :up }]
  written = Score(Song.silent_night.carol())
  expect opened.score.pitch(:tenor, 131) == written.pitch(:tenor, 131) + 1
  expect opened.score.beats[132..] == written.beats[132..]
  expect write(opened) == "silent_night-7b3-end"
}

test "bends in the ending still have to be in order, and inside the carol" {
  expect read("silent_night", each("885842", "8427b3", "902", "842902", "848")) is none
}

// The checksums are those that the page gave while the ending, beats 30 and 31, could be bent.
test "an earlier link to a written carol opens only if its sender heard the written ending" {
  (sum, code, opens) = each(
    ("d8cf23c7", "0420a5", true),
    ("be9b4591", "0420a5183", false),
    ("f2201a33", "0420a51f3", false),
    ("91ae02b5", "0420820c2102142182", false),
  )
  expect (read_whole("own_{sum}_{pack(wenceslas)}-{code}-end") is not none) == opens
}
