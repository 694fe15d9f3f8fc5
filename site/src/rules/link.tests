import ./walk { Move, Walk }

fn reads_back(take walk: Walk) -> Bool {
  walk.run_until(100_000)
  made = Keepsake.of(walk)
  read_whole(write(made)) == Keepsake { ..made, route: none }
}

test "a link gives back the carol that any walk made" (song: Song, moves: List<(Move, u8)>) {
  var walk = Walk(song)
  for (move, pause) in moves {
    walk.run_until(walk.now_ms + Int(pause) * 10)
    walk.make(move)
  }

  expect reads_back(walk)
}

test "the busiest walk still fits in a link" {
  var walk = Walk(each(Song.silent_night, Song.midwinter, Song.three_kings))
  while not walk.is_over() {
    walk.make(if walk.voice == :soprano { :drop } else { :spring })
    walk.run_until(walk.now_ms + 20)
  }

  expect reads_back(walk)
}

test "a bend is written as its beat, voice and direction" {
  expect write_bends([Bend { beat: 26, voice: :alto, direction: :up }]) == "1a5"
}

test "a link is refused if it's cut short, out of order, past the end or not a carol's" {
  expect read("silent_night", "0421a5") is not none
  expect read("silent_night", each("0421a", "1a5042", "ff2", "048", "0x2", "-12", "é2")) is none
  expect read("jingle_bells", "") is none
}

test "no text makes reading a link panic" (code: Text) {
  _ = read("midwinter", code)
  _ = read_whole(code)
}
