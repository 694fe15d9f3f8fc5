// In Silent Night a beat is 400 ms. The tenor opens on G3, which is pitch 11.

import ./samples { Sketch, piece_of, wordless }
import ./songbook { Song }

fn bends(walk: Walk) -> List<Bend> { walk.marks.map(mark => mark.bend) }

test "lingering presses the ribbon down a step after every four beats" {
  var walk = Walk(:song(:silent_night))
  walk.run_until(1400)
  expect bends(walk) == []
  walk.run_until(3300)
  expect bends(walk) == [
    Bend { beat: 4, voice: :tenor, direction: :down },
    Bend { beat: 8, voice: :tenor, direction: :down },
  ]
  expect [0, 4, 7, 8].map(beat => Int(walk.score.pitch(:tenor, beat))) == [11, 10, 10, 9]
}

test "a hop bends nothing, and starts the lingering over" {
  var walk = Walk(:song(:silent_night))
  walk.run_until(1400)
  walk.make(:hop)
  walk.run_until(3200)
  expect bends(walk) == [] and walk.voice == :tenor
  walk.run_until(3300)
  expect bends(walk).size == 1
}

test "a spring flicks up the ribbon that's left, and lands on the one above" {
  var walk = Walk(:song(:silent_night))
  walk.run_until(100)
  walk.make(:spring)
  expect bends(walk) == [Bend { beat: 1, voice: :tenor, direction: :up }] and walk.voice == :alto
  expect walk.score.pitch(:tenor, 0) == 11 and walk.score.pitch(:tenor, 1) == 12
}

test "a spring just before a beat is too late for it, and bends the next" {
  var walk = Walk(:song(:silent_night))
  walk.run_until(390)
  walk.make(:spring)
  expect bends(walk)[0].beat == 2
}

test "a drop bends nothing, and the wren never leaves the four ribbons" {
  var walk = Walk(:song(:silent_night))
  for step in 0..3 {
    walk.run_until(step * 400)
    walk.make(:drop)
  }

  expect bends(walk) == [] and walk.voice == :bass
  for step in 3..8 {
    walk.run_until(step * 400)
    walk.make(:spring)
  }

  expect bends(walk).map(bend => bend.voice) == [:bass, :tenor, :alto, :soprano, :soprano]
}

test "each move keeps the wren in the air for about a third of a second" {
  (move, flight_ms) = each((Move.spring, 320), (Move.hop, 280), (Move.drop, 260))
  var walk = Walk(:song(:silent_night))
  walk.run_until(0)
  walk.make(move)
  walk.run_until(flight_ms)
  expect walk.flight is not none
  walk.run_until(flight_ms + 1)
  expect walk.flight is none
}

test "of the moves that are asked for in the air, the last is made on landing" {
  var walk = Walk(:song(:silent_night))
  walk.run_until(0)
  walk.make(:spring)
  walk.make(:spring)
  walk.make(:drop)
  expect walk.voice == :alto
  walk.run_until(1000)
  expect walk.voice == :tenor and bends(walk).size == 1
}

test "the first lantern is lit by pressing the tenor once, and missed by pressing twice" {
  var careful = Walk(:song(:silent_night)), idle = Walk(:song(:silent_night))
  careful.run_until(2400)
  careful.make(:hop)
  careful.run_until(4000)
  idle.run_until(4000)
  expect careful.lightings.map(it => it.lantern) == [Lantern { beat: 8, pitch: 10 }]
  expect idle.lightings == []
}

test "a walk stops at the end of its carol, and takes no more moves" {
  var walk = Walk(:song(:silent_night))
  walk.run_until(100_000)
  expect walk.is_over() and walk.now_ms == 57_600 and walk.trail.size == 144
  finished = copy walk
  walk.make(:spring)
  expect walk == finished
}

test "a walk is the same at any frame rate" (song: Song, moves: List<(Move, u8)>) {
  var smooth = Walk(:song(song)), jerky = Walk(:song(song)), time = 0
  for (move, pause) in moves[..min(moves.size, 12)] {
    for _ in 0..pause / 4 {
      time += 16
      smooth.run_until(time)
    }

    jerky.run_until(time)
    smooth.run_until(time)
    smooth.make(move)
    jerky.make(move)
  }

  expect smooth == jerky
}

test "a bend starts on the first beat that's further off than 120 ms and the delay" {
  (delay_ms, at_ms, beat) =
    each((0, 1000, 3), (250, 1000, 4), (250, 829, 3), (250, 830, 4), (500, 579, 3), (500, 580, 4))
  var walk = Walk(:song(:silent_night), delay_ms)
  walk.run_until(at_ms + delay_ms, delay_ms)
  walk.make(:spring)
  expect walk.now_ms == at_ms and bends(walk) == [Bend { beat, voice: :tenor, direction: :up }]
}

test "the wren goes on flying while it falls back for a longer delay" {
  var walk = Walk(:song(:silent_night))
  walk.run_until(1)
  walk.make(:spring)
  walk.run_until(701, 500)
  expect walk.now_ms == 351 and walk.flight is none
  walk.run_until(1001, 500)
  expect walk.now_ms == 501 and walk.lag_ms == 500
}

test "the trail that's retraced has the wren where it was seen, whatever the delay" {
  delay_ms = each(0, 250, 500)
  var walk = Walk(:song(:silent_night), delay_ms)
  walk.run_until(1000 + delay_ms, delay_ms)
  walk.make(:drop)
  walk.run_until(100_000, delay_ms)
  expect walk.trail[..4] == [:tenor, :tenor, :tenor, :bass] and walk.trail.size == 144
}

test "a spring bends Silent Night's last line only if its bend starts before the ending" {
  (at_ms, delay_ms, from) = each(
    (48_900, 0, 123),
    (52_100, 0, 131),
    (52_279, 0, 131),
    (52_280, 0, 132),
    (52_500, 0, 132),
    (52_100, 250, 132),
  )
  var walk = Walk(:song(:silent_night), delay_ms)
  while walk.now_ms < at_ms {
    walk.make(:hop)
    walk.run_until(min(walk.now_ms + 100, at_ms) + delay_ms, delay_ms)
  }

  written = copy walk.score
  walk.make(:spring)
  expect walk.voice == :alto and walk.marks.size == if from < 132 { 1 } else { 0 }
  for beat in 0..144 {
    steps = walk.score.pitch(:tenor, beat) - written.pitch(:tenor, beat)
    expect steps == if from <= beat < 132 { 1 } else { 0 }
  }
}

test "a written carol's last line can be bent up to its last note" {
  (tune, bendable) = each(("G4:7 G4", 7), ("G4:8", 0))
  piece = piece_of(wordless(["C4:4 E4:4", tune]))
  expect piece.carol().ending() == 8 + bendable
  for beat in 8..16 {
    var walk = Walk(piece)
    while walk.score.sung < beat {
      walk.make(:hop)
      walk.run_until(walk.now_ms + 10)
    }

    walk.make(:spring)
    expect walk.voice == :alto and walk.marks.size == if beat < 8 + bendable { 1 } else { 0 }
    for later in 0..16 {
      is_changed = walk.score.beats[later] != piece.carol().beats[later]
      expect is_changed == (beat <= later < 8 + bendable)
    }
  }
}

// Makes the moves over and over until the walk ends, and lingers if there are none.
fn expect_written_ending(piece: Piece, last_note_beats: Int, moves: [(Move, u8)], delay_ms: Delay) {
  var walk = Walk(piece, delay_ms)
  while not walk.is_over() {
    for (move, pause) in moves {
      walk.run_until(walk.sound_ms() + Int(pause) * 10, delay_ms)
      walk.make(move)
    }

    walk.run_until(walk.sound_ms() + 100, delay_ms)
  }

  start = piece.carol().beats.size - last_note_beats
  expect walk.score.beats[start..] == piece.carol().beats[start..]
  expect bends(walk).all(bend => bend.beat < start)
}

test "however the wren moves, each of the three carols ends as it's written" (
  song: Song,
  moves: List<(Move, u8)>,
  delay_ms: Delay,
) {
  set_time_limit(120s)
  expect_written_ending(:song(song), [12, 8, 6][Int(song)], moves, delay_ms)
}

test "however the wren moves, any written carol ends as it's written" (
  sketch: Sketch,
  moves: List<(Move, u8)>,
  delay_ms: Delay,
) {
  set_time_limit(120s)
  (_, beats) = sketch.notes().last()?.last() else panic("the tune is empty")
  expect_written_ending(piece_of(sketch.draft()), beats, moves, delay_ms)
}
