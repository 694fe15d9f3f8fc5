import ./draft { Draft, Scale }
import ./players { follow_advice }
import ./samples { Length, Sketch, composed, leaps, piece_of, wenceslas, wordless }
import ./walk { Walk }

type Lateness = Int where 0 <= it <= 250

// The advice is enough to light every lantern, and leaves the whole last line as it was written.
fn expect_perfect_walk(typed: Draft, delay_ms: Lateness, move_ms: Int = 350, late_ms: Int = 0) {
  piece = piece_of(typed)
  walk = follow_advice(piece, move_ms, delay_ms: delay_ms, late_ms: late_ms)
  expect piece.carol().lanterns.filter(lantern => not walk.is_lit(lantern)) == []
  start = piece.carol().line_at(256).start
  expect walk.score.beats[start..] == piece.carol().beats[start..]
}

// The nearest written ribbon to each lantern, and how many steps above it the lantern is.
fn approaches(carol: Carol) -> List<(Voice, Int)> {
  carol.lanterns.filter_map(
    lantern => Voice.all
      .map(voice => (voice, lantern.pitch - carol.beats[lantern.beat].harmony.pitch(voice)))
      .min_by(it => it.1.abs())
  )
}

test "each line has one to three lanterns, and in all but the last, one is off the ribbons" (
  sketch: Sketch,
) {
  carol = composed(sketch.draft()).carol
  for index, line in carol.lines {
    lanterns = carol.lanterns.filter(it => line.start <= it.beat < line.end)
    expect 1 <= lanterns.size <= 3
    expect lanterns.all(it => Score(carol).reaches(it)) == (index == carol.lines.size - 1)
  }

  for index in 1..carol.lanterns.size {
    expect carol.lanterns[index - 1].beat < carol.lanterns[index].beat
  }
}

test "in any carol, one walk lights every lantern and ends on the written chord" (
  sketch: Sketch,
  delay_ms: Lateness,
  late_ms: Lateness,
) {
  set_time_limit(120s)
  expect_perfect_walk(sketch.draft(), delay_ms, late_ms: -late_ms)
  expect_perfect_walk(sketch.draft(), 250, move_ms: 50)
}

test "one walk lights every lantern of the shortest and quickest lines" (
  seed: u32,
  scale: Scale,
  late_ms: Lateness,
) {
  set_time_limit(120s)
  typed = Sketch { seed, scale, beat_ms: 250, lengths: List.filled(8, 8) }.draft()
  for delay_ms in [0, 130, 250] { expect_perfect_walk(typed, delay_ms, late_ms: -late_ms) }
}

test "one walk lights every lantern of a tune at the ends of the soprano's range, in every key" {
  set_time_limit(120s)
  (scale, delay_ms) = (each(Scale.all), each(0, 250))
  expect_perfect_walk(leaps(scale), delay_ms)
  for tune in ["C4:8", "A5:8", "C4 A5 C4 A5 C4:4", "G4:4 A5 C4:3"] {
    expect_perfect_walk(wordless(List.filled(8, tune), scale: scale), delay_ms)
    expect_perfect_walk(wordless(["E5:16", "E5:16", tune, tune, "C4:8"], scale: scale), delay_ms)
  }
}

test "Wenceslas can be won whenever the player starts, but not by only hopping" {
  set_time_limit(120s)
  delay_ms = each(0, 250)
  for late_ms in -350..400 by 10 { expect_perfect_walk(wenceslas, delay_ms, late_ms: late_ms) }
  var walk = Walk(piece_of(wenceslas))
  while not walk.is_over() {
    walk.make(:hop)
    walk.run_until(walk.now_ms + 100)
  }

  expect walk.lightings.size < walk.piece.carol().lanterns.size
}

test "lanterns vary in singer and direction" {
  var drafts: List<Draft> = [wenceslas, leaps(:c_major), wordless(List.filled(4, "G4:8"))]
  for seed in 0..60 {
    lengths = List.filled(3 + seed % 3, Length(8 + seed * 7 % 30))
    scale = Scale.all[seed % 6]
    drafts.push(Sketch { seed: u32(seed), scale, beat_ms: 250 + seed * 12, lengths }.draft())
  }

  for typed in drafts {
    found = approaches(composed(typed).carol)
    expect Set.of(found.map(it => it.0)).size >= 2
    expect found.any(it => it.1 < 0) and found.any(it => it.1 > 0)
  }
}

test "with only one line to bend, the example still asks for a bend each way" {
  walk = follow_advice(piece_of(draft.example), 350)
  expect walk.marks[..2].map(mark => mark.bend.direction.steps).sorted() == [-1, 1]
  expect walk.marks[1].bend.beat <= walk.piece.carol().lanterns[1].beat < 24
}
