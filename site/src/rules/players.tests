import ./advice { advise }
import ./delay { Delay }
import ./piece { Piece }
import ./walk { Walk }

// This player reads only the first word of the advice, and reads it once in each `reaction_ms`.
pub fn follow_advice(
  piece: Piece,
  reaction_ms: Int,
  delay_ms: Delay = 0,
  late_ms: Int = 0,
) -> Walk {
  var walk = Walk(piece, delay_ms)
  walk.run_until(walk.sound_ms() + late_ms, delay_ms)
  while not walk.is_over() {
    walk.run_until(walk.sound_ms() + reaction_ms, delay_ms)
    match advise(walk).cut(' ').0 {
      "Spring" => walk.make(:spring)
      "Drop" => walk.make(:drop)
      "Hop" => walk.make(:hop)
      else => {}
    }
  }

  walk
}
