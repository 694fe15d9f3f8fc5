// Where the wren is drawn, and how it holds itself.
import math { pi }
import ./pitch { Voice }
import ./stage { Stage }
import ./walk { Walk, lookahead_ms }

// The wren skips from one note to the next by itself, starting once the next can't be bent.
const skip_ms = 200

// `tilt` is in degrees, clockwise. `wing` and `squat` run from 0 to 1.
pub data Pose { y: F64, tilt: F64 = 0.0, wing: F64 = 0.0, squat: F64 = 0.0 }

pub fn pose(walk: Walk, stage: Stage) -> Pose {
  flight = walk.flight
    else return Pose { y: footing(walk, stage, walk.voice), squat: walk.weight() }

  progress = min(F64(walk.now_ms - flight.start_ms) / F64(flight.move.flight_ms), 1.0)
  (from, to) = (footing(walk, stage, flight.from), footing(walk, stage, walk.voice))
  (rise, tilt) = match flight.move {
    :spring => (if flight.from == walk.voice { 62.0 } else { 34.0 }, -24.0)
    :hop => (15.0, -8.0)
    :drop => (0.0, 26.0)
  }

  Pose {
    y: between(from, to, progress) - rise * stage.zoom * arc(progress),
    tilt: tilt * arc(progress),
    wing: (progress * pi * (if flight.move == :hop { 1.0 } else { 3.0 })).sin().abs(),
  }
}

// The height of the wren's feet as it follows one singer's ribbons.
pub fn footing(walk: Walk, stage: Stage, voice: Voice) -> F64 {
  ahead_ms = max(walk.now_ms + lookahead_ms, 0)
  beat = min(ahead_ms / walk.beat_ms, walk.score.beats.size - 1)
  to = F64(stage.y(walk.score.pitch(voice, beat)))
  from = F64(stage.y(walk.score.pitch(voice, max(beat - 1, 0))))
  progress = F64(ahead_ms - beat * walk.beat_ms) / F64(skip_ms)
  if from == to or progress >= 1.0 { return to }
  between(from, to, progress) - 9.0 * stage.zoom * arc(progress)
}

fn between(from: F64, to: F64, progress: F64) -> F64 {
  from + (to - from) * progress * progress * (3.0 - 2.0 * progress)
}

// This rises from 0 to 1 and falls again.
fn arc(progress: F64) -> F64 { 4.0 * progress * (1.0 - progress) }
