// Turns the score into the ribbons that are drawn.
import ./pitch { Voice }
import ./score { Note, Score }
import ./stage { Stage }
import ./walk { Walk }

const melting_ms = 2200
const settling_ms = 300

pub data Ribbon {
  note: Note,
  // This is measured from the start of the carol.
  x: Int,
  y: Int,
  width: Int,
  // A percentage, which falls to 0 as the ribbon melts.
  opacity: Int,
}

// One singer's ribbons, from the left of the window to the right.
pub fn ribbons(walk: Walk, stage: Stage, voice: Voice) -> List<Ribbon> {
  claim every ribbon in result {
    ribbon.note.voice == voice and is_true_to(ribbon, walk, stage)
  }

  claim every ribbon in result { is_in_lane(ribbon, walk.score, stage) }

  // No note is missing, from the one that's being heard to the edge of the window.
  claim every beat in max(walk.beat(), 0)..min(
    walk.beat() + stage.beats_ahead(),
    walk.score.beats.size,
  ) {
    any ribbon in result { ribbon.note.start <= beat < ribbon.note.end }
  }

  // The harm to avoid is hearing a note that has no whole ribbon at its height. This goes by the
  // time alone, and not by the window or by the beat that the walk says it's on.
  claim if 0 <= walk.now_ms < walk.score.beats.size * walk.beat_ms {
    any ribbon in result {
      ribbon.note.start * walk.beat_ms <= walk.now_ms < ribbon.note.end * walk.beat_ms
        and ribbon.y == stage.y(walk.score.pitch(voice, walk.now_ms / walk.beat_ms))
        and ribbon.opacity == 100
    }
  }

  // Each ribbon begins where the last one ends, so no note is drawn twice.
  claim every index in 1..result.size {
    result[index].x == result[index - 1].x + result[index - 1].width
  }

  // A panic would blank the ribbons while their notes went on.
  claim never panics

  notes =
    walk.score.notes(voice, walk.beat() - stage.beats_behind(), walk.beat() + stage.beats_ahead())
  prove if 0 <= walk.now_ms < walk.score.beats.size * walk.beat_ms {
    walk.beat() == walk.now_ms / walk.beat_ms
  }

  prove any note in notes { note.start <= walk.beat() < note.end }
  notes.map(note => place(note, walk, stage))
}

// The harm to avoid is a singer who's drawn on or above a higher one, even while the ribbons slide.
pub proof fn ribbons_keep_their_order(walk: Walk, stage: Stage, lower: Voice, upper: Voice) {
  require Int(lower) < Int(upper)
  claim every low in ribbons(walk, stage, lower) {
    every high in ribbons(walk, stage, upper) {
      if low.note.start < high.note.end and high.note.start < low.note.end { high.y < low.y }
    }
  }
}

// A ribbon is as long as its note, and doesn't begin to melt until the note is over. It may slide
// for 300 ms after a bend, but it's at its note's height by the time the note leaves the page.
spec fn is_true_to(ribbon: Ribbon, walk: Walk, stage: Stage) -> Bool {
  note = ribbon.note
  may_slide = walk.sound_ms() < note.start * walk.beat_ms
    and any mark in walk.marks { walk.now_ms < mark.at_ms + 300 }
  walk.score.is_whole(note)
    and ribbon.x == note.start * stage.beat_width
    and ribbon.x + ribbon.width == note.end * stage.beat_width
    and (may_slide or ribbon.y == stage.y(note.pitch))
    and (walk.now_ms > note.end * walk.beat_ms or ribbon.opacity == 100)
}

// All along its length, a ribbon is less than halfway to any other singer's note.
spec fn is_in_lane(ribbon: Ribbon, score: Score, stage: Stage) -> Bool {
  note = ribbon.note
  every beat in note.start..note.end {
    every other: Voice {
      twice_halfway = stage.y(note.pitch) + stage.y(score.pitch(other, beat))
      (Int(other) <= Int(note.voice) or 2 * ribbon.y > twice_halfway)
        and (Int(other) >= Int(note.voice) or 2 * ribbon.y < twice_halfway)
    }
  }
}

fn place(note: Note, walk: Walk, stage: Stage) -> Ribbon {
  require 0 <= note.start
  claim result.note == note
  claim if walk.score.is_whole(note) { is_true_to(result, walk, stage) }
  claim if walk.score.is_whole(note) { is_in_lane(result, walk.score, stage) }

  melted_ms = (walk.now_ms - note.end * walk.beat_ms).clamp(0, melting_ms)
  Ribbon {
    note,
    x: note.start * stage.beat_width,
    y: stage.y(note.pitch) + slide(note, walk, stage),
    width: (note.end - note.start) * stage.beat_width,
    opacity: 100 - 100 * melted_ms / melting_ms,
  }
}

// How far a ribbon still has to slide from where it was before the latest bend.
fn slide(note: Note, walk: Walk, stage: Stage) -> Int {
  mark = walk.marks.last() else return 0
  settled_at = min(mark.at_ms + settling_ms, note.start * walk.beat_ms - walk.lag_ms)
  if walk.now_ms >= settled_at { return 0 }

  // A neighbor may be sliding toward this ribbon, so each has less than half of the room between.
  room = (steps_to_neighbor(note, walk.score) * stage.step_height - 1) / 2
  gap = stage.y(walk.previous_score.pitch(note.voice, note.start)) - stage.y(note.pitch)
  ease(i32(gap.clamp(-room, room)), settled_at - walk.now_ms, settled_at - mark.at_ms)
}

fn ease(gap: i32, left_ms: Int, whole_ms: Int) -> Int {
  require 0 < left_ms <= whole_ms <= settling_ms
  claim result.abs() <= Int(gap).abs()

  Int(gap) * left_ms * left_ms / (whole_ms * whole_ms)
}

// The nearest that another singer comes to a note.
fn steps_to_neighbor(note: Note, score: Score) -> Int {
  claim if score.is_whole(note) {
    result >= 1 and every beat in note.start..note.end {
      every other: Voice {
        other == note.voice or result <= (score.pitch(other, beat) - note.pitch).abs()
      }
    }
  }

  var steps = pitch.highest - pitch.lowest
  for beat in note.start..note.end {
    for other in Voice.all {
      if other != note.voice {
        steps = min(steps, (score.pitch(other, beat) - note.pitch).abs())
      }
    }
  }

  steps
}
