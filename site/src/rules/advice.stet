// What to tell the player about the next lantern.
import ./carol { Lantern }
import ./pitch { Voice }
import ./score { Score }
import ./walk { Walk }

// The ribbon that comes nearest to a lantern, which hangs `steps` above it.
pub data Approach { lantern: Lantern, voice: Voice, steps: Int }

// The next lantern that can still be lit, and the way to it.
pub fn next_approach(walk: Walk) -> Approach? {
  lantern = try walk.piece.carol().lanterns.first_where(it => is_still_open(it, walk))
  approach_to(lantern, walk.score, walk.voice)
}

pub fn approach_to(lantern: Lantern, score: Score, wren: Voice) -> Approach? {
  require 0 <= lantern.beat < score.beats.size

  // Of two ribbons that are equally near, the one that's closer to the wren is less trouble.
  Voice.all
    .filter(voice => voice.can_sing(lantern.pitch))
    .map(voice => Approach {
      lantern,
      voice,
      steps: lantern.pitch - score.pitch(voice, lantern.beat),
    })
    .min_by(it => (it.steps.abs(), (Int(it.voice) - Int(wren)).abs()))
}

// Once a lantern's beat is past bending, it can only be lit from a ribbon that's already there.
fn is_still_open(lantern: Lantern, walk: Walk) -> Bool {
  if lantern.beat < walk.beat() or walk.is_lit(lantern) { return false }
  lantern.beat >= walk.score.sung or walk.score.reaches(lantern)
}

pub fn advise(walk: Walk) -> Text {
  approach = next_approach(walk) else return "No lanterns are left ahead."
  if approach.voice != walk.voice {
    way = if Int(approach.voice) > Int(walk.voice) { "Spring up" } else { "Drop down" }
    return "{way} to the {approach.voice.name}. {describe(approach, "that")}"
  }

  if approach.steps == 0 { return "Hop to stay light. {describe(approach, "this")}" }
  if approach.lantern.beat >= walk.piece.carol().line_at(walk.score.sung).end {
    return "Hop on. A bend won't reach the lantern until the next line begins."
  }

  remedy = if approach.steps < 0 { "Linger to press it down." } else { "Spring to flick it up." }
  "{remedy} {describe(approach, "this")}"
}

fn describe(approach: Approach, which: Str) -> Text {
  if approach.steps == 0 { return "The lantern is on {which} ribbon's path." }
  side = if approach.steps < 0 { "below" } else { "above" }
  "The lantern is {approach.steps.abs().with_noun("step", "steps")} {side} {which} ribbon."
}
