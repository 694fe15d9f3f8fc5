// What's left of a walk once it's over.
import ./carol { Lantern }
import ./piece { Piece }
import ./pitch { Voice }
import ./score { Bend, Score }
import ./walk { Walk }

// `trail` has the wren's ribbon for each beat.
pub data Route { trail: List<Voice>, lit: List<Lantern> }

// All of its score has been sung, so nothing can bend it again.
pub data Keepsake { piece: Piece, score: Score, bends: List<Bend>, route: Route? }
  where score.sung == score.beats.size

// Its ending has the written notes, and none of the bends that it counts.
pub spec fn Keepsake.ends_as_written(self) -> Bool {
  @score.keeps_ending_of(@piece.carol()) and every bend in @bends { bend.beat < @score.bend_limit }
}

pub fn Keepsake.of(walk: Walk) -> Keepsake {
  require walk.is_over()
  claim result.piece == walk.piece and identical(result.score, walk.score)
  claim result.ends_as_written()

  // The harm to avoid is a walk that stops on a stray chord, wherever its ending was thought to be.
  claim result.score.beats.last()?.harmony == walk.piece.carol().beats.last()?.harmony

  Keepsake {
    piece: walk.piece,
    score: walk.score,
    bends: walk.marks.map(mark => mark.bend),
    route: Route { trail: walk.trail, lit: walk.lightings.map(it => it.lantern) },
  }
}

// The carol as it's written, ready to be drawn and sung.
pub fn Keepsake.unbent(piece: Piece) -> Keepsake {
  var score = Score(piece.carol())
  score.sing_until(score.beats.size)
  Keepsake { piece, score, bends: [], route: none }
}

pub fn Keepsake.summary(self) -> Text {
  pressed = @bends.count(bend => bend.direction == :down)
  bends = if @bends.is_empty() {
    "Not one ribbon was bent."
  } else {
    "{pressed.with_noun("ribbon", "ribbons")} pressed down, and {@bends.size - pressed} flicked up."
  }

  route = @route else return bends
  lanterns = @piece.carol().lanterns.size
  if route.lit.size == lanterns { return "All {lanterns} lanterns lit! {bends}" }
  "{route.lit.size} of {lanterns} lanterns lit. {bends}"
}
