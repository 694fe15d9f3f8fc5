// The wren's journey through one carol. The wren is always at the moment that's being sung, so the
// player only chooses which ribbon it's on, and when it leaves.
import ./carol { BeatLength, Lantern }
import ./pitch { Voice }
import ./score { Bend, Direction, Score }
import ./songbook { Song }

// Each beat is given to the choir this long before it's heard, so that it can start on time.
pub const lookahead_ms = 120

pub const linger_beats = 4

pub table Move | flight_ms: Int {
  spring       | 320
  hop          | 280
  drop         | 260
}

pub data Flight { move: Move, from: Voice, start_ms: Int }

pub fn Flight.end_ms(self) -> Int { @start_ms + @move.flight_ms }

pub data Mark { bend: Bend, at_ms: Int }
pub data Lighting { lantern: Lantern, at_ms: Int }

pub type Walk {
  pub readonly song: Song,
  pub readonly beat_ms: BeatLength,
  pub readonly score: Score,
  pub readonly now_ms: Int = -lookahead_ms - 1,
  // The ribbon that the wren is standing on, or flying to.
  pub readonly voice: Voice = :tenor,
  pub readonly flight: Flight? = none,
  pub readonly marks: List<Mark> = [],
  pub readonly lightings: List<Lighting> = [],
  // The score as it was before the latest bend.
  pub readonly unbent: Score,
  // The ribbon that the wren was on as each beat was given to the choir.
  pub readonly trail: List<Voice> = [],
  // A move that's asked for in the air is made on landing.
  next_move: Move? = none,
  lingered_ms: Int = 0,
}
  // Whatever is being heard, or is about to be, is past bending.
  claim @now_ms + lookahead_ms < @score.sung * @beat_ms or @score.sung == @score.beats.size

pub fn Walk.new(song: Song) -> Walk {
  score = Score(song.carol())
  Walk { song, beat_ms: song.carol().beat_ms, score, unbent: score }
}

pub fn Walk.is_over(self) -> Bool { @now_ms >= @score.beats.size * @beat_ms }

// The beat that's being heard. Before the carol that's the first, and after it the last.
pub fn Walk.beat(self) -> Int { (@now_ms / @beat_ms).clamp(0, @score.beats.size - 1) }

// How near the wren is to pressing its ribbon down, from 0 to 1.
pub fn Walk.weight(self) -> F64 { F64(@lingered_ms) / F64(linger_beats * @beat_ms) }

pub fn Walk.is_lit(self, lantern: Lantern) -> Bool { @lightings.any(it => it.lantern == lantern) }

// A hop stays close to its ribbon, but a spring or a drop is a leap away from it.
pub fn Walk.is_leaping(self) -> Bool { @flight is some(flight) and flight.move != :hop }

pub fn Walk.make(edit self, move: Move) {
  claim @keeps_what_was_sung(old self)

  if @is_over() { return }
  if move == :hop and @flight is not none { return }
  if @is_leaping() {
    @next_move = move
    return
  }

  from = @voice
  match move {
    :spring => {
      @bend(:up)
      @voice = from.above() else from
    }
    :drop => @voice = from.below() else from
    :hop => {}
  }

  @flight = Flight { move, from, start_ms: @now_ms }
  @lingered_ms = 0
}

// Time passes a millisecond at a time, so that a walk is the same at any frame rate.
pub fn Walk.run_until(edit self, time_ms: Int) {
  claim @keeps_what_was_sung(old self)

  while @now_ms < time_ms and not @is_over() {
    if @flight is some(flight) {
      if @now_ms >= flight.end_ms() { @land() }
    } else {
      @linger()
    }

    @tick()
    @light_lanterns()
  }
}

spec fn Walk.keeps_what_was_sung(self, earlier: Walk) -> Bool {
  @score.beats.size == earlier.score.beats.size
    and @score.sung >= earlier.score.sung
    and every beat in 0..earlier.score.sung { @score.beats[beat] == earlier.score.beats[beat] }
}

fn Walk.tick(edit self) {
  @now_ms += 1
  if @now_ms + lookahead_ms >= @score.sung * @beat_ms and @score.sung < @score.beats.size {
    @score.sing_until(@score.sung + 1)
    @trail.push(@voice)
  }
}

fn Walk.land(edit self) {
  @flight = none
  if @next_move.take() is some(move) { @make(move) }
}

fn Walk.linger(edit self) {
  if @lingered_ms >= linger_beats * @beat_ms {
    @bend(:down)
    @lingered_ms = 0
  }

  @lingered_ms += 1
}

fn Walk.bend(edit self, direction: Direction) {
  before = @score
  bend = @score.bend(@voice, direction) else return
  @unbent = before
  @marks.push(Mark { bend, at_ms: @now_ms })
}

// A lantern is lit if the wren is on a ribbon at its height at any time during its beat.
fn Walk.light_lanterns(edit self) {
  if @is_leaping() { return }
  here = Lantern { beat: @beat(), pitch: @score.pitch(@voice, @beat()) }
  if @song.carol().lanterns.has(here) and not @is_lit(here) {
    @lightings.push(Lighting { lantern: here, at_ms: @now_ms })
  }
}
