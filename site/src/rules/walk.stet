// The wren's journey through one carol. The wren is always at the moment that's being heard, so the
// player only chooses which ribbon it's on, and when it leaves.
import ./carol { BeatLength, Lantern }
import ./delay { Delay }
import ./piece { Piece }
import ./pitch { Voice }
import ./score { Bend, Direction, Score }

// Each beat is given to the choir this long before it leaves the page, so that it can start on
// time.
pub const lookahead_ms = 120

pub const linger_beats = 4

pub table Move | flight_ms: Int {
  spring       | 320
  hop          | 280
  drop         | 260
}

pub data Flight { move: Move, from: Voice, start_ms: Int }

pub fn Flight.end_ms(self) -> Int { @start_ms + @move.flight_ms }

pub data Mark { bend: Bend, at_ms: Int }
pub data Lighting { lantern: Lantern, at_ms: Int }

pub type Walk {
  pub readonly piece: Piece,
  pub readonly beat_ms: BeatLength,
  pub readonly score: Score,
  pub readonly now_ms: Int,
  // How far the wren is behind the sound that's leaving the page. This follows the speakers' delay.
  pub readonly lag_ms: Delay,
  // The ribbon that the wren is standing on, or flying to.
  pub readonly voice: Voice = :tenor,
  pub readonly flight: Flight? = none,
  pub readonly marks: List<Mark> = [],
  pub readonly lightings: List<Lighting> = [],
  // The score as it was before the latest bend.
  pub readonly previous_score: Score,
  // The ribbon that the wren was on as it came up to each beat.
  pub readonly trail: List<Voice> = [],
  // A move that's asked for in the air is made on landing.
  next_move: Move? = none,
  lingered_ms: Int = 0,
}
  // Whatever is being heard, is on its way to the ears or is about to be, is past bending.
  claim @now_ms + @lag_ms + lookahead_ms < @score.sung * @beat_ms
    or @score.sung == @score.beats.size
  // Nothing later is, so a bend starts on the first beat that it can.
  claim @score.sung == 0 or (@score.sung - 1) * @beat_ms <= @now_ms + @lag_ms + lookahead_ms
  // The tempo and the key are the carol's own.
  claim @beat_ms == @piece.carol().beat_ms and @score.key == @piece.carol().key
  // However the wren moves, the ending is as it's written, and no bend is marked in it.
  claim @score.keeps_ending_of(@piece.carol())
  claim every mark in @marks { mark.bend.beat < @score.bend_limit }
  // A link has two hex digits for a beat.
  claim 0 < @score.beats.size <= 256
  // The rest say which states a walk can be in, which the claims of its methods rely on.
  claim -lookahead_ms - 1 <= @now_ms + @lag_ms and @now_ms <= @score.beats.size * @beat_ms
  claim @trail.size <= @score.beats.size and @previous_score.beats.size == @score.beats.size
  claim @now_ms + lookahead_ms < @trail.size * @beat_ms or @trail.size == @score.beats.size
  claim @trail.size == 0 or (@trail.size - 1) * @beat_ms <= @now_ms + lookahead_ms
  claim if @flight is some(flight) { flight.start_ms <= @now_ms }
  claim if @marks.last() is some(mark) { mark.at_ms <= @now_ms }
  claim 0 <= @lingered_ms <= linger_beats * @beat_ms
  claim @flight is none or @lingered_ms == 0
  claim @next_move is none
    or (@next_move != :hop and @flight is some(flight) and flight.move != :hop)

pub fn Walk.new(piece: Piece, delay_ms: Delay = 0) -> Walk {
  claim result.lag_ms == delay_ms and result.score.sung == 0

  score = Score(piece.carol())
  Walk {
    piece,
    beat_ms: piece.carol().beat_ms,
    score,
    now_ms: -lookahead_ms - 1 - delay_ms,
    lag_ms: delay_ms,
    previous_score: score,
  }
}

// The moment of the carol that's leaving the page.
pub fn Walk.sound_ms(self) -> Int { @now_ms + @lag_ms }

pub fn Walk.is_over(self) -> Bool { @now_ms >= @score.beats.size * @beat_ms }

// The beat that's being heard. Before the carol that's the first, and after it the last.
pub fn Walk.beat(self) -> Int {
  claim 0 <= result < @score.beats.size
  claim result == 0 or result * @beat_ms <= @now_ms
  claim result == @score.beats.size - 1 or @now_ms < (result + 1) * @beat_ms

  (@now_ms / @beat_ms).clamp(0, @score.beats.size - 1)
}

// How near the wren is to pressing its ribbon down, from 0 to 1.
pub fn Walk.weight(self) -> F64 { F64(@lingered_ms) / F64(linger_beats * @beat_ms) }

pub fn Walk.is_lit(self, lantern: Lantern) -> Bool { @lightings.any(it => it.lantern == lantern) }

// A hop stays close to its ribbon, but a spring or a drop is a leap away from it.
pub fn Walk.is_leaping(self) -> Bool { @flight is some(flight) and flight.move != :hop }

pub fn Walk.make(edit self, move: Move) {
  // A move is made from a ribbon, and a spring or a drop can also cut a hop short.
  spec is_made =
    not old @is_over() and (old @flight is none or (old @flight?.move == :hop and move != :hop))

  // Only a spring bends anything, and that's the ribbon that the wren leaves.
  claim if is_made and move == :spring {
    @has_bent(old self, :up)
  } else {
    @has_bent_nothing(old self)
  }

  claim @voice == if is_made { destination(old @voice, move) } else { old @voice }
  claim if is_made {
    @flight == Flight { move, from: old @voice, start_ms: @now_ms } and @next_move is none
  } else if old @is_over() or move == :hop {
    identical(self, old self)
  } else {
    identical(self, Walk { ..old self, next_move: move })
  }

  claim @now_ms == old @now_ms and @lag_ms == old @lag_ms
  claim @score.sung == old @score.sung and @lightings == old @lightings
  claim @keeps_what_was_sung(old self)
  claim never panics

  if @is_over() { return }
  if move == :hop and @flight is not none { return }
  if @is_leaping() {
    @next_move = move
    return
  }

  from = @voice
  match move {
    :spring => {
      @bend(:up)
      @voice = from.above() else from
    }
    :drop => @voice = from.below() else from
    :hop => {}
  }

  @flight = Flight { move, from, start_ms: @now_ms }
  @lingered_ms = 0
}

// Goes on until the sound that's leaving the page has got to `time_ms`. Time passes a millisecond
// at a time, so that a walk is the same at any frame rate.
pub fn Walk.run_until(edit self, time_ms: Int, delay_ms: Delay = 0) {
  // Once it's in step, the wren is at the moment that's being heard.
  claim if old @lag_ms == delay_ms {
    @now_ms == max(old @now_ms, min(time_ms - delay_ms, @score.beats.size * @beat_ms))
  }

  // Whatever the delay does, neither the wren nor the sound runs back, and the sound keeps time.
  claim @now_ms >= old @now_ms and @sound_ms() >= old @sound_ms()
  claim @sound_ms() >= time_ms or @is_over()
  claim @sound_ms() <= max(old @sound_ms(), time_ms + 1)

  // Any 2 ms of sound bring the wren at least 1 ms nearer, so it's back in step within a second.
  claim @lag_ms == delay_ms
    or 2 * (@lag_ms - delay_ms).abs() + @sound_ms()
      <= 2 * (old @lag_ms - delay_ms).abs() + old @sound_ms()
  claim if old @lag_ms == delay_ms { @lag_ms == delay_ms }
  claim @keeps_what_was_sung(old self)

  // The score changes only by bends that leave marks, and the wren has earned each of those.
  claim @marks.starts_with(old @marks)
  claim if @marks.size == old @marks.size { @has_bent_nothing(old self) }
  claim every index in old @marks.size..@marks.size { is_earned(@marks[index], old self) }

  // No lantern goes out, and one lights only on its own beat, from a ribbon at its height.
  claim @lightings.starts_with(old @lightings)
  claim every index in old @lightings.size..@lightings.size { @is_deserved(@lightings[index]) }
  claim never panics
  claim terminates

  while @sound_ms() < time_ms and not @is_over() {
    invariant if @next_move is none {
      @voice == destination(old @voice, old @next_move else :hop)
    } else {
      @voice == old @voice and @next_move == old @next_move
    }

    invariant @now_ms - @lingered_ms >= old @now_ms - old @lingered_ms

    @pass_millisecond(delay_ms)
  }
}

fn Walk.pass_millisecond(edit self, delay_ms: Delay) {
  require not @is_over()

  spec is_pressing = old @flight is none and old @lingered_ms == linger_beats * old @beat_ms
  spec is_landing = old @flight is some(flight) and old @now_ms >= flight.end_ms()
  spec waiting_move = if is_landing { old @next_move } else { none }
  claim if is_pressing {
    @has_bent(old self, :down)
  } else if waiting_move == :spring {
    @has_bent(old self, :up)
  } else {
    @has_bent_nothing(old self)
  }

  claim if waiting_move is some(move) {
    @voice == destination(old @voice, move)
      and @flight == Flight { move, from: old @voice, start_ms: old @now_ms }
      and @next_move is none
  } else {
    @voice == old @voice
      and @next_move == old @next_move
      and @flight == if is_landing { none } else { old @flight }
  }

  claim @lingered_ms
    == if is_pressing { 1 } else if old @flight is none { old @lingered_ms + 1 } else { 0 }
  claim @has_lit_what_it_reached(old self)
  claim @trail == old @trail or @trail == old @trail + [@voice]
  claim @now_ms == old @now_ms + 1 and @beat_ms == old @beat_ms
  claim @lag_ms == old @lag_ms + (delay_ms - old @lag_ms).clamp(-1, 1)
  claim @keeps_what_was_sung(old self)

  if @flight is some(flight) {
    if @now_ms >= flight.end_ms() { @land() }
  } else {
    @linger()
  }

  @tick(delay_ms)
  @light_lanterns()
}

// The ribbon that the wren was on has been bent once and marked, unless it could go no further.
spec fn Walk.has_bent(self, earlier: Walk, direction: Direction) -> Bool {
  if not earlier.score.can_bend(earlier.voice, direction) { return @has_bent_nothing(earlier) }
  bend = Bend { beat: earlier.score.sung, voice: earlier.voice, direction }
  @score.is_bent_from(earlier.score, earlier.voice, direction)
    and @marks == earlier.marks + [Mark { bend, at_ms: earlier.now_ms }]
}

spec fn Walk.has_bent_nothing(self, earlier: Walk) -> Bool {
  @score.beats == earlier.score.beats and @marks == earlier.marks
}

// The only lantern to light is one that's still dark and that the wren is at, unless it's leaping.
spec fn Walk.has_lit_what_it_reached(self, earlier: Walk) -> Bool {
  here = Lantern { beat: @beat(), pitch: @score.pitch(@voice, @beat()) }
  is_near_ribbon = @flight is none or @flight?.move == :hop
  is_dark = every lighting in earlier.lightings { lighting.lantern != here }
  if is_near_ribbon and is_dark and @piece.carol().lanterns.has(here) {
    @lightings == earlier.lightings + [Lighting { lantern: here, at_ms: @now_ms }]
  } else {
    @lightings == earlier.lightings
  }
}

// Left alone, the wren only makes the spring that it had waiting, and presses the ribbon that it
// ends up on, after four beats there.
spec fn is_earned(mark: Mark, earlier: Walk) -> Bool {
  match mark.bend.direction {
    :up => earlier.next_move == :spring and mark.bend.voice == earlier.voice
    :down => mark.bend.voice == destination(earlier.voice, earlier.next_move else :hop)
      and mark.at_ms >= earlier.now_ms - earlier.lingered_ms + linger_beats * earlier.beat_ms
  }
}

spec fn Walk.is_deserved(self, lighting: Lighting) -> Bool {
  lantern = lighting.lantern
  @piece.carol().lanterns.has(lantern)
    and 0 <= lantern.beat < @score.sung
    and lantern.beat * @beat_ms <= lighting.at_ms <= (lantern.beat + 1) * @beat_ms
    and any voice: Voice { @score.pitch(voice, lantern.beat) == lantern.pitch }
}

spec fn destination(from: Voice, move: Move) -> Voice {
  match move {
    :spring => Voice.all[min(Int(from) + 1, 3)]
    :hop => from
    :drop => Voice.all[max(Int(from) - 1, 0)]
  }
}

spec fn Walk.keeps_what_was_sung(self, earlier: Walk) -> Bool {
  @score.beats.size == earlier.score.beats.size
    and @score.sung >= earlier.score.sung
    and every beat in 0..earlier.score.sung { @score.beats[beat] == earlier.score.beats[beat] }
}

// The sound keeps its tempo when the delay changes. The wren skips ahead to meet a shorter one, and
// goes at half speed for a longer one, since it couldn't answer a key if it stood still.
fn Walk.tick(edit self, delay_ms: Delay) {
  require not @is_over()

  @now_ms += 1
  if @lag_ms < delay_ms { @lag_ms += 1 } else if @lag_ms > delay_ms { @lag_ms -= 1 }
  if @now_ms + @lag_ms + lookahead_ms >= @score.sung * @beat_ms {
    @score.sing_until(@score.sung + 1)
  }

  if @now_ms + lookahead_ms >= @trail.size * @beat_ms and @trail.size < @score.beats.size {
    @trail.push(@voice)
  }
}

fn Walk.land(edit self) {
  @flight = none
  if @next_move.take() is some(move) { @make(move) }
}

fn Walk.linger(edit self) {
  require @flight is none

  if @lingered_ms >= linger_beats * @beat_ms {
    @bend(:down)
    @lingered_ms = 0
  }

  @lingered_ms += 1
}

fn Walk.bend(edit self, direction: Direction) {
  before = @score
  bend = @score.bend(@voice, direction) else return
  @previous_score = before
  @marks.push(Mark { bend, at_ms: @now_ms })
}

// A lantern is lit if the wren is on a ribbon at its height at any time during its beat.
fn Walk.light_lanterns(edit self) {
  if @is_leaping() { return }
  here = Lantern { beat: @beat(), pitch: @score.pitch(@voice, @beat()) }
  if @piece.carol().lanterns.has(here) and not @is_lit(here) {
    @lightings.push(Lighting { lantern: here, at_ms: @now_ms })
  }
}
