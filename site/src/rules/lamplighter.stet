// Hangs a written carol's lanterns, by planning the walk of a player who follows the advice. Each
// is one bend away, and far enough from the last for that player to get there.
import ./advice
import ./carol { BeatLength, Carol, Lantern }
import ./harmony { penalty }
import ./limits { most_beats }
import ./pitch { Pitch, Voice }
import ./score { Score }
import ./walk { Move, linger_beats, lookahead_ms }

// A bend has to be made this long before its beat, with the slowest speakers that are allowed for.
const notice_ms = lookahead_ms + 250

// How often a player makes a move. Every lantern is in reach of a brisk one.
table Pace | move_ms: Int {
  brisk    | 350
  easy     | 650
}

type BeatCount = Int where 0 <= it <= most_beats
type Steps = Int where -1 <= it <= 1

// Where a lantern hangs: `steps` above a singer's ribbon, as the line's earlier bends leave that.
data Hook { beat: BeatCount, voice: Voice, steps: Steps }

type Plan {
  written: Score,
  bent: Score,
  beat_ms: BeatLength,
  hooks: List<Hook> = [],
  lanterns: List<Lantern> = [],
}
  claim @bent.beats.size == @written.beats.size <= 256
  claim every lantern in @lanterns { 0 < lantern.beat < @written.beats.size }

// The part of a line that gets one lantern, and how many more parts the line has.
data Stretch { line: Span, start: BeatCount, end: BeatCount, still_to_come: u8 }
  where line.start <= start <= end <= line.end

data Span { start: BeatCount, end: BeatCount } where start < end

// Gives none if a line would have no lantern. But the wren is only ever left with a singer whom it
// can flick up, and eight beats are time enough for that.
pub fn hang(carol: Carol) -> List<Lantern>? {
  proved require carol.has_whole_lines()
  claim if result is some(lanterns) {
    (every lantern in lanterns { 0 < lantern.beat < carol.beats.size })
      and every line in carol.lines {
        any lantern in lanterns { suits(lantern, Score(carol), line.start, line.end) }
      }
  }

  var plan = Plan { written: Score(carol), bent: Score(carol), beat_ms: carol.beat_ms }
  for line in carol.lines {
    invariant identical(plan.written, Score(carol))

    // A line's first bend decides what others there's room for, so each direction is tried.
    span = Span { start: line.start, end: line.end }
    tries = [-1, 0, 1].filter_map(steps => plan.with_line(span, steps))
    plan = (try tries.min_by(((tried, disliked)) => (-tried.lanterns.size, disliked))).0
  }

  plan.lanterns
}

// The lantern is in the line, and unless that's the last, no written ribbon passes it.
spec fn suits(lantern: Lantern, written: Score, start: Int, end: Int) -> Bool {
  start <= lantern.beat < end
    and (end == written.beats.size
      or every voice: Voice { written.pitch(voice, lantern.beat) != lantern.pitch })
}

// Gives the plan with that line's lanterns too, and how much there is to dislike about them.
fn Plan.with_line(self, line: Span, first_steps: Int) -> (Plan, Int)? {
  require line.end <= @written.beats.size
  claim if result is some((plan, _)) {
    identical(plan.written, @written)
      and plan.lanterns.starts_with(@lanterns)
      and plan.lanterns.size > @lanterns.size
      and suits(plan.lanterns[@lanterns.size], @written, line.start, line.end)
  }

  var plan = self, disliked = 0
  for index, stretch in stretches(line, @beat_ms) {
    is_first = index == 0
    best = plan.hooks_in(stretch)
      .filter(it => not is_first or (it.steps == first_steps and plan.may_be_first(it, line)))
      .min_by(it => plan.dislike(it, stretch))
    if best is some(hook) {
      disliked += plan.dislike(hook, stretch)
      plan.add(hook, try plan.lantern_on(hook), stretch)
    } else if is_first {
      return none
    }
  }

  (plan, disliked)
}

// If a line has more than one, each is at least eight beats and three seconds long.
fn stretches(line: Span, beat_ms: BeatLength) -> List<Stretch> {
  claim 1 <= result.size <= 3 and every stretch in result { stretch.line == line }

  beats = line.end - line.start
  count = min((beats + 8) / 12, beats * beat_ms / 3000).clamp(1, 3)
  List.filled_by(count, index => Stretch {
    line,
    start: line.start + beats * index / count,
    end: line.start + beats * (index + 1) / count,
    still_to_come: u8(count - index - 1),
  })
}

fn Plan.add(edit self, hook: Hook, lantern: Lantern, stretch: Stretch) {
  require 0 < lantern.beat < @written.beats.size
  claim identical(@written, old @written) and @lanterns == old @lanterns + [lantern]

  @lanterns.push(lantern)
  @hooks.push(hook)
  if hook.steps == 0 or stretch.still_to_come == 0 { return }
  @bent.sing_until(hook.beat)
  _ = @bent.bend(hook.voice, if hook.steps > 0 { :up } else { :down })
}

// The last line's lanterns need no bend, so one that's in the ending can be lit. The very last is
// near the end.
fn Plan.hooks_in(self, stretch: Stretch) -> List<Hook> {
  require stretch.line.end <= @written.beats.size
  claim every hook in result { 0 < hook.beat and stretch.start <= hook.beat < stretch.end }

  var hooks = List<Hook>()
  for beat in stretch.start..stretch.end {
    for voice in Voice.all {
      for steps in -1..=1 {
        hook = Hook { beat, voice, steps }
        is_fit = if stretch.line.end == @written.beats.size {
          steps == 0 and (stretch.still_to_come > 0 or beat == stretch.end - 2)
        } else {
          steps != 0 and @is_one_bend_away(hook, stretch.line)
        }

        if is_fit and @is_in_reach(hook, stretch.line, :brisk) { hooks.push(hook) }
      }
    }
  }

  hooks
}

fn Plan.may_be_first(self, hook: Hook, line: Span) -> Bool {
  require hook.beat < @written.beats.size

  line.end == @written.beats.size or (@lantern_on(hook) is some(it) and not @written.reaches(it))
}

// Where the wren is as it lights the latest lantern.
fn Plan.latest(self) -> Hook { @hooks.last() else Hook { beat: 0, voice: :tenor, steps: 0 } }

fn Plan.lantern_on(self, hook: Hook) -> Lantern? {
  require hook.beat < @bent.beats.size

  Lantern { beat: hook.beat, pitch: try Pitch.of(@bent.pitch(hook.voice, hook.beat) + hook.steps) }
}

// The advice names this singer, and the bend can't be refused whenever it's made. The singer can
// also be flicked up in any later line, in case nothing else will do there.
fn Plan.is_one_bend_away(self, hook: Hook, line: Span) -> Bool {
  require line.start <= hook.beat < line.end <= @written.beats.size

  lantern = @lantern_on(hook) else return false
  first = max(line.start, @latest().beat)
  advice.approach_to(lantern, @bent, @latest().voice)?.voice == hook.voice
    and can_move(@bent, hook.voice, hook.steps, first, hook.beat + 1)
    and can_move(@written, hook.voice, 1, line.end, @written.beats.size)
}

fn can_move(score: Score, voice: Voice, steps: Steps, from: Int, to: Int) -> Bool {
  require 0 <= from and to <= score.beats.size

  for beat in from..to {
    if not voice.can_sing(score.pitch(voice, beat) + steps) { return false }
  }

  true
}

// Whether the wren can be on the ribbon, and have bent it, by the time that the hook's beat begins.
fn Plan.is_in_reach(self, hook: Hook, line: Span, pace: Pace) -> Bool {
  claim if result { 0 < hook.beat }

  climb = Int(hook.voice) - Int(@latest().voice)
  set_off_ms = @latest().beat * @beat_ms + climb.abs() * pace.move_ms

  // The wren can only climb by springs, which mustn't bend this line.
  beat_before_ms = (line.start - 1) * @beat_ms
  if climb > 0 and set_off_ms >= beat_before_ms - notice_ms { return false }

  // A flick is a spring and a drop back, and a press takes a landing and four beats.
  ready_ms = max(set_off_ms, beat_before_ms - lookahead_ms)
  work_ms = match hook.steps {
    1 => 2 * pace.move_ms + Move.drop.flight_ms
    -1 => Move.spring.flight_ms + linger_beats * @beat_ms + notice_ms
    else => Move.spring.flight_ms
  }

  ready_ms + work_ms < hook.beat * @beat_ms
}

// The rest is a matter of taste. The lanterns should be varied, and allow for an easy pace.
fn Plan.dislike(self, hook: Hook, stretch: Stretch) -> Int {
  require hook.beat < @written.beats.size
  claim 0 <= result <= 1000 + 3 * @hooks.size

  best_beat = stretch.end - 2 - (2 * Pace.easy.move_ms + notice_ms) / @beat_ms
  latest = @latest()
  (hook.beat - best_beat).abs()
    + 3 * @hooks.count(it => it.voice == hook.voice)
    + penalty(hook.voice == latest.voice and not @hooks.is_empty(), 8)
    + penalty(hook.steps * @hooks.sum(it => Int(it.steps)) > 0, 24)
    + @confusion(hook)
    + penalty(@is_stranded_by(hook, stretch), 16)
    + penalty(not @is_in_reach(hook, stretch.line, :easy), 5)
}

// Until the line's earlier bends are made, the lantern may seem to need no bend, or another one.
fn Plan.confusion(self, hook: Hook) -> Int {
  require hook.beat < @written.beats.size
  claim 0 <= result <= 100

  lantern = @lantern_on(hook) else return 0
  seen = [Voice.bass, :soprano].filter_map(wren => advice.approach_to(lantern, @written, wren))
  penalty(seen.any(it => it.voice != hook.voice), 6)
    + penalty(seen.any(it => it.steps.clamp(-1, 1) != hook.steps), 10)
    + penalty(hook.steps != 0 and @written.reaches(lantern), 10)
}

// The wren would be left with the bass, and no chance to climb before the next lantern.
fn Plan.is_stranded_by(self, hook: Hook, stretch: Stretch) -> Bool {
  if hook.voice != :bass { return false }
  left_ms = (stretch.line.end - 1 - hook.beat) * @beat_ms - notice_ms
  stretch.still_to_come > 0 or (hook.steps != 0 and left_ms <= Pace.brisk.move_ms)
}
