// Hangs a written carol's lanterns, by planning the walk of a player who follows the advice. Each
// is one bend away, and far enough from the last for that player to get there.
import ./advice
import ./carol { Carol, Hook, Lantern, Line }
import ./harmony { penalty }
import ./pitch { Pitch, Voice }
import ./score { Score }
import ./walk { Move, linger_beats, lookahead_ms }

// A bend has to be made this long before its beat, with the slowest speakers that are allowed for.
const notice_ms = lookahead_ms + 250

// How often a player makes a move. Every lantern is in reach of a brisk one.
table Pace | move_ms: Int {
  brisk    | 350
  easy     | 650
}

// Here a hook's beat is counted in the whole carol, and its steps are from the bent ribbon.
type Plan {
  written: Score,
  bent: Score,
  beat_ms: Int,
  hooks: List<Hook> = [],
  lanterns: List<Lantern> = [],
  disliked: Int = 0,
}

// The part of a line that gets one lantern, and how many more parts the line has.
data Stretch { line: Line, start: Int, end: Int, still_to_come: Int }

// Gives none if a line would have no lantern. But the wren is only ever left with a singer whom it
// can flick up, and eight beats are time enough for that.
pub fn hang(carol: Carol) -> List<Lantern>? {
  var plan = Plan { written: Score(carol), bent: Score(carol), beat_ms: carol.beat_ms }
  for line in carol.lines {
    // A line's first bend decides what others there's room for, so each direction is tried.
    tries = [-1, 0, 1].filter_map(steps => plan.with_line(line, steps))
    plan = try tries.min_by(it => (-it.lanterns.size, it.disliked))
  }

  plan.lanterns
}

fn Plan.with_line(self, line: Line, first_steps: Int) -> Plan? {
  var plan = self
  for stretch in stretches(line, @beat_ms) {
    is_first = stretch.start == line.start
    best = plan.hooks_in(stretch)
      .filter(
        it => (it.steps == first_steps or not is_first) and plan.is_in_reach(it, line, :brisk)
      )
      .min_by(it => plan.dislike(it, stretch))
    if best is some(hook) {
      plan.add(hook, try plan.lantern_on(hook), stretch)
    } else if is_first {
      return none
    }
  }

  plan
}

// If a line has more than one, each is at least eight beats and three seconds long.
fn stretches(line: Line, beat_ms: Int) -> List<Stretch> {
  beats = line.end - line.start
  count = min((beats + 8) / 12, beats * beat_ms / 3000).clamp(1, 3)
  List.filled_by(count, index => Stretch {
    line,
    start: line.start + beats * index / count,
    end: line.start + beats * (index + 1) / count,
    still_to_come: count - index - 1,
  })
}

fn Plan.add(edit self, hook: Hook, lantern: Lantern, stretch: Stretch) {
  @disliked += @dislike(hook, stretch)
  @lanterns.push(lantern)
  @hooks.push(hook)
  if hook.steps == 0 or stretch.still_to_come == 0 { return }
  @bent.sing_until(hook.beat)
  _ = @bent.bend(hook.voice, if hook.steps > 0 { :up } else { :down })
}

// A bend in the last line would last into the last chord, so its lanterns need none. The very last
// is near the end, which keeps the wren too busy to press that chord.
fn Plan.hooks_in(self, stretch: Stretch) -> List<Hook> {
  is_last_line = stretch.line.end == @written.beats.size
  var hooks = List<Hook>()
  for beat in stretch.start..stretch.end {
    for voice in Voice.all {
      if not is_last_line {
        bends = [-1, 1].map(steps => Hook { beat, voice, steps })
        hooks.append(bends.filter(it => @is_one_bend_away(it, stretch.line)))
      } else if stretch.still_to_come > 0 or beat == stretch.end - 2 {
        hooks.push(Hook { beat, voice, steps: 0 })
      }
    }
  }

  hooks
}

// Where the wren is as it lights the latest lantern.
fn Plan.latest(self) -> Hook { @hooks.last() else Hook { beat: 0, voice: :tenor, steps: 0 } }

fn Plan.lantern_on(self, hook: Hook) -> Lantern? {
  Lantern { beat: hook.beat, pitch: try Pitch.of(@bent.pitch(hook.voice, hook.beat) + hook.steps) }
}

// No written ribbon passes a line's first lantern, the advice names this singer, and the bend can't
// be refused whenever it's made. In case nothing else will do, later lines can flick the singer up.
fn Plan.is_one_bend_away(self, hook: Hook, line: Line) -> Bool {
  lantern = @lantern_on(hook) else return false
  first = max(line.start, @latest().beat)
  (not @written.reaches(lantern) or @latest().beat > line.start)
    and advice.approach_to(lantern, @bent, @latest().voice)?.voice == hook.voice
    and can_move(@bent, hook.voice, hook.steps, first, hook.beat + 1)
    and can_move(@written, hook.voice, 1, line.end, @written.beats.size)
}

fn can_move(score: Score, voice: Voice, steps: Int, from: Int, to: Int) -> Bool {
  score.beats[from..to].all(beat => voice.can_sing(beat.harmony.pitch(voice) + steps))
}

// Whether the wren can be on the ribbon, and have bent it, by the time that the hook's beat begins.
fn Plan.is_in_reach(self, hook: Hook, line: Line, pace: Pace) -> Bool {
  climb = Int(hook.voice) - Int(@latest().voice)
  set_off_ms = @latest().beat * @beat_ms + climb.abs() * pace.move_ms

  // The wren can only climb by springs, which mustn't bend this line.
  beat_before_ms = (line.start - 1) * @beat_ms
  if climb > 0 and set_off_ms >= beat_before_ms - notice_ms { return false }

  // A flick is a spring and a drop back, and a press takes a landing and four beats.
  ready_ms = max(set_off_ms, beat_before_ms - lookahead_ms)
  work_ms = match hook.steps {
    1 => 2 * pace.move_ms + Move.drop.flight_ms
    -1 => Move.spring.flight_ms + linger_beats * @beat_ms + notice_ms
    else => Move.spring.flight_ms
  }

  ready_ms + work_ms < hook.beat * @beat_ms
}

// The rest is a matter of taste. The lanterns should be varied, and allow for an easy pace.
fn Plan.dislike(self, hook: Hook, stretch: Stretch) -> Int {
  best_beat = stretch.end - 2 - (2 * Pace.easy.move_ms + notice_ms) / @beat_ms
  latest = @latest()
  (hook.beat - best_beat).abs()
    + 3 * @hooks.count(it => it.voice == hook.voice)
    + penalty(hook.voice == latest.voice and not @hooks.is_empty(), 8)
    + penalty(hook.steps * @hooks.sum(it => it.steps) > 0, 24)
    + @confusion(hook)
    + penalty(@is_stranded_by(hook, stretch), 16)
    + penalty(not @is_in_reach(hook, stretch.line, :easy), 5)
}

// Until the line's earlier bends are made, the lantern may seem to need no bend, or another one.
fn Plan.confusion(self, hook: Hook) -> Int {
  lantern = @lantern_on(hook) else return 0
  seen = [Voice.bass, :soprano].filter_map(wren => advice.approach_to(lantern, @written, wren))
  penalty(seen.any(it => it.voice != hook.voice), 6)
    + penalty(seen.any(it => it.steps.clamp(-1, 1) != hook.steps), 10)
    + penalty(hook.steps != 0 and @written.reaches(lantern), 10)
}

// The wren would be left with the bass, and no chance to climb before the next lantern.
fn Plan.is_stranded_by(self, hook: Hook, stretch: Stretch) -> Bool {
  if hook.voice != :bass { return false }
  left_ms = (stretch.line.end - 1 - hook.beat) * @beat_ms - notice_ms
  stretch.still_to_come > 0 or (hook.steps != 0 and left_ms <= Pace.brisk.move_ms)
}
