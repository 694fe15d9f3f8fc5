// Signs among the ribbons.
import ../game
import ../rules/advice
import ./lanterns { middle_x }

const mark_lifetime_ms = 1400

// "new line" fits in this many pixels, with some to spare.
const label_width = 72

// Shows which way the latest ribbon went, and the name of its new note.
pub view BendMark() {
  live latest =
    game.journey.marks.last_where(mark => game.journey.now_ms - mark.at_ms < mark_lifetime_ms)

  if @latest is some(mark) {
    pitch = game.journey.score.pitch(mark.bend.voice, mark.bend.beat)
    age = F64(game.journey.now_ms - mark.at_ms) / F64(mark_lifetime_ms)
    <g
      opacity={1.0 - age * age}
      class="bend {mark.bend.voice.name}"
      transform="translate({mark.bend.beat * game.stage.beat_width} {game.stage.y(pitch)}) scale({game.stage.zoom})"
    >
      <circle r={70.0 * age.sqrt()} opacity={max(1.0 - 2.0 * age, 0.0)}/>
      <text x="34" y="-12">
        "{if mark.bend.direction == :up { "↑" } else { "↓" }} {game.journey.score.key.spell(pitch)}"
      </text>
    </g>
  }
}

// Under the next lantern, this says which ribbon is nearest and how far it has to move.
pub view Signpost() {
  if advice.next_approach(game.journey) is some(next) and next.steps != 0 {
    <g
      class="signpost {next.voice.name}"
      transform="translate({middle_x(next.lantern)} {game.stage.y(next.lantern.pitch) + 20})"
    >
      <rect x="-43" y="-11" width="86" height="22" rx="11"/>
      <text y="5">
        "{next.voice.name} {if next.steps > 0 { "↑" } else { "↓" }}{next.steps.abs()}"
      </text>
    </g>
  }
}

// A bend lasts until the next of these.
pub view BreathMarks() {
  live lines = game.journey.piece.carol().lines
  live ending = game.journey.piece.carol().ending()
  live room = (@ending - game.journey.piece.carol().line_at(@ending).start) * game.stage.beat_width

  for line in @lines[1..] key line.start {
    if line.start != @ending { <BreathMark beat={line.start} label="new line"/> }
  }
  <BreathMark beat={@ending} label="last note" is_crowded={0 < @room < label_width}/>
}

// A label that's crowded by the one before it is set lower.
view BreathMark(beat: Int, label: Str, is_crowded: Bool = false) {
  <g class="breath-mark" transform="translate({beat * game.stage.beat_width} {game.stage.y(26)})">
    <path d="M 0 0 V {game.stage.y(3) - game.stage.y(26) + 12}"/>
    <text x="8" y={if is_crowded { 30 } else { 12 }}>
      {label}
    </text>
  </g>
}
