// Signs among the ribbons.
import ../game
import ../rules/advice
import ./lanterns { middle_x }

const mark_lifetime_ms = 1400

// Shows which way the latest ribbon went, and the name of its new note.
pub view BendMark() {
  live latest =
    game.journey.marks.last_where(mark => game.journey.now_ms - mark.at_ms < mark_lifetime_ms)

  if @latest is some(mark) {
    pitch = game.journey.score.pitch(mark.bend.voice, mark.bend.beat)
    age = F64(game.journey.now_ms - mark.at_ms) / F64(mark_lifetime_ms)
    <g
      opacity={1.0 - age * age}
      class="bend {mark.bend.voice.name}"
      transform="translate({mark.bend.beat * game.stage.beat_width} {game.stage.y(pitch)}) scale({game.stage.zoom})"
    >
      <circle r={70.0 * age.sqrt()} opacity={max(1.0 - 2.0 * age, 0.0)}/>
      <text x="34" y="-12">
        "{if mark.bend.direction == :up { "↑" } else { "↓" }} {game.journey.score.key.spell(pitch)}"
      </text>
    </g>
  }
}

// Under the next lantern, this says which ribbon is nearest and how far it has to move.
pub view Signpost() {
  if advice.next_approach(game.journey) is some(next) and next.steps != 0 {
    <g
      class="signpost {next.voice.name}"
      transform="translate({middle_x(next.lantern)} {game.stage.y(next.lantern.pitch) + 20})"
    >
      <rect x="-43" y="-11" width="86" height="22" rx="11"/>
      <text y="5">
        "{next.voice.name} {if next.steps > 0 { "↑" } else { "↓" }}{next.steps.abs()}"
      </text>
    </g>
  }
}

// A bend lasts until the next of these.
pub view BreathMarks() {
  for line in game.journey.piece.carol().lines[1..] key line.start {
    <g
      class="breath-mark"
      transform="translate({line.start * game.stage.beat_width} {game.stage.y(26)})"
    >
      <path d="M 0 0 V {game.stage.y(3) - game.stage.y(26) + 12}"/>
      <text x="8" y="12">"new line"</text>
    </g>
  }
}
