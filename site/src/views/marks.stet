// Signs among the ribbons: where a note was just bent, and where the singers will breathe.
import ../game

const mark_lifetime_ms = 1400

// Shows which way the latest ribbon went, and the name of its new note.
pub view BendMark() {
  live latest =
    game.journey.marks.last_where(mark => game.journey.now_ms - mark.at_ms < mark_lifetime_ms)

  if @latest is some(mark) {
    pitch = game.journey.score.pitch(mark.bend.voice, mark.bend.beat)
    <g
      key={mark.at_ms}
      class="bend {mark.bend.voice.name}"
      transform="translate({mark.bend.beat * game.stage.beat_width} {game.stage.y(pitch)}) scale({game.stage.zoom})"
    >
      <circle r="40"/>
      <text x="34" y="-12">
        "{if mark.bend.direction == :up { "↑" } else { "↓" }} {game.journey.score.key.spell(pitch)}"
      </text>
    </g>
  }
}

// A bend lasts until the next of these.
pub view BreathMarks() {
  for line in game.journey.song.carol().lines[1..] key line.start {
    <g
      class="breath-mark"
      transform="translate({line.start * game.stage.beat_width} {game.stage.y(26)})"
    >
      <path d="M 0 0 V {game.stage.y(3) - game.stage.y(26) + 12}"/>
      <text x="8" y="12">"new line"</text>
    </g>
  }
}
