// The picture that fills the window.
import ../game
import ../rules/pitch { Voice }
import ./frost { Breath }
import ./wren { Wren }

pub view Scene() {
  <svg
    class="scene"
    viewBox="0 0 {game.stage.width} {game.stage.height}"
    role="img"
    aria-label="A wren on the {game.journey.voice.name}'s ribbon"
  >
    <g class="carol" transform="translate({game.stage.scroll(game.position).to_fixed(1)} 0)">
      for voice in Voice.all { <Breath voice={voice}/> }
    </g>
    <Wren/>
  </svg>
}
