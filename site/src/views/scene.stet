// The picture that fills the window.
import ../game
import ../rules/pitch { Voice }
import ./backdrop { Landscape, Sky, Snowfall }
import ./frost { Breath }
import ./singers { Plume, Singer }
import ./wren { Wren }

pub view Scene() {
  <Sky glow={0.0}/>
  <svg
    class="scene"
    viewBox="0 0 {game.stage.width} {game.stage.height}"
    role="img"
    aria-label="A wren on the {game.journey.voice.name}'s ribbon"
  >
    <Landscape/>
    for voice in Voice.all { <Plume voice={voice}/> }
    for voice in Voice.all { <Singer voice={voice}/> }
    <g class="carol" transform="translate({game.stage.scroll(game.position).to_fixed(1)} 0)">
      for voice in Voice.all { <Breath voice={voice}/> }
    </g>
    <Wren/>
  </svg>
  <Snowfall/>
}
