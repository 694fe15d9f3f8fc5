// The picture that fills the window.
import ../game
import ../rules/pitch { Voice }
import ./backdrop { Landscape, Sky, Snowfall }
import ./frost { Breath }
import ./lanterns { Cottage, Lamp, LampPaints }
import ./marks { BendMark, BreathMarks, Signpost }
import ./singers { NameTag, Plume, Singer }
import ./wren { Wren }

pub view Scene() {
  live lanterns = game.journey.song.carol().lanterns
  live nearby = @lanterns.filter(lantern => is_nearby(lantern.beat))
  live scroll = "translate({game.stage.scroll(game.position).to_fixed(1)} 0)"

  <Sky glow={F64(game.journey.lightings.size) / F64(@lanterns.size)}/>
  <svg
    class="scene"
    viewBox="0 0 {game.stage.width} {game.stage.height}"
    role="img"
    aria-label="A wren on the {game.journey.voice.name}'s ribbon"
  >
    <LampPaints/>
    <Landscape/>
    <g transform={@scroll}>
      for lantern in @nearby key lantern.beat { <Cottage lantern={lantern}/> }
    </g>
    for voice in Voice.all { <Plume voice={voice}/> }
    for voice in Voice.all {
      <Singer voice={voice}/>
      <NameTag voice={voice}/>
    }
    <g class="carol" transform={@scroll}>
      <BreathMarks/>
      for voice in Voice.all { <Breath voice={voice}/> }
      for lantern in @nearby key lantern.beat { <Lamp lantern={lantern}/> }
      <Signpost/>
      <BendMark/>
    </g>
    <Wren/>
  </svg>
  <Snowfall/>
}

// The margin is for a lantern's glow, which is wider than its beat.
fn is_nearby(beat: Int) -> Bool {
  -game.stage.beats_behind() - 4 <= beat - game.journey.beat() <= game.stage.beats_ahead() + 4
}
