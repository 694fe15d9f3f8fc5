// The picture that fills the window.
import ../game
import ../rules/carol { Lantern }
import ../rules/keepsake { Keepsake }
import ../rules/pitch { Voice }
import ./backdrop { Landscape, Sky, Snowfall }
import ./frost { Breath }
import ./lanterns { Cottage, Lamp, LampPaints, middle_x }
import ./marks { BendMark, BreathMarks, Signpost }
import ./scatter { scatter }
import ./singers { NameTag, Plume, Singer }
import ./wren { Wren }

pub view Scene() {
  live lanterns = game.journey.piece.carol().lanterns

  <Sky glow={F64(game.journey.lightings.size) / F64(@lanterns.size)}/>
  <svg
    class="scene"
    viewBox="0 0 {game.stage.width} {game.stage.height}"
    role="img"
    aria-label={
      if game.phase is :finished(_) {
        "Four singers in a village"
      } else if game.phase == :writing {
        "A snowy lane"
      } else {
        "A wren on the {game.journey.voice.name}'s ribbon"
      }
    }
  >
    <LampPaints/>
    <Landscape/>
    if game.phase is :finished(keepsake) {
      <Village keepsake={keepsake}/>
    } else if game.phase != :writing {
      <Lane lanterns={@lanterns}/>
    }
  </svg>
  <Snowfall/>
}

view Lane(lanterns: [Lantern]) {
  live nearby = lanterns.filter(lantern => is_nearby(lantern.beat))
  live scroll = "translate({game.stage.scroll(game.position).to_fixed(1)} 0)"

  <g transform={@scroll}>
    for lantern in @nearby key lantern.beat {
      <Cottage
        x={middle_x(lantern) + 70.0 * game.stage.zoom}
        size={game.stage.zoom}
        is_awake={game.journey.is_lit(lantern)}
      />
    }
  </g>
  for voice in Voice.all { <Plume voice={voice}/> }
  for voice in Voice.all {
    <Singer voice={voice}/>
    <NameTag voice={voice}/>
  }
  <g class="carol" transform={@scroll}>
    <BreathMarks/>
    for voice in Voice.all { <Breath voice={voice}/> }
    for lantern in @nearby key lantern.beat { <Lamp lantern={lantern}/> }
    <Signpost/>
    <BendMark/>
  </g>
  <Wren/>
}

// The walk ends in a village, which has a cottage for each lantern. A link doesn't say which were
// lit, so its carol finds them all awake.
view Village(keepsake: Keepsake) {
  live lanterns = keepsake.piece.carol().lanterns
  live plot = F64(game.stage.width - game.stage.wren_x) / F64(@lanterns.size + 1)

  for index, lantern in @lanterns key index {
    <Cottage
      x={F64(game.stage.wren_x) + @plot * (F64(index) + 0.8)}
      size={min(game.stage.zoom, @plot / 92.0) * (0.7 + 0.3 * scatter(7, index))}
      is_awake={keepsake.route?.lit.has(lantern) else true}
    />
  }
  for voice in Voice.all { <Singer voice={voice}/> }
}

// The margin is for a lantern's glow, which is wider than its beat.
fn is_nearby(beat: Int) -> Bool {
  -game.stage.beats_behind() - 4 <= beat - game.journey.beat() <= game.stage.beats_ahead() + 4
}
