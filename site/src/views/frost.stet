// The ribbons of frozen breath.
import ../game
import ../rules/pitch { Voice }
import ../rules/ribbon { Ribbon }
import ./scatter { scatter }

pub view Breath(voice: Voice) {
  live ribbons = ribbon.ribbons(game.journey, game.stage, voice)
  live beat = game.journey.beat()

  <g class="breath {voice.name}" class.walked={game.journey.voice == voice}>
    <Veil voice={voice}/>
    for index, piece in @ribbons key piece.note.start {
      <g
        class="ribbon"
        class.sounding={game.phase != :choosing and piece.note.start <= @beat < piece.note.end}
        transform="translate({piece.x} {piece.y})"
        opacity={F64(piece.opacity) / 100.0}
      >
        if @ribbons.get(index + 1) is some(next) and next.y != piece.y {
          <path class="wisp" d={wisp(piece, next)}/>
        }
        <Frost voice={voice} width={piece.width} seed={piece.note.start * 4 + Int(voice)}/>
      </g>
    }
  </g>
}

// The mist that hangs under each of a singer's ribbons.
view Veil(voice: Voice) {
  <linearGradient id="veil-{voice.name}" x2="0" y2="1">
    <stop offset="0" stop-opacity="0.75"/>
    <stop offset="0.4" stop-opacity="0.3"/>
    <stop offset="1" stop-opacity="0.03"/>
  </linearGradient>
}

table veil_paint(voice: Voice) -> Literal {
  :bass    => "url(#veil-bass)"
  :tenor   => "url(#veil-tenor)"
  :alto    => "url(#veil-alto)"
  :soprano => "url(#veil-soprano)"
}

// The bright edge is the note itself. The rest is decoration that stays within its length.
view Frost(voice: Voice, width: Int, seed: Int) {
  live depth = F64(min(game.stage.step_height, 28))

  <path class="veil" fill={veil_paint(voice)} d={veil(F64(width), @depth, seed)}/>
  <path class="twist" d={twist(F64(width), @depth)}/>
  <path class="crystals" d={crystals(F64(width), @depth, seed)}/>
  <rect class="glow" y="-5" width={width} height="12" rx="6"/>
  <rect class="edge" y="-1" width={width} height="4" rx="2"/>
}

// A thread from the end of one ribbon to the start of the next, for the eye to follow.
fn wisp(from: Ribbon, to: Ribbon) -> Text {
  fall = to.y - from.y
  "M {from.width - 6} 1 c 14 0 -2 {fall} 12 {fall}"
}

fn veil(width: F64, depth: F64, seed: Int) -> Text {
  billows = (width / 44.0).to_int_clamped(1, 100)
  span = width / F64(billows)
  var path = "M 0 0 H {width}"
  for index in reverse 0..billows {
    (left, sag) = (F64(index) * span, depth * (1.1 + 0.6 * scatter(seed, index)))
    end = if index == 0 { 0.0 } else { depth * 0.7 }
    path.add(" C {left + span * 0.85} {sag} {left + span * 0.15} {sag} {left} {end}")
  }

  path
}

// Two strands that cross and recross, like a ribbon turning over in the air.
fn twist(width: F64, depth: F64) -> Text {
  turns = (width / 64.0).to_int_clamped(1, 100)
  span = width / F64(turns)
  var out = "M 0 2", back = ""
  for index in 0..turns {
    (left, right) = (F64(index) * span, F64(index + 1) * span)
    (start, end) = (
      if index == 0 { 2.0 } else { depth * 0.3 },
      if index == turns - 1 { 2.0 } else { depth * 0.3 },
    )
    out.add(" C {left + span * 0.4} {depth} {right - span * 0.4} {depth * -0.1} {right} {end}")
    back = " C {right - span * 0.3} {depth * 0.8} {left + span * 0.3} {depth * -0.1} {left} {start}"
      + back
  }

  out + back
}

// Icicles hang under a ribbon, and here and there one has grown feathers.
fn crystals(width: F64, depth: F64, seed: Int) -> Text {
  var path = ""
  for index in 1..(width / 9.0).to_int_clamped(0, 1000) {
    length = depth * (0.15 + 0.7 * scatter(seed + 1, index).powi(2))
    x = F64(index) * 9.0 + 5.0 * scatter(seed + 2, index) - 1.0
    path.add("M {x.to_fixed(1)} 2 v {length.to_fixed(1)} ")
    if length > 11.0 { path.add("m -3 -3 l 3 -4 l 3 4 m -7 -4 l 4 -5 l 4 5 ") }
  }

  path
}
