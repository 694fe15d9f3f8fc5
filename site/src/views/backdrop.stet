// The night sky, the forest and the lane.
import ../game
import ./scatter { scatter }

// Each layer of the landscape repeats after this distance.
const tile = 1400.0

const far_hills = "M 0 9 V -110 C 130 -110 200 -215 330 -205 S 520 -95 660 -115 S 850 -255 1000 -235 S 1260 -110 1401 -110 V 9 Z"
const near_hills = "M 0 9 V -50 C 160 -50 240 -95 400 -88 S 640 -28 820 -40 S 1020 -92 1150 -84 S 1300 -50 1401 -50 V 9 Z"
const drifts = "M 0 900 V -4 C 150 -4 200 -18 360 -14 S 600 4 760 -4 S 1000 -20 1140 -12 S 1300 -4 1401 -4 V 900 Z"

// The sky never scrolls, so it's kept out of the picture that's redrawn on every frame. The aurora
// brightens with `glow`, from 0 to 1.
pub view Sky(glow: F64) {
  <div class="sky" aria-hidden="true">
    <svg viewBox="0 0 1600 900" preserveAspectRatio="xMidYMin slice">
      for index in 0..170 {
        <circle
          cx={1600.0 * scatter(1, index)}
          cy={760.0 * scatter(2, index).powi(2)}
          r={0.5 + 1.1 * scatter(3, index).powi(3)}
          opacity={0.25 + 0.6 * scatter(4, index)}
        />
      }
    </svg>
    <div class="aurora" style.opacity={0.25 + 0.75 * glow}></div>
    <div class="moon"></div>
  </div>
}

pub view Snowfall() {
  <div class="snowfall far" aria-hidden="true"></div>
  <div class="snowfall" aria-hidden="true"></div>
}

pub view Landscape() {
  <linearGradient id="lane" x2="0" y2="200" gradientUnits="userSpaceOnUse">
    <stop offset="0" stop-color="#5a72ad"/>
    <stop offset="0.12" stop-color="#34487f"/>
    <stop offset="0.7" stop-color="#151f47"/>
  </linearGradient>
  <Layer speed={0.06}><path class="far-hills" d={far_hills}/></Layer>
  <Layer speed={0.15}>
    <path class="near-hills" d={near_hills}/>
    <path class="far-pines" d={pines(5, 64, 42.0, -24.0)}/>
  </Layer>
  <Layer speed={0.4}><path class="near-pines" d={pines(9, 20, 92.0, 0.0)}/></Layer>
  <Layer speed={1.0}><path fill="url(#lane)" d={drifts}/></Layer>
}

// Repeats its children along the ground. They move at `speed` times the speed of the ribbons.
view Layer(speed: F64, children: view()) {
  live span = tile * game.stage.zoom
  live shift = (game.position * F64(game.stage.beat_width) * speed).floor_mod(@span)
  live copies = (F64(game.stage.width) / @span).to_int_clamped(0, 100) + 2

  <g transform="translate({(-@shift).to_fixed(1)} {game.stage.ground}) scale({game.stage.zoom})">
    for index in 0..@copies {
      <g transform="translate({F64(index) * tile} 0)">children()</g>
    }
  </g>
}

fn pines(seed: Int, count: Int, tallest: F64, base: F64) -> Text {
  var path = ""
  for index in 0..count {
    x = 40.0 + (tile - 80.0) * scatter(seed, index)
    unit = tallest * (0.5 + 0.5 * scatter(seed + 1, index)) / 12.0
    path.add("M {x} {base - 12.0 * unit}")
    for (across, down) in pine_outline { path.add(" l {across * unit} {down * unit}") }
    path.add(" Z ")
  }

  path
}

// The strokes that go round a pine, clockwise from its tip.
const pine_outline = [
  (1.5, 4.0), (-0.8, -0.2), (1.7, 4.0), (-1.0, -0.2), (2.0, 4.4), (-6.8, 0.0),
  (2.0, -4.4), (-1.0, 0.2), (1.7, -4.0), (-0.8, 0.2),
]
