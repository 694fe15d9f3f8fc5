// The lanterns, and the cottages that wake when they're lit.
import ../game
import ../rules/carol { Lantern }

pub view LampPaints() {
  <radialGradient id="lamplight">
    <stop offset="0" stop-color="#ffd98f" stop-opacity="0.85"/>
    <stop offset="0.3" stop-color="#ffb050" stop-opacity="0.3"/>
    <stop offset="1" stop-color="#ff9a3c" stop-opacity="0"/>
  </radialGradient>
  <linearGradient id="cord" x2="0" y2="1">
    <stop offset="0" stop-color="#d9a860" stop-opacity="0"/>
    <stop offset="1" stop-color="#d9a860" stop-opacity="0.7"/>
  </linearGradient>
}

pub fn middle_x(lantern: Lantern) -> F64 { (F64(lantern.beat) + 0.5) * F64(game.stage.beat_width) }

// The perch under a lantern shows the height that a ribbon needs, and turns solid once one has it.
pub view Lamp(lantern: Lantern) {
  live y = game.stage.y(lantern.pitch)
  live reach = F64(game.stage.beat_width) * 0.5
  live is_lit = game.journey.is_lit(lantern)

  <g
    class="lantern"
    class.lit={@is_lit}
    class.missed={not @is_lit and lantern.beat < game.journey.beat()}
    class.reached={game.journey.score.reaches(lantern)}
    transform="translate({middle_x(lantern)} {@y})"
  >
    <path class="perch" d="M {-@reach} 1 H {@reach}"/>
    <g transform="scale({game.stage.zoom}) translate(0 -21)">
      <rect x="-0.6" y="-176" width="1.2" height="150" fill="url(#cord)"/>
      <circle class="light" r="120" fill="url(#lamplight)"/>
      if @is_lit { <circle class="burst" r="90"/> }
      <path class="glass" d="M -11 -11 H 11 L 8 13 H -8 Z"/>
      <path class="flame" d="M 0 -7 C 5 0 6 9 0 9 C -6 9 -5 0 0 -7 Z"/>
      <path class="brass" d="M -14 -11 L -3 -20 H 3 L 14 -11 Z M -10 13 H 10 V 16 H -10 Z"/>
      <circle class="loop" cy="-23" r="3"/>
    </g>
  </g>
}

pub view Cottage(x: F64, size: F64, is_awake: Bool) {
  <g
    class="cottage"
    class.awake={is_awake}
    transform="translate({x} {game.stage.ground}) scale({size})"
  >
    <ellipse class="spill" cy="-8" rx="110" ry="52" fill="url(#lamplight)"/>
    <path class="walls" d="M -38 6 V -30 H 38 V 6 Z M 16 -44 V -64 H 25 V -44 Z"/>
    <path class="roof" d="M -46 -27 L -28 -55 H 28 L 46 -27 Q 30 -23 16 -27 T -16 -26 T -46 -27 Z"/>
    <path
      class="panes"
      d="M -29 -18 h 13 v 13 h -13 Z M 16 -18 h 13 v 13 h -13 Z M -6 6 V -13 a 6 6 0 0 1 12 0 V 6 Z"
    />
    <path class="frames" d="M -22.5 -18 v 13 M -29 -11.5 h 13 M 22.5 -18 v 13 M 16 -11.5 h 13"/>
  </g>
}
