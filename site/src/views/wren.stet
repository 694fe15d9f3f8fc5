// The wren. It's drawn facing right, with its feet at the origin.
import ../game
import ../rules/pose

pub view Wren() {
  live stance = pose.pose(game.journey, game.stage)

  <g class="wren" transform="translate({game.stage.wren_x} {@stance.y.to_fixed(1)})">
    <g transform="scale({game.stage.zoom * 1.15})">
      <Halo weight={@stance.squat}/>
      <path class="legs" d="M -3 -8 v 7 h 4 M 3 -8 v 7 h 4"/>
      <g transform="translate(0 {4.0 * @stance.squat}) rotate({@stance.tilt} 0 -16) scale({1.0 + 0.14 * @stance.squat} 1)">
        <Body wing={@stance.wing}/>
      </g>
    </g>
  </g>
}

// The ring closes as the wren lingers, and the ribbon is pressed down when it's whole.
view Halo(weight: F64) {
  <radialGradient id="halo">
    <stop offset="0" stop-color="#ffe9c4" stop-opacity="0.4"/>
    <stop offset="1" stop-color="#ffe9c4" stop-opacity="0"/>
  </radialGradient>
  <circle cy="-18" r="46" fill="url(#halo)"/>
  <circle
    class="ring"
    r="29"
    transform="translate(0 -18) rotate(-90)"
    pathLength="100"
    stroke-dasharray="{(weight * 100.0).to_fixed(0)} 100"
    opacity={min(weight * 1.6, 1.0)}
  />
}

pub view Body(wing: F64) {
  <path class="dark" d="M -7 -15 Q -18 -22 -20 -36 Q -16 -39 -12 -37 Q -10 -28 -3 -23 Z"/>
  <path class="bars" d="M -18 -32 l 5 -2 M -16 -27 l 5 -2 M -13 -23 l 4 -2"/>
  <path
    class="back"
    d="M -13 -17 C -12 -25 -4 -26 0 -27 C 3 -35 16 -34 16 -24 C 16 -12 9 -5 0 -5 C -8 -5 -13 -10 -13 -17 Z"
  />
  <path
    class="breast"
    d="M 15.8 -22 C 15 -11 8 -5 0 -5 C -4 -5 -7 -6 -9 -8 C 2 -8 7 -21 15.8 -22 Z"
  />
  <path class="beak" d="M 15 -27 L 24 -25.5 L 15.5 -23.5 Z"/>
  <path class="brow" d="M 4 -28 Q 9 -31.5 13.5 -29"/>
  <circle class="eye" cx="10.5" cy="-26" r="1.7"/>
  <g transform="rotate({wing * 75.0} 3 -20)">
    <path class="dark" d="M 4 -20 C 0 -25 -10 -21 -15 -13 C -7 -9 5 -12 4 -20 Z"/>
    <path class="bars" d="M -2 -19 l 1 5 M -6 -17 l 1 4 M -10 -15 l 1 2"/>
  </g>
}
