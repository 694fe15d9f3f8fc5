// The four singers, who walk behind the wren, and the breath that rises from each to their ribbon.
import math { pi }
import ../game
import ../rules/carol { Vowel }
import ../rules/pitch { Voice }
import ../rules/pose

// `height` and `girth` stretch the same figure into four different people.
table Build | height: F64 | girth: F64 | coat: Literal | skin: Literal {
  broad     | 1.12        | 1.22       | "#4a3a86"     | "#a9714b"
  tall      | 1.2         | 0.94       | "#22558c"     | "#f0c5a0"
  round     | 1.0         | 1.08       | "#1f6a62"     | "#80512f"
  small     | 0.9         | 0.92       | "#923d68"     | "#e8b48c"
}

table build_of(voice: Voice) -> Build {
  :bass    => :broad
  :tenor   => :tall
  :alto    => :round
  :soprano => :small
}

// How wide and how tall a mouth is.
table mouth_for(vowel: Vowel) -> (F64, F64) {
  :a => (3.2, 4.4)
  :e => (3.6, 3.0)
  :i => (3.8, 1.9)
  :o => (2.6, 3.6)
  :u => (1.9, 2.3)
}

// The bass leads, so that the singers' breaths never cross on their way up.
fn stand_x(voice: Voice) -> F64 { F64(game.stage.wren_x) - spacing() * (F64(Int(voice)) + 0.8) }

fn spacing() -> F64 { min(62.0 * game.stage.zoom, F64(game.stage.wren_x) / 4.5) }

fn size_of(voice: Voice) -> F64 {
  min(game.stage.zoom, spacing() / 48.0) * build_of(voice).height
}

fn feet_y() -> F64 { F64(game.stage.ground) + 16.0 * game.stage.zoom }

pub view Plume(voice: Voice) {
  live x = stand_x(voice) + 9.0 * size_of(voice)
  live y = feet_y() - 66.0 * size_of(voice)
  live top = pose.footing(game.journey, game.stage, voice) + 2.0
  live end = F64(game.stage.wren_x)
  live bulge = 16.0 * game.stage.zoom
  live rise = "M {@x} {@y} C {@x + @bulge * 2.0} {@y - 10.0} {@x - @bulge} {@top} {@end} {@top}"

  <g class="plume {voice.name}">
    <path
      class="mist"
      d="{@rise} C {@x + @bulge} {@top + 8.0} {@x + @bulge * 3.0} {@y - 4.0} {@x} {@y} Z"
    />
    <path class="motes" d={@rise} stroke-dashoffset={game.position * -34.0}/>
  </g>
}

// The advice calls the singers by these names.
pub view NameTag(voice: Voice) {
  <text class="name {voice.name}" x={stand_x(voice)} y={feet_y() + 20.0}>{voice.name}</text>
}

pub view Singer(voice: Voice) {
  live build = build_of(voice)
  live stride = (game.position * pi / 2.0 + F64(Int(voice)) * 0.8).sin_full_range()

  <g
    class="singer {voice.name}"
    transform="translate({stand_x(voice)} {feet_y()}) scale({size_of(voice)})"
  >
    <ellipse class="shadow" rx="22" ry="3.5"/>
    <path
      class="boots"
      d="M -2 -14 L {-2.0 + 7.0 * @stride} -3 h 4 M 1 -14 L {1.0 - 7.0 * @stride} -3 h 4"
    />
    <g transform="translate(0 {1.5 * @stride.abs()})">
      <path
        fill={@build.coat}
        transform="scale({@build.girth} 1)"
        d="M -8 -60 C -15 -50 -17 -28 -18 -12 Q 0 -7 17 -12 C 16 -30 14 -50 8 -60 Z"
      />
      <path class="scarf" d="M -7 -58 Q -16 {-54.0 + 2.0 * @stride} -22 {-44.0 - 3.0 * @stride}"/>
      <Head voice={voice} vowel={game.vowel}/>
      <path class="scarf" d="M -8 -59 Q 0 -54 8 -58"/>
      <path class="book" d="M 9 -37 L 21 -39 L 25 -52 L 13 -50 Z"/>
      <path class="sleeve" d="M -2 -49 Q 0 -36 11 -39"/>
      <circle class="wool" cx="13" cy="-40" r="3.4"/>
    </g>
  </g>
}

view Head(voice: Voice, vowel: Vowel?) {
  live mouth = vowel.map(mouth_for) else (2.8, 0.7)

  <g transform="translate(1 -70) rotate(-14)">
    <circle r="11.5" fill={build_of(voice).skin}/>
    if voice == :bass {
      <path class="beard" d="M -11 1 Q -9 17 4 17 Q 13 13 11.5 2 Q 2 0 -4 5 Z"/>
    }
    <circle class="cheek" cx="-2" cy="2.5" r="2.8"/>
    <path class="eyes" d="M -1 -2 q 2 2 4 0 M 6.5 -2 q 1.7 2 3.4 0"/>
    <ellipse class="mouth" cx="5.5" cy="5" rx={@mouth.0 * 0.85} ry={@mouth.1 * 0.85}/>
    match voice {
      :bass => {
        <path class="felt" d="M -9 -8 L -10.5 -26 H 10.5 L 9 -8 H 15 V -5 H -15 V -8 Z"/>
        <path class="wool" d="M -9.3 -12 H 9.3 L 9 -8 H -9 Z"/>
      }
      :tenor => {
        <path class="wool" d="M -12.5 -4 C -13 -20 12 -20 12 -6 Z"/>
        <circle class="fur" cx="-2" cy="-18.5" r="4"/>
      }
      :alto => <path
        class="wool"
        d="M 13 -7 C 4 -20 -19 -15 -15 4 Q -13 11 -6 11 C -9 -2 -2 -8 13 -7 Z"
      />
      :soprano => {
        <path class="wool" d="M 12 -6 C 9 -20 -8 -24 -23 -11 Q -14 -12 -12 -3 Z"/>
        <circle class="fur" cx="-23" cy="-10" r="3.6"/>
      }
    }
  </g>
}
