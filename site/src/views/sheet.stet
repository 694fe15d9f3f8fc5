// The whole of a finished carol, a line at a time.
import ../encore
import ../rules/carol { Line }
import ../rules/keepsake { Keepsake }
import ../rules/pitch { Pitch, Voice }
import ../rules/score { Note, Score }
import ./words { Words }
import ./wren { Body }

const sheet_width = 400.0
const sheet_height = 200

fn height_of(note: Pitch) -> Int { 26 + 7 * (pitch.highest - note) }

// If it follows the singing, it scrolls to each line as that begins.
pub view Sheet(keepsake: Keepsake, follows_singing: Bool) {
  // How many beats have been sung back, if the singers are singing.
  live position = encore.now_ms.map(ms => F64(ms) / F64(keepsake.piece.carol().beat_ms))

  <ol class="sheet" tabindex="0" aria-label="The carol">
    for line in keepsake.piece.carol().lines key line.start {
      <Stave
        keepsake={keepsake}
        line={line}
        position={@position?.clamp(F64(line.start) - 1.0, F64(line.end))}
        follows_singing={follows_singing}
      />
    }
  </ol>
}

view Stave(keepsake: Keepsake, line: Line, position: F64?, follows_singing: Bool) {
  // Every line has the same scale, so that a longer note is longer wherever it is.
  live beat_width =
    sheet_width / F64(keepsake.piece.carol().lines.map(it => it.end - it.start).max() else 1)
  live beat = position?.floor().to_int_clamped() else line.end
  live is_current = line.start <= @beat < line.end
  live written = Score(keepsake.piece.carol())

  task keep_in_view {
    run while @is_current and follows_singing

    Window.scroll_into_view("line-{line.start}")
  }

  <li id="line-{line.start}" class.current={@is_current}>
    <svg viewBox="-12 0 {sheet_width + 24.0} {sheet_height}" aria-hidden="true">
      <g transform="translate({F64(-line.start) * @beat_width} 0)">
        for voice in Voice.all {
          <g class={voice.name}>
            for note in @written.notes(voice, line.start, line.end) key note.start {
              <Dots note={note} beat_width={@beat_width}/>
            }
            for note in keepsake.score.notes(voice, line.start, line.end) key note.start {
              <Bar note={note} beat_width={@beat_width} beat={@beat}/>
            }
          </g>
        }
        <Lanterns keepsake={keepsake} line={line} beat_width={@beat_width}/>
        if @is_current and position is some(beats) {
          <Playhead keepsake={keepsake} beat={@beat} x={beats * @beat_width}/>
        }
      </g>
    </svg>
    <Words line={line} beat={@beat}/>
  </li>
}

// The wren retraces its trail. A link has no trail, so there it follows the tune.
view Playhead(keepsake: Keepsake, beat: Int, x: F64) {
  live voice = keepsake.route?.trail[beat] else :soprano

  <g class="playhead" transform="translate({x} {height_of(keepsake.score.pitch(@voice, beat))})">
    <g transform="scale(0.55)"><Body wing={0.0}/></g>
  </g>
}

view Dots(note: Note, beat_width: F64) {
  <path
    class="written"
    d="M {F64(note.start) * beat_width} {height_of(note.pitch)} H {F64(note.end) * beat_width}"
  />
}

view Bar(note: Note, beat_width: F64, beat: Int) {
  <rect
    class="note"
    class.ahead={beat < note.start}
    class.sounding={note.start <= beat < note.end}
    x={F64(note.start) * beat_width}
    y={height_of(note.pitch) - 2}
    width={F64(note.end - note.start) * beat_width}
    height="4"
    rx="2"
  />
}

view Lanterns(keepsake: Keepsake, line: Line, beat_width: F64) {
  route = keepsake.route else return

  for lantern in keepsake.piece.carol().lanterns key lantern.beat {
    if not (line.start <= lantern.beat < line.end) { continue }
    <g
      class="spark"
      class.lit={route.lit.has(lantern)}
      transform="translate({(F64(lantern.beat) + 0.5) * beat_width} {height_of(lantern.pitch) - 8})"
    >
      <circle r="24" fill="url(#lamplight)"/>
      <path d="M -4.5 -4 L 0 -8 L 4.5 -4 L 3 5 H -3 Z"/>
    </g>
  }
}
