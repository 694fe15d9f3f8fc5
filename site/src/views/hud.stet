// What's shown over the picture during a walk.
import icons { Icon }
import ../conductor
import ../game
import ../rules/advice
import ../rules/walk { Move }
import ./words { Words }

pub view Hud() {
  live carol = game.journey.song.carol()

  // No syllable is lit until the first note is heard.
  live heard = if game.journey.now_ms < 0 { -1 } else { game.journey.beat() }

  // A click mustn't move the focus to a button, or Space would press that in place of springing.
  <div class="hud" on.mousedown.prevent={}>
    <header>
      <div class="tally">
        <h1>{game.journey.song.title}</h1>
        <p>
          <Icon name={icons.flame}/>
          "{game.journey.lightings.size} of {@carol.lanterns.size} lanterns"
        </p>
      </div>
      <p class="advice" role="status">{advice.advise(game.journey)}</p>
      <div class="tools" on.keydown.space={event.stop_propagation()}>
        <MuteButton/>
        <button class="icon ghost" aria-label="Pause" on.click={game.pause()}>
          <Icon name={icons.pause}/>
        </button>
      </div>
    </header>
    <footer>
      <div class="lyric">
        <Words line={@carol.line_at(@heard)} beat={@heard}/>
      </div>
      <div class="moves" on.keydown.space={event.stop_propagation()}>
        <MoveButton move={:drop} label="Drop" effect="to the voice below">
          <Icon name={icons.arrow_down}/>
        </MoveButton>
        <MoveButton move={:hop} label="Hop" effect="to stay light">
          <Icon name={icons.arrow_right}/>
        </MoveButton>
        <MoveButton move={:spring} label="Spring" effect="and flick it up">
          <Icon name={icons.arrow_up}/>
        </MoveButton>
      </div>
    </footer>
  </div>
}

pub view MuteButton() {
  <button
    class="icon ghost"
    aria-label={if conductor.is_muted { "Unmute" } else { "Mute" }}
    on.click={conductor.toggle_mute()}
  >
    <Icon name={if conductor.is_muted { icons.volume_x } else { icons.volume_2 }}/>
  </button>
}

view MoveButton(move: Move, label: Str, effect: Str, children: view()) {
  <button
    class="move"
    class.flying={game.journey.flight?.move == move}
    aria-label={label}
    on.click={game.make(move)}
  >
    <kbd>children()</kbd>
    <span>{label}<small>{effect}</small></span>
  </button>
}
