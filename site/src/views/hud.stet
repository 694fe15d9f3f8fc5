// What's shown over the picture during a walk.
import icons { Icon }
import ../conductor
import ../game
import ../rules/advice
import ../rules/walk { Move }
import ./words { Words }

pub view Hud() {
  live carol = game.journey.piece.carol()

  // No syllable is lit until the first note is heard.
  live heard = if game.journey.now_ms < 0 { -1 } else { game.journey.beat() }
  live line = @carol.line_at(@heard)

  // A click mustn't move the focus to a button, or Space would press that in place of springing.
  <div class="hud" on.mousedown.prevent={}>
    <header>
      <div class="tally">
        <h1>{game.journey.piece.title()}</h1>
        <p>
          <Icon name={icons.flame}/>
          "{game.journey.lightings.size} of {@carol.lanterns.size} lanterns"
        </p>
      </div>
      <p class="advice" role="status">{advice.advise(game.journey)}</p>
      <div class="tools" on.keydown.space={event.stop_propagation()}>
        <MuteButton/>
        <button class="icon ghost" aria-label="Pause" on.click={game.pause()}>
          <Icon name={icons.pause}/>
        </button>
      </div>
    </header>
    <footer>
      <div class="lyric" class.long={@line.syllables.sum(it => it.spelling().char_count()) > 80}>
        <Words line={@line} beat={@heard}/>
      </div>
      <div class="moves" on.keydown.space={event.stop_propagation()}>
        <MoveButton move={:drop} label="Drop" effect="to the voice below">
          <Icon name={icons.arrow_down}/>
        </MoveButton>
        <MoveButton move={:hop} label="Hop" effect="to stay light">
          <Icon name={icons.arrow_right}/>
        </MoveButton>
        <MoveButton move={:spring} label="Spring" effect="and flick it up">
          <Icon name={icons.arrow_up}/>
        </MoveButton>
      </div>
    </footer>
  </div>
}

pub view MuteButton() {
  <button
    class="icon ghost"
    aria-label={if conductor.is_muted { "Unmute" } else { "Mute" }}
    on.click={conductor.toggle_mute()}
  >
    <Icon name={if conductor.is_muted { icons.volume_x } else { icons.volume_2 }}/>
  </button>
}

view MoveButton(move: Move, label: Str, effect: Str, children: view()) {
  // A move that's made as its button goes down isn't made again by the click that follows.
  var is_made_on_press = false

  // Hop can be held. A second finger gets no click, so meanwhile the others can't wait for one.
  fn press(event: PointerEvent) {
    is_second_finger = event.touch and game.hop_holders.any(holder => holder != :keyboard)
    @is_made_on_press = event.button == 0 and (move == :hop or is_second_finger)
    if not @is_made_on_press { return }
    game.make(move)
    if move == :hop { game.hold_hop(:pointer(event.id)) }
  }

  // With a handler for its moves, the button hears a pointer that's let go somewhere else.
  <button
    class="move"
    class.flying={game.journey.flight?.move == move}
    aria-label={label}
    on.pointerdown={press(event)}
    on.pointermove={}
    on.pointerup={game.release_hop(:pointer(event.id))}
    on.pointercancel={game.release_hop(:pointer(event.id))}
    on.contextmenu.prevent={}
    on.click={if event.click_count == 0 or not @is_made_on_press { game.make(move) }}
  >
    <kbd>children()</kbd>
    <span>{label}<small>{effect}</small></span>
  </button>
}
