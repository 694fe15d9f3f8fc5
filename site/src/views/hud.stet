// What's shown over the picture during a walk.
import icons { Icon }
import ../conductor
import ../game
import ../rules/advice
import ../rules/walk { Move }
import ./tap { TapButton }
import ./words { Words }

pub view Hud() {
  live carol = game.journey.piece.carol()

  // No syllable is lit until the first note is heard.
  live heard = if game.journey.now_ms < 0 { -1 } else { game.journey.beat() }
  live line = @carol.line_at(@heard)

  // A click mustn't move the focus to a button, or Space would press that in place of springing.
  <div class="hud" on.mousedown.prevent={}>
    <header>
      <div class="tally">
        <h1>{game.journey.piece.title()}</h1>
        <p>
          <Icon name={icons.flame}/>
          "{game.journey.lightings.size} of {@carol.lanterns.size} lanterns"
        </p>
      </div>
      <p class="advice" role="status">{advice.advise(game.journey)}</p>
      <div class="tools" on.keydown.space={event.stop_propagation()}>
        <MuteButton/>
        <TapButton class="icon ghost" aria-label="Pause" on.tap={game.pause()}>
          <Icon name={icons.pause}/>
        </TapButton>
      </div>
    </header>
    <footer>
      <div class="lyric" class.long={@line.syllables.sum(it => it.spelling().char_count()) > 80}>
        <Words line={@line} beat={@heard}/>
      </div>
      <div class="moves" on.keydown.space={event.stop_propagation()}>
        <MoveButton move={:drop} label="Drop" effect="to the voice below">
          <Icon name={icons.arrow_down}/>
        </MoveButton>
        <HopButton/>
        <MoveButton move={:spring} label="Spring" effect="and flick it up">
          <Icon name={icons.arrow_up}/>
        </MoveButton>
      </div>
    </footer>
  </div>
}

pub view MuteButton() {
  <TapButton
    class="icon ghost"
    aria-label={if conductor.is_muted { "Unmute" } else { "Mute" }}
    on.tap={conductor.toggle_mute()}
  >
    <Icon name={if conductor.is_muted { icons.volume_x } else { icons.volume_2 }}/>
  </TapButton>
}

view MoveButton(move: Move, label: Str, effect: Str, children: view()) {
  <TapButton
    class="move"
    class.flying={game.journey.flight?.move == move}
    aria-label={label}
    on.contextmenu.prevent={}
    on.tap={game.make(move)}
  >
    <kbd>children()</kbd>
    <span>{label}<small>{effect}</small></span>
  </TapButton>
}

// This one can be held, so it hops as it goes down, and not again for the click that follows.
view HopButton() {
  var is_made_on_press = false

  fn press(event: PointerEvent) {
    @is_made_on_press = event.button == 0
    if not @is_made_on_press { return }
    game.make(:hop)
    game.hold_hop(:pointer(event.id))
  }

  // With a handler for its moves, the button hears a pointer that's let go somewhere else.
  <button
    class="move"
    class.flying={game.journey.flight?.move == :hop}
    aria-label="Hop"
    on.pointerdown={press(event)}
    on.pointermove={}
    on.pointerup={game.release_hop(:pointer(event.id))}
    on.pointercancel={game.release_hop(:pointer(event.id))}
    on.contextmenu.prevent={}
    on.click={if event.click_count == 0 or not @is_made_on_press { game.make(:hop) }}
  >
    <kbd><Icon name={icons.arrow_right}/></kbd>
    <span>"Hop"<small>"to stay light"</small></span>
  </button>
}
