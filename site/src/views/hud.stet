// What's shown over the picture during a walk.
import icons { Icon }
import ../controls
import ../game
import ../rules/advice
import ../rules/walk { Move }
import ./buttons { MuteButton }
import ./tap { TapButton }
import ./words { Words }

pub view Hud() {
  live carol = game.journey.piece.carol()

  // No syllable is lit until the first note is heard.
  live heard = if game.journey.now_ms < 0 { -1 } else { game.journey.beat() }
  live line = @carol.line_at(@heard)

  // A click doesn't move the focus to a button, where Enter would press it again.
  <div class="hud" on.mousedown.prevent={}>
    <header>
      <div class="tally">
        <h1>{game.journey.piece.title()}</h1>
        <p>
          <Icon name={icons.flame}/>
          "{game.journey.lightings.size} of {@carol.lanterns.size} lanterns"
        </p>
      </div>
      <p class="advice" role="status">{advice.advise(game.journey)}</p>
      <div class="tools">
        <MuteButton/>
        <TapButton class="icon ghost" aria-label="Pause" on.tap={game.pause()}>
          <Icon name={icons.pause}/>
        </TapButton>
      </div>
    </header>
    <footer>
      <div class="lyric" class.long={@line.syllables.sum(it => it.spelling().char_count()) > 80}>
        <Words line={@line} beat={@heard}/>
      </div>
      <div class="moves">
        <MoveButton move={:drop} label="Drop" effect="to the voice below">
          <Icon name={icons.arrow_down}/>
        </MoveButton>
        <HopButton/>
        <MoveButton move={:spring} label="Spring" effect="and flick it up">
          <Icon name={icons.arrow_up}/>
        </MoveButton>
      </div>
    </footer>
  </div>
}

view MoveButton(move: Move, label: Str, effect: Str, on.hold: Int, children: view(), ...TapButton) {
  <TapButton
    ...
    class="move"
    class.flying={game.journey.flight?.move == move}
    aria-label={label}
    can_be_held={move == :hop}
    on.contextmenu.prevent={}
    on.tap={game.make(move)}
    on.hold={on.hold(value)}
  >
    <kbd>children()</kbd>
    <span>{label}<small>{effect}</small></span>
  </TapButton>
}

view HopButton() {
  // With a handler for its moves, the button hears a pointer that's let go somewhere else.
  <MoveButton
    move={:hop}
    label="Hop"
    effect="to stay light"
    on.hold={controls.hold_hop_button(value)}
    on.pointermove={}
    on.pointerup={controls.release_hop_button(event.id)}
    on.pointercancel={controls.release_hop_button(event.id)}
  >
    <Icon name={icons.arrow_right}/>
  </MoveButton>
}
