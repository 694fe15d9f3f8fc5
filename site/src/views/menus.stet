// The first screen, and the dialog that's shown while a walk is paused.
import icons { Icon }
import widgets/dialog
import ../game
import ../records
import ../rules/songbook { Song }
import ./tap { TapButton }

pub view Welcome() {
  <div class="welcome">
    <header>
      <h1>"Walking on the Carol"</h1>
      <p>
        "Steer a wren along the singers' frozen breath. Bend their notes to reach the lanterns, and they'll find a new harmony."
      </p>
      <HowToPlay/>
    </header>
    <nav aria-label="Carols">
      for song in Song.all { <SongButton song={song}/> }
      <button class="write outlined" on.click={game.open_editor()}>
        <Icon name={icons.feather}/>"Write a carol"
      </button>
    </nav>
  </div>
}

view SongButton(song: Song) {
  live is_first = song == :silent_night
  live caption = match records.best(song) {
    some(lit) => "Best: {lit} of {song.carol().lanterns.size} lanterns"
    none => song.difficulty
  }

  <button
    class="song outlined"
    class.first={@is_first}
    autofocus={@is_first}
    on.click={game.begin(:song(song))}
  >
    <Icon name={icons.play}/>
    <span><b>{song.title}</b><small>{@caption}</small></span>
  </button>
}

view HowToPlay() {
  <ul class="how">
    <li>
      <kbd><Icon name={icons.hourglass}/></kbd><span><b>"Linger"</b>" to press a ribbon down"</span>
    </li>
    <li><kbd>"↑"</kbd><span><b>"Spring"</b>" off to flick it up"</span></li>
    <li><kbd>"→"</kbd><span><b>"Hop"</b>" to leave it as it is"</span></li>
    <li><kbd>"↓"</kbd><span><b>"Drop"</b>" to the voice below"</span></li>
  </ul>
}

// A key that's still down from the walk mustn't close the dialog or press its button.
fn ignore_held_key(event: KeyEvent) {
  if event.repeat and event.key is "Escape" | "Enter" | " " { event.prevent_default() }
}

pub view PauseDialog() {
  <dialog.Dialog aria-label="Paused" on.close={game.resume()} on.keydown={ignore_held_key(event)}>
    <h2>"The singers are catching their breath"</h2>
    <HowToPlay/>
    <footer>
      <TapButton class="outlined" on.tap={game.leave()}>"All carols"</TapButton>
      <TapButton class="outlined" on.tap={game.begin(game.journey.piece)}>"Start over"</TapButton>
      <TapButton class="primary" autofocus on.tap={game.resume()}>"Walk on"</TapButton>
    </footer>
  </dialog.Dialog>
}
