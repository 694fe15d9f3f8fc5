// The last screen, where the carol is shown whole and sung back.
import icons { Icon }
import ../audio/recording
import ../encore
import ../game
import ../rules/keepsake { Keepsake }
import ../sharing
import ./hud { MuteButton }
import ./sheet { Sheet }

pub view Finale(keepsake: Keepsake) {
  // A carol that came by a link is there to be heard first.
  live is_gift = keepsake.route is none

  // The footer is where the move buttons were, and the player may still be pressing those.
  var has_drawn_breath = false
  task draw_breath {
    await sleep(game.breath_before_encore)
    @has_drawn_breath = true
  }

  <div class="finale">
    <header>
      <button class="icon ghost" aria-label="All carols" on.click={game.leave()}>
        <Icon name={icons.arrow_left}/>
      </button>
      <hgroup>
        <h1><bdi>{keepsake.piece.title()}</bdi>", " <i>"as the wren left it"</i></h1>
        <p role="status">{keepsake.summary()}</p>
      </hgroup>
      <MuteButton/>
    </header>
    <Sheet keepsake={keepsake} follows_singing={true}/>
    <p class="legend">"The dotted lines are the carol as it was written."</p>
    <footer inert={not @is_gift and not @has_drawn_breath}>
      <SingButton keepsake={keepsake} is_primary={@is_gift}/>
      <button on.click={sharing.copy_link(keepsake)}><Icon name={icons.link}/>"Copy link"</button>
      <button aria-busy={recording.save.running} on.click={recording.save(keepsake)}>
        <Icon name={icons.download}/>"Save sound"
      </button>
      if keepsake.piece is :written(composition) {
        <button on.click={game.edit_carol(composition.draft)}>
          <Icon name={icons.feather}/>"Edit"
        </button>
      }
      <button on.click={game.begin(keepsake.piece)}>
        <Icon name={icons.bird}/>if @is_gift { "Walk this carol" } else { "Walk again" }
      </button>
      <button class.primary={not @is_gift} on.click={game.begin(keepsake.piece.next())}>
        "Next carol"<Icon name={icons.arrow_right}/>
      </button>
    </footer>
  </div>
}

pub view SingButton(keepsake: Keepsake, is_primary: Bool) {
  <button
    class="sing"
    class.primary={is_primary}
    autofocus={is_primary}
    on.click={game.toggle_encore(keepsake)}
  >
    if encore.sing.running {
      <Icon name={icons.square}/>"Stop"
    } else {
      <Icon name={icons.play}/>"Sing it"
    }
  </button>
}
