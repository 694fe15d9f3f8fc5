// The last screen, where the carol is shown whole and sung back.
import icons { Icon }
import ../audio/recording
import ../game
import ../rules/keepsake { Keepsake }
import ../sharing
import ./buttons { AllCarolsButton, MuteButton, SingButton }
import ./sheet { Sheet }

pub view Finale(keepsake: Keepsake) {
  // A carol that came by a link is there to be heard first.
  live is_gift = keepsake.route is none

  // The footer is where the move buttons were, and the player may still be pressing those.
  var has_drawn_breath = false
  task draw_breath {
    await sleep(game.breath_before_encore)
    @has_drawn_breath = true
  }

  <div class="finale">
    <header>
      <AllCarolsButton/>
      <hgroup>
        <h1><bdi>{keepsake.piece.title()}</bdi>", " <i>"as the wren left it"</i></h1>
        <p role="status">{keepsake.summary()}</p>
      </hgroup>
      <MuteButton/>
    </header>
    <Sheet keepsake={keepsake} follows_singing={true}/>
    <p class="legend">"The dotted lines are the carol as it was written."</p>
    <footer inert={not @is_gift and not @has_drawn_breath}>
      <SingButton keepsake={keepsake} is_primary={@is_gift}/>
      <button class="outlined" on.click={sharing.copy_link(keepsake)}>
        <Icon name={icons.link}/>"Copy link"
      </button>
      <button
        class="outlined"
        aria-busy={recording.save.running}
        on.click={recording.save(keepsake)}
      >
        <Icon name={icons.download}/>"Save sound"
      </button>
      if keepsake.piece is :written(composition) {
        <button class="outlined" on.click={game.edit_carol(composition.draft)}>
          <Icon name={icons.feather}/>"Edit"
        </button>
      }
      <button class="outlined" on.click={game.begin(keepsake.piece)}>
        <Icon name={icons.bird}/>if @is_gift { "Walk this carol" } else { "Walk again" }
      </button>
      <button
        class="outlined"
        class.primary={not @is_gift}
        on.click={game.begin(keepsake.piece.next())}
      >
        "Next carol"<Icon name={icons.arrow_right}/>
      </button>
    </footer>
  </div>
}
