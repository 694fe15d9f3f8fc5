// The buttons that several screens have.
import icons { Icon }
import ../conductor
import ../encore
import ../game
import ../rules/keepsake { Keepsake }
import ./tap { TapButton }

pub view AllCarolsButton() {
  <button class="icon ghost" aria-label="All carols" on.click={game.leave()}>
    <Icon name={icons.arrow_left}/>
  </button>
}

pub view MuteButton() {
  <TapButton
    class="icon ghost"
    aria-label={if conductor.is_muted { "Unmute" } else { "Mute" }}
    on.tap={conductor.toggle_mute()}
  >
    <Icon name={if conductor.is_muted { icons.volume_x } else { icons.volume_2 }}/>
  </TapButton>
}

// It's disabled if there's no carol to sing.
pub view SingButton(keepsake: read Keepsake?, is_primary: Bool = false) {
  <button
    class="outlined"
    class.primary={is_primary}
    autofocus={is_primary}
    disabled={keepsake is none}
    on.click={if keepsake is some(carol) { game.toggle_encore(carol) }}
  >
    if encore.sing.running {
      <Icon name={icons.square}/>"Stop"
    } else {
      <Icon name={icons.play}/>"Sing it"
    }
  </button>
}
