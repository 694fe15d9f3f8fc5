// A wren walks on the frozen breath of four singers, and bends their carol as it goes.
import browser
import router
import site
import widgets/dialog
import widgets/toasts
import ./audio/speakers { Speakers, WebSpeakers }
import ./conductor
import ./drafts
import ./game
import ./rules/keys
import ./sharing
import ./views/editor { Editor }
import ./views/finale { Finale }
import ./views/hud { Hud }
import ./views/menus { PauseDialog, Welcome }
import ./views/scene { Scene }
import ./views/tap

const config = site.Config { base: "./" }

with Speakers = WebSpeakers {}

// Every note goes by way of the conductor, whose claims say which it may be.
claim never uses Speakers.sing except [conductor.conduct]

// A finished carol is kept only in the address, so nothing may write over that but the walk's end.
claim never uses router.replace except [sharing.put_in_address]

// Opening or walking a link leaves the draft alone. Only the editor and the Edit button change it.
claim never uses drafts.revise except [Editor]
claim never uses drafts.adopt except [game.edit_carol]

task check_link { sharing.warn_if_damaged() }

view Page() {
  <main
    class="dark"
    class.walking={game.phase is :walking | :paused}
    on.mount={window.on_keydown(key => mute_by_key(key), capture: true)}
    on.keydown={press(event)}
    on.keyup={game.release_hop(:key(event.code))}
    on.pointerdown={tap.notice_pointer(event)}
  >
    <Scene/>
    match game.phase {
      :choosing => <Welcome/>
      :writing => <Editor/>
      :walking | :paused => <Hud/>
      :finished(keepsake) => <Finale keepsake={keepsake}/>
    }
    if game.phase == :paused { <PauseDialog/> }
    <dialog.ConfirmDialog/>
    <toasts.ToastList/>
  </main>
}

fn press(event: KeyEvent) {
  if game.phase != :walking or event.ctrl or event.meta or event.alt { return }
  command = keys.command_for(event.key, event.code) else return
  match command {
    :make(:hop) => {
      game.make(:hop)
      game.hold_hop(:key(event.code))
    }
    :make(move) => if not event.repeat { game.make(move) }
    :pause => if not event.repeat { game.pause() }
    :mute => return
  }

  event.prevent_default()
}

// A key that's pressed in a dialog never reaches the page's handler, so the window listens for M.
fn mute_by_key(event: KeyboardEvent) {
  if game.phase is :choosing | :writing or event.ctrl_key or event.meta_key or event.alt_key {
    return
  }

  if keys.command_for(event.key, event.code) is not some(:mute) { return }
  if not event.repeat { conductor.toggle_mute() }
  event.prevent_default()

  // With nothing focused, Stet would send the key on to <main>, and it would be heard here again.
  event.stop_propagation()
}
