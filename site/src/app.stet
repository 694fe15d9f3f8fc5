// A wren walks on the frozen breath of four singers, and bends their carol as it goes.
import router
import site
import widgets/dialog
import widgets/toasts
import ./audio/speakers { Speakers, WebSpeakers }
import ./conductor
import ./controls
import ./drafts
import ./game
import ./sharing
import ./views/editor { Editor }
import ./views/finale { Finale }
import ./views/hud { Hud }
import ./views/menus { PauseDialog, Welcome }
import ./views/scene { Scene }
import ./views/tap

const config = site.Config { base: "./" }

with Speakers = WebSpeakers {}

// Every note goes by way of the conductor, whose claims say which it may be.
claim never uses Speakers.sing except [conductor.conduct]

// A finished carol is kept only in the address, so nothing may write over that but the walk's end.
claim never uses router.replace except [sharing.put_in_address]

// Opening or walking a link leaves the draft alone. Only the editor and the Edit button change it.
claim never uses drafts.revise except [Editor]
claim never uses drafts.adopt except [game.edit_carol]

task check_link { sharing.warn_if_damaged() }

view Page() {
  <main
    class="dark"
    class.walking={game.phase is :walking | :paused}
    on.mount={controls.catch_mute_key()}
    on.keydown={controls.press_key(event)}
    on.keyup={controls.release_key(event)}
    on.pointerdown={tap.notice_pointer(event)}
  >
    <Scene/>
    match game.phase {
      :choosing => <Welcome/>
      :writing => <Editor/>
      :walking | :paused => <Hud/>
      :finished(keepsake) => <Finale keepsake={keepsake}/>
    }
    if game.phase == :paused { <PauseDialog/> }
    <dialog.ConfirmDialog/>
    <toasts.ToastList/>
  </main>
}
