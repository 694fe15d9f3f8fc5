// A wren walks on the frozen breath of four singers, and bends their carol as it goes.
import ./game
import ./views/scene { Scene }

view Page() {
  <main class="dark" on.keydown={press(event)} on.keyup={release(event)}>
    <Scene/>
    if game.phase == :choosing {
      <button class="primary" autofocus on.click={game.begin(:silent_night)}>"Begin"</button>
    }
  </main>
}

fn press(event: KeyEvent) {
  if game.phase != :walking or event.ctrl or event.meta or event.alt { return }
  match event.code {
    "ArrowUp" | "KeyW" | "Space" => if not event.repeat { game.make(:spring) }
    "ArrowDown" | "KeyS" => if not event.repeat { game.make(:drop) }
    "ArrowRight" | "KeyD" => {
      game.make(:hop)
      game.hold_hop(true)
    }
    else => return
  }

  event.prevent_default()
}

fn release(event: KeyEvent) {
  if event.code is "ArrowRight" | "KeyD" { game.hold_hop(false) }
}
