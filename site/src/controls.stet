// What the keys do, and what holds Hop.
import browser
import ./conductor
import ./game { Phase }
import ./rules/keys { Command }

// The wren hops while anything holds Hop: one of its keys, or a mouse or finger on its button.
type Holder = key(place: Text) | pointer(id: Int)

var hop_holders = Set<Holder>()

pub live is_hop_held = not @hop_holders.is_empty()

// Call this for each key that comes down on the page.
pub fn press_key(event: KeyEvent) {
  if browser.event_of(event.handle)?.as<KeyboardEvent>() is some(key) { obey(key) }
}

// A key that's pressed in a dialog never reaches the page, so the window catches M on its way.
pub fn catch_mute_key() {
  // Keep to `is` here, and don't compare. Stet 56 builds `!= some(:mute)` as a test for none, which
  // lets other keys through in a real browser, though not in the simulated one.
  window.on_keydown(key => if command_in(key) is some(:mute) { obey(key) }, capture: true)
}

fn command_in(key: KeyboardEvent) -> Command? {
  if key.ctrl_key or key.meta_key or key.alt_key { return none }
  command = try keys.command_for(key.key, key.code)
  if is_allowed(command, game.phase) { command } else { none }
}

table is_allowed(command: Command, phase: Phase) -> Bool {
  _     | :walking                => true
  :mute | :paused or :finished(_) => true
  _     | _                       => false
}

fn obey(key: KeyboardEvent) {
  command = command_in(key) else return
  match command {
    :make(:hop) => hold_hop(:key(key.code))
    :make(move) => if not key.repeat { game.make(move) }
    :pause => if not key.repeat { game.pause() }
    :mute => if not key.repeat { conductor.toggle_mute() }
  }

  key.prevent_default()

  // Otherwise the page would also hear an M that the window has caught.
  key.stop_propagation()
}

fn hold_hop(holder: Holder) {
  game.make(:hop)
  @hop_holders.add(holder)
}

pub fn release_key(event: KeyEvent) { _ = @hop_holders.swap_remove(:key(event.code)) }

pub fn hold_hop_button(pointer: Int) { hold_hop(:pointer(pointer)) }

pub fn release_hop_button(pointer: Int) { _ = @hop_holders.swap_remove(:pointer(pointer)) }

// A new walk does this, and so does a pause, since a key that's let go in one may not be reported.
pub fn let_go_of_hop() { @hop_holders = Set() }
