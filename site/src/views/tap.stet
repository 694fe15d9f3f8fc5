// A button that takes a tap whatever other fingers are doing.
import browser

// A browser sends no click from when a second finger comes down until they've all been lifted.
var is_crowded = false

// A browser also gives a button any touch that's this many pixels outside it.
const reach = 16.0

// Call this for each pointer that comes down anywhere on the page.
pub fn notice_pointer(event: PointerEvent) {
  if not event.touch { return }
  @is_crowded = browser.event_of(event.handle)?.as<browser.PointerEvent>()?.is_primary == false
}

// If it can be held, a press is reported at once, with its pointer's id, and isn't a tap as well.
pub view TapButton(can_be_held: Bool = false, on.tap, on.hold: Int, children: view(), ...button) {
  var fingers = Set<Int>()

  // Whether the latest press has been acted on, so that a click which follows mustn't count again.
  var is_answered = false

  fn press(event: PointerEvent) {
    @is_answered = can_be_held and event.button == 0
    if @is_answered { on.hold(event.id) } else if event.touch { @fingers.add(event.id) }
  }

  fn lift(event: PointerEvent) {
    if not @fingers.swap_remove(event.id) or not @is_crowded { return }
    if -reach <= event.x <= event.width + reach and -reach <= event.y <= event.height + reach {
      @is_answered = true
      on.tap()
    }
  }

  <button
    ...
    on.pointerdown={press(event)}
    on.pointerup={lift(event)}
    on.pointercancel={_ = @fingers.swap_remove(event.id)}
    on.click={if event.click_count == 0 or not @is_answered { on.tap() }}
  >
    children()
  </button>
}
