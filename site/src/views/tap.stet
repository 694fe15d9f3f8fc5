// A button that takes a tap whatever other fingers are doing.
import browser

// A browser sends no click from when a second finger comes down until they've all been lifted.
var is_crowded = false

// A browser also gives a button any touch that's this many pixels outside it.
const reach = 16.0

// Call this for each pointer that comes down anywhere on the page.
pub fn notice_pointer(event: PointerEvent) {
  if not event.touch { return }
  @is_crowded = browser.event_of(event.handle)?.as<browser.PointerEvent>()?.is_primary == false
}

pub view TapButton(on.tap, children: view(), ...button) {
  var fingers = Set<Int>()

  // If some browser does send the click, it mustn't count again.
  var is_answered = false

  fn press(event: PointerEvent) {
    @is_answered = false
    if event.touch { @fingers.add(event.id) }
  }

  fn lift(event: PointerEvent) {
    if not @fingers.swap_remove(event.id) or not @is_crowded { return }
    if -reach <= event.x <= event.width + reach and -reach <= event.y <= event.height + reach {
      @is_answered = true
      on.tap()
    }
  }

  <button
    ...
    on.pointerdown={press(event)}
    on.pointerup={lift(event)}
    on.pointercancel={_ = @fingers.swap_remove(event.id)}
    on.click={if event.click_count == 0 or not @is_answered { on.tap() }}
  >
    children()
  </button>
}
