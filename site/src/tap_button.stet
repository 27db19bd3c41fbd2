// A button for a game that's played with two thumbs.
import browser

// A finger may roll this many pixels off a button, and still have tapped it.
const roll = 12.0

fn is_on(touch: Touch, button: HTMLElement) -> Bool {
  box = button.get_bounding_client_rect()
  box.left - roll <= touch.client_x <= box.right + roll
    and box.top - roll <= touch.client_y <= box.bottom + roll
}

// A browser sends no click for a tap that has shared the screen with another finger. A lone tap is
// still left to its click, so that the page can drop the second half of a double tap.
pub view TapButton(on.press, children: view(), ...button) {
  var has_company = false

  fn lift(event: TouchEvent, button: HTMLElement) {
    if not @has_company { return }

    // If some browser does send one, the tap mustn't count twice.
    event.prevent_default()
    if event.changed_touches.any(touch => is_on(touch, button)) { on.press() }
  }

  fn watch_fingers(button: HTMLElement) {
    document.on_touchstart(event => @has_company = event.touches.size > 1)
    button.on_touchend(event => lift(event, button))
  }

  <button ... on.click={on.press()} on.mount={watch_fingers(element)}>children()</button>
}
