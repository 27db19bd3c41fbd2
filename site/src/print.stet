// The part of a plate's page in which the plate is zoomed and dragged.
import browser
import extra/zoomable { Zoom, Zoomable }

// Zoomable has to see a pointer move this many pixels, or it takes two quick drags for a double
// tap.
const tap_slack = 12.0

// How far down the window the scrolling has followed a pointer.
data Grip { y: F64, is_drag: Bool = false }

// Zoomable moves a picture within its frame, but in an upright window the frame itself may be too
// tall, and scroll. So a drag scrolls first. Zoomable measures from the frame, so it gets the rest.
pub view Print(children: view(), ...div) {
  var zoom = Zoom.new()
  var grip: Grip? = none

  fn take_hold(event: browser.PointerEvent) {
    is_on_plate = event.target_element?.closest(".zoomable-frame") is not none

    // The browser does the scrolling for a finger until the plate is zoomed, and a pinch needs
    // none.
    is_ours = event.is_primary and (event.pointer_type != "touch" or @zoom.scale > 1.0)
    @grip = if is_on_plate and is_ours and event.button == 0 {
      Grip { y: event.client_y }
    } else {
      none
    }
  }

  fn follow(pane: HTMLElement, y: F64) {
    held = @grip else return
    slack = if held.is_drag { 0.0 } else { (y - held.y).clamp(-tap_slack, tap_slack) }

    // A pane scrolls by whole pixels, so what's left over waits for the next move.
    step = (y - held.y - slack).round()
    pane.scroll_by(0, -step)
    @grip = Grip { y: held.y + step, is_drag: held.is_drag or step != 0.0 }
  }

  fn scroll_with_drags(pane: HTMLElement) {
    pane.on_pointerdown(event => take_hold(event), capture: true)
    pane.on_pointermove(event => follow(pane, event.client_y), capture: true)
  }

  <div
    ...
    on.mount={scroll_with_drags(element)}
    on.pointerup={@grip = none}
    on.pointercancel={@grip = none}
  >
    <Zoomable label="The engraving" zoom={edit @zoom}>children()</Zoomable>
  </div>
}
