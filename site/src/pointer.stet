// What the mouse or a finger has just done, anywhere in the page.
import browser
import ./picture/camera { Point }
import ./picture/ink

// A second click is part of a double one if it's within this many milliseconds and pixels.
const double_click_time = 500.0
const double_click_reach = 24.0

// The last click, if it was in a dialog or on the backdrop round one.
data DialogClick { dialog: HTMLDialogElement, place: Point, time: F64 }

var dialog_click: DialogClick? = none

// Whether the latest press is the rest of a double click whose first half closed a dialog.
pub var is_stray = false

// Where in the window the mouse is, and where it was before its latest move.
var mouse: Point? = none
pub var mouse_before: Point? = none

// These listeners hear each event before its target does.
pub fn listen() {
  document.on_pointermove(event => follow_mouse(event), capture: true)
  document.on_pointerdown(event => follow_mouse(event), capture: true)
  document.on_pointerdown(_ => @is_stray = false, capture: true)
  document.on_mousedown(event => if @is_stray { event.prevent_default() }, capture: true)
  document.on_click(event => hear_click(event), capture: true)

  // If the click has left its dialog open, then it's a key that may close it.
  document.on_keydown(
    _ => if @dialog_click?.dialog.is_connected == true { @dialog_click = none },
    capture: true,
  )
}

// Call this at `on.pointerdown` in the page, and in any dialog that can lie under another, since a
// dialog keeps its presses from the page. It goes by when the press was made, because a page that's
// opening a large cleft may be slow to hear of it.
pub fn press(event: prelude.PointerEvent) {
  @is_stray = @dialog_click is some(click)
    and not click.dialog.is_connected
    and event.time_stamp - click.time <= double_click_time
    and click.place.distance_to(ink.at(event.client_x, event.client_y)) <= double_click_reach
}

fn follow_mouse(event: browser.PointerEvent) {
  if event.pointer_type == "touch" { return }
  @mouse_before = @mouse
  @mouse = ink.at(event.client_x, event.client_y)
}

fn hear_click(event: browser.PointerEvent) {
  is_by_key = event.detail == 0
  if is_by_key { return }
  if @is_stray {
    event.stop_propagation()
    return
  }

  (place, time) = (ink.at(event.client_x, event.client_y), window.performance.now())
  @dialog_click =
    event.target_element?.closest("dialog").map(dialog => DialogClick { dialog, place, time })
}
