// Where the mouse has just been, anywhere in the page.
import browser
import ./picture/camera { Point }
import ./picture/ink

// Where in the window the mouse is, and where it was before its latest move.
var mouse: Point? = none
pub var mouse_before: Point? = none

// These listeners hear each event before its target does.
task listen {
  document.on_pointermove(event => follow_mouse(event), capture: true)
  document.on_pointerdown(event => follow_mouse(event), capture: true)
}

fn follow_mouse(event: browser.PointerEvent) {
  if event.pointer_type == "touch" { return }
  @mouse_before = @mouse
  @mouse = ink.at(event.client_x, event.client_y)
}
