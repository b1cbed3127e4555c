// Drops the rest of a double click or tap whose first half has closed a dialog, so that it can't
// reach whatever lay under that. Such a press is *stray*.
import browser
import widgets/dialog
import ./picture/camera { Point }
import ./picture/ink

// A second click is part of a double one if it's within this many milliseconds and pixels.
const double_click_time = 500.0
const double_click_reach = 24.0

// The last click, if it was in a dialog or on the backdrop round one.
data DialogClick { dialog: HTMLDialogElement, place: Point, time: F64 }

var dialog_click: DialogClick? = none

// Whether the latest press is stray. Buttons never hear such a click, but the rings have to ask.
pub var is_stray = false

// The page's outermost element. It also guards any question that's asked in it.
pub view GuardedMain(children: view(), ...main) {
  <main on.mount={listen()} on.pointerdown={judge(event)} ...>children()</main>
}

// A dialog keeps its presses from the page, so one that can lie under another needs its own guard.
pub view GuardedDialog(on.close, children: view(), ...dialog) {
  <dialog.Dialog on.pointerdown={judge(event)} on.close={on.close()} ...>children()</dialog.Dialog>
}

// This goes by when the press was made, because a page that's opening a large cleft may be slow to
// hear of it. It can't be one of the listeners below, since in a test only a handler's event has
// that time on the page's clock.
fn judge(press: prelude.PointerEvent) {
  @is_stray = @dialog_click is some(click)
    and not click.dialog.is_connected
    and press.time_stamp - click.time <= double_click_time
    and click.place.distance_to(ink.at(press.client_x, press.client_y)) <= double_click_reach
}

// These listeners hear each event before its target does.
fn listen() {
  // A press that no guard hears, as on the notice of a failed save, is never stray.
  document.on_pointerdown(_ => @is_stray = false, capture: true)
  document.on_mousedown(event => if @is_stray { event.prevent_default() }, capture: true)
  document.on_click(event => hear_click(event), capture: true)

  // If the click has left its dialog open, then it's a key that may close it.
  document.on_keydown(
    _ => if @dialog_click?.dialog.is_connected == true { @dialog_click = none },
    capture: true,
  )
}

fn hear_click(event: browser.PointerEvent) {
  is_by_key = event.detail == 0
  if is_by_key { return }
  if @is_stray {
    event.stop_propagation()
    return
  }

  (place, time) = (ink.at(event.client_x, event.client_y), window.performance.now())
  @dialog_click =
    event.target_element?.closest("dialog").map(dialog => DialogClick { dialog, place, time })
}
