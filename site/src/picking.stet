// All that decides when the mouse or a finger twists or settles a run: see `ring_entered` and
// `ring_picked`. Anything else that they do on the stage only turns the view.
import browser
import extra/gestures
import ./double_click
import ./picture/camera { Camera, Point }
import ./picture/ink
import ./picture/marks
import ./picture/space { center_of }
import ./play
import ./rules/board { Board }
import ./rules/choices { Choices }
import ./rules/grid { Cell, Direction }
import ./viewpoint

// Where in the window the mouse is, and where it was before its latest move.
var mouse: Point? = none
var mouse_before: Point? = none

// These listeners hear each event before its target does, even over a panel or a dialog.
task follow_the_mouse {
  document.on_pointermove(event => note_mouse(event), capture: true)
  document.on_pointerdown(event => note_mouse(event), capture: true)
}

fn note_mouse(event: browser.PointerEvent) {
  if event.pointer_type == "touch" { return }
  @mouse_before = @mouse
  @mouse = ink.at(event.client_x, event.client_y)
}

// The element that takes the pointer, with the picture in it.
pub view PickingArea(children: view()) {
  var pointers = gestures.Pointers()
  var is_on_ring = false
  var settled_at_press = List<Cell>()

  fn press(event: prelude.PointerEvent) {
    if event.button != 0 { return }
    @pointers.press(event)
    @settled_at_press = play.board.settled
  }

  fn move(event: prelude.PointerEvent) {
    if @pointers.move(event) is some(drag) { viewpoint.turn(-drag.dx * 0.009, drag.dy * 0.004) }
    if @pointers.count() > 0 { return }
    if ring_entered(event) is some(way) { play.aim(way) }
    @is_on_ring = ring_at(ink.at(event.x, event.y)) is not none
  }

  fn lift(event: prelude.PointerEvent) {
    is_click = @pointers.lift(event)
    if is_click and ring_picked(event, @settled_at_press) is some(way) {
      play.aim(way)
      play.make(:settle)
      @is_on_ring = false
    }
  }

  <div
    class="stage"
    class.on-ring={@is_on_ring}
    on.pointerdown={press(event)}
    on.pointermove={move(event)}
    on.pointerup={lift(event)}
    on.pointercancel={@pointers.cancel(event)}
  >
    children()
  </div>
}

// The ring that the mouse has just moved onto from outside, which twists the run to it. Both ends
// of the move are judged by the rings as they are now, so one that has appeared under the mouse
// doesn't count. Nor does one that's there when the page first hears of the mouse.
fn ring_entered(move: prelude.PointerEvent) -> Direction? {
  stage_corner = ink.at(move.client_x - move.x, move.client_y - move.y)
  before = (try @mouse_before) - stage_corner
  ring = try ring_at(ink.at(move.x, move.y))
  if ring_at(before) == ring { none } else { ring }
}

// The ring that a click or a tap has picked, which twists the run to it and settles that.
fn ring_picked(lift: prelude.PointerEvent, settled_at_press: [Cell]) -> Direction? {
  // The rest of a double click that closed a dialog was never meant for a ring.
  if double_click.is_stray { return none }

  // Nor was a press that came before these rings did.
  if play.board.settled != settled_at_press { return none }
  ring_at(ink.at(lift.x, lift.y))
}

fn ring_at(point: Point) -> Direction? {
  ring_near(point, play.board, play.choices, viewpoint.current_camera())
}

// The direction of the nearest ring, if one is close enough. A finger needs some 24 pixels.
fn ring_near(point: Point, board: Board, choices: Choices, camera: Camera) -> Direction? {
  // The last settled cube is where a ring has just been, so it takes the rest of a double tap.
  to_the_tip = camera.project(center_of(board.tip())).distance_to(point)
  reach = min(max(camera.scale * 0.34, 24.0), to_the_tip)
  close = choices.fitting.filter(run => marks.ring_center(camera, run).distance_to(point) <= reach)
  close.min_by(run => marks.ring_center(camera, run).distance_to(point))?.way
}
