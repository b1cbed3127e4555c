// The picture, in three layers. The backdrop and the walls are painted only when they change, and
// the snake is painted at every frame.
import browser
import extra/gestures
import ./double_click
import ./picture/backdrop
import ./picture/camera { Angle, Camera, Room, first_angle }
import ./picture/ink
import ./picture/marks
import ./picture/pose { Pose }
import ./picture/scene
import ./picture/walls
import ./play
import ./pointer
import ./rules/grid { Cell, Direction }

// A swing has about a third of its way left to go after this many milliseconds.
const swing_time = 95.0

pub var angle = first_angle(play.board.cavity)

task face_each_cleft {
  restart on play.cleft

  @angle = first_angle(play.board.cavity)
}

pub fn turn(yaw: F64, pitch: F64) {
  @angle = Angle { yaw: @angle.yaw + yaw, pitch: (@angle.pitch + pitch).clamp(0.25, 0.65) }
}

fn size_of(canvas: HTMLCanvasElement) -> (F64, F64) {
  (F64(canvas.client_width), F64(canvas.client_height))
}

// style.css lays out an empty element where no panel is, and the cavity is drawn to fit that.
fn free_room() -> Room {
  room = document.element("div#room")
  Room {
    left: F64(room.offset_left),
    ground: F64(room.offset_top),
    width: F64(room.offset_width),
    depth: F64(room.offset_height),
  }
}

fn current_camera() -> Camera { Camera.fit(play.board.cavity, @angle, free_room()) }

// The page's height also changes with what's on it, so this can't just wait for a resize.
fn paint_backdrop(canvas: HTMLCanvasElement) {
  loop {
    ((width, height), room) = (size_of(canvas), free_room())
    backdrop.draw(ink.fresh_pen(canvas) else return, width, height, room.ground, play.cleft.hue())
    while size_of(canvas) == (width, height) and free_room() == room {
      _ = await Window.next_frame()
    }
  }
}

fn paint_walls(canvas: HTMLCanvasElement) {
  loop {
    painted = (size_of(canvas), free_room(), @angle)
    walls.draw(
      ink.fresh_pen(canvas) else return,
      current_camera(),
      play.board.cavity,
      play.cleft.hue(),
    )
    while (size_of(canvas), free_room(), @angle) == painted { _ = await Window.next_frame() }
  }
}

fn paint_snake(canvas: HTMLCanvasElement) {
  var pose = Pose(play.board)
  var last_frame = await Window.next_frame()
  loop {
    now = await Window.next_frame()
    is_still = Window.matches_media("(prefers-reduced-motion: reduce)")
    pose.approach(
      play.board,
      if is_still { 1.0 } else { 1.0 - ((last_frame - now) / swing_time).exp() },
    )
    last_frame = now
    time = if is_still { 0.0 } else { now / 1000.0 }
    pen = ink.fresh_pen(canvas) else return
    scene.draw_snowfall(pen, size_of(canvas).0, free_room().ground, time)
    scene.draw(
      pen,
      current_camera(),
      play.board,
      play.outlook,
      play.sealed,
      play.choices,
      pose,
      time,
    )
  }
}

fn ring_under(event: PointerEvent) -> Direction? {
  marks.ring_near(ink.at(event.x, event.y), play.board, play.choices, current_camera())
}

// Both ends of the move are judged by the rings as they are now, so one that has appeared under the
// mouse doesn't count. Nor does one that's there when the page first hears of the mouse.
fn ring_entered(event: PointerEvent) -> Direction? {
  stage_corner = ink.at(event.client_x - event.x, event.client_y - event.y)
  before = (try pointer.mouse_before) - stage_corner
  ring = try ring_under(event)
  if marks.ring_near(before, play.board, play.choices, current_camera()) == ring {
    none
  } else {
    ring
  }
}

// Give this a key, so that it starts afresh for each cleft.
pub view Stage() {
  var pointers = gestures.Pointers()
  var is_on_ring = false
  var settled_at_press = List<Cell>()

  fn press(event: PointerEvent) {
    if event.button != 0 { return }
    @pointers.press(event)
    @settled_at_press = play.board.settled
  }

  // Dragging turns the view, and a mouse that moves onto a ring tries that twist.
  fn move(event: PointerEvent) {
    if @pointers.move(event) is some(motion) { turn(-motion.dx * 0.009, motion.dy * 0.004) }
    if @pointers.count() > 0 { return }
    if ring_entered(event) is some(direction) { play.aim(direction) }
    @is_on_ring = ring_under(event) is not none
  }

  fn lift(event: PointerEvent) {
    if not @pointers.lift(event) or double_click.is_stray { return }

    // A ring that has appeared since the press wasn't picked.
    if play.board.settled == @settled_at_press and ring_under(event) is some(direction) {
      play.aim(direction)
      play.make(:settle)
      @is_on_ring = false
    }
  }

  <div id="room"></div>
  <canvas class="backdrop" aria-hidden="true" on.mount={await paint_backdrop(element)}></canvas>
  <div
    class="stage"
    class.on-ring={@is_on_ring}
    on.pointerdown={press(event)}
    on.pointermove={move(event)}
    on.pointerup={lift(event)}
    on.pointercancel={@pointers.cancel(event)}
  >
    <canvas class="walls" aria-hidden="true" on.mount={await paint_walls(element)}></canvas>
    <canvas
      class="snake"
      role="img"
      aria-label="The snake in its cleft"
      on.mount={await paint_snake(element)}
    ></canvas>
  </div>
}
