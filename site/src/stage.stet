// The picture, in three layers. The backdrop and the walls are painted only when they change, and
// the snake is painted at every frame.
import browser
import ./picking { PickingArea }
import ./picture/backdrop
import ./picture/ink
import ./picture/pose { Pose }
import ./picture/scene
import ./picture/walls
import ./play
import ./viewpoint { current_camera, free_room }

// A swing has about a third of its way left to go after this many milliseconds.
const swing_time = 95.0

fn size_of(canvas: HTMLCanvasElement) -> (F64, F64) {
  (F64(canvas.client_width), F64(canvas.client_height))
}

// The page's height also changes with what's on it, so this can't just wait for a resize.
fn paint_backdrop(canvas: HTMLCanvasElement) {
  loop {
    ((width, height), room) = (size_of(canvas), free_room())
    backdrop.draw(ink.fresh_pen(canvas) else return, width, height, room.ground, play.cleft.hue())
    while size_of(canvas) == (width, height) and free_room() == room {
      _ = await Window.next_frame()
    }
  }
}

fn paint_walls(canvas: HTMLCanvasElement) {
  loop {
    painted = (size_of(canvas), free_room(), viewpoint.angle)
    walls.draw(
      ink.fresh_pen(canvas) else return,
      current_camera(),
      play.board.cavity,
      play.cleft.hue(),
    )
    while (size_of(canvas), free_room(), viewpoint.angle) == painted {
      _ = await Window.next_frame()
    }
  }
}

fn paint_snake(canvas: HTMLCanvasElement) {
  var pose = Pose(play.board)
  var last_frame = await Window.next_frame()
  loop {
    now = await Window.next_frame()
    is_still = Window.matches_media("(prefers-reduced-motion: reduce)")
    pose.approach(
      play.board,
      if is_still { 1.0 } else { 1.0 - ((last_frame - now) / swing_time).exp() },
    )
    last_frame = now
    time = if is_still { 0.0 } else { now / 1000.0 }
    pen = ink.fresh_pen(canvas) else return
    scene.draw_snowfall(pen, size_of(canvas).0, free_room().ground, time)
    scene.draw(
      pen,
      current_camera(),
      play.board,
      play.outlook,
      play.sealed,
      play.choices,
      pose,
      time,
    )
  }
}

// Give this a key, so that it starts afresh for each cleft.
pub view Stage() {
  <div id="room"></div>
  <canvas class="backdrop" aria-hidden="true" on.mount={await paint_backdrop(element)}></canvas>
  <PickingArea>
    <canvas class="walls" aria-hidden="true" on.mount={await paint_walls(element)}></canvas>
    <canvas
      class="snake"
      role="img"
      aria-label="The snake in its cleft"
      on.mount={await paint_snake(element)}
    ></canvas>
  </PickingArea>
}
