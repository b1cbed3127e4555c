// The two canvases: a backdrop that's painted once, and the cavity, which is painted each frame.
import browser
import ./picture/backdrop
import ./picture/camera { Camera, first_angle }
import ./picture/ink
import ./picture/walls
import ./play

pub var angle = first_angle(play.game.board.cavity)

fn size_of(canvas: HTMLCanvasElement) -> (F64, F64) {
  (F64(canvas.client_width), F64(canvas.client_height))
}

// The page's height also changes with what's on it, so this can't just wait for a resize.
fn paint_backdrop(canvas: HTMLCanvasElement) {
  loop {
    (width, height) = size_of(canvas)
    hue = play.cleft.hue()
    backdrop.draw(ink.fresh_pen(canvas) else return, width, height, hue)
    while size_of(canvas) == (width, height) and play.cleft.hue() == hue {
      _ = await Window.next_frame()
    }
  }
}

fn animate(canvas: HTMLCanvasElement) {
  loop {
    _ = await Window.next_frame()
    (width, height) = size_of(canvas)
    pen = ink.fresh_pen(canvas) else return
    hollow = play.game.board.cavity
    walls.draw(pen, Camera.fit(hollow, @angle, width, height), hollow, play.cleft.hue())
  }
}

pub view Stage() {
  <canvas class="backdrop" aria-hidden="true" on.mount={await paint_backdrop(element)}></canvas>
  <canvas
    class="cavity"
    role="img"
    aria-label="The cavity"
    on.mount={await animate(element)}
  ></canvas>
}
