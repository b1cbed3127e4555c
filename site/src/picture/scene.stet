// Puts one frame together, from the back to the front.
import browser
import ../rules/board { Board }
import ../rules/choices { Choices }
import ../rules/grid { Cell }
import ../rules/outlook { Outlook }
import ./camera { Camera, middle_of }
import ./head { Mood }
import ./ink { Pen, at, noise }
import ./marks
import ./pose { Pose }
import ./space { Vector }
import ./wood

// `time` is in seconds, and only moves the decorations.
pub fn draw(
  pen: Pen,
  camera: Camera,
  board: Board,
  outlook: Outlook,
  sealed: [Cell],
  choices: Choices,
  pose: Pose,
  time: F64,
) {
  mood = mood_at(outlook)
  if mood == :asleep {
    draw_warmth(pen, camera, board, time)
  } else {
    marks.draw_mouth(pen, camera, board.cavity.mouth)
  }

  marks.draw_specks(pen, camera, board)
  wood.draw(pen, camera, board, choices, pose.blocks(board), mood, time)
  if choices.offered is some(run) { marks.draw_run(pen, camera, run) }
  marks.draw_sealed(pen, camera, sealed)
  marks.draw_rings(pen, camera, choices, time)
}

fn mood_at(outlook: Outlook) -> Mood {
  if outlook == :won { :asleep } else if outlook.is_stuck() { :worried } else { :awake }
}

// The rock glows in time with the sleeping snake's breath.
fn draw_warmth(pen: Pen, camera: Camera, board: Board, time: F64) {
  height = F64(board.cavity.mouth.z)
  heart = camera.project(middle_of(board.cavity) + Vector { z: height / 2.0 - 0.8 })
  ink.glow(
    pen,
    heart,
    camera.scale * (2.4 + height * 0.4),
    "255 165 70",
    0.6 + 0.12 * (time * 1.4).sin(),
  )
}

pub fn draw_snowfall(pen: Pen, width: F64, ground: F64, time: F64) {
  for i in 0..(width / 18.0).to_int_clamped(0, 200) {
    weight = noise(i, 31)
    x = noise(i, 32) * width + time * 5.0 + 9.0 * (time * 0.7 + F64(i)).sin()
    y = noise(i, 33) * ground + time * (8.0 + 14.0 * weight)
    ink.disc(
      pen,
      at(x.floor_mod(width), y.floor_mod(ground)),
      0.8 + 1.2 * weight,
      "rgb(241 245 255 / 0.75)",
    )
  }
}
