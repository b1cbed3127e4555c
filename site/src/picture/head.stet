// Draws the snake's face, and its nightcap once it's asleep.
import browser
import math { pi }
import ./camera { Camera, Point }
import ./ink { Pen, at }
import ./pose { Block }
import ./space { Square, Vector }

pub type Mood = awake | worried | asleep

const dark = "#33200f"

pub fn draw(pen: Pen, camera: Camera, block: Block, mood: Mood, time: F64) {
  ink.on_square(pen, camera, front_of(block, camera), () => {
    is_blinking = time.floor_mod(4.3) > 4.15
    for x in [-0.44, 0.44] {
      draw_eye(pen, at(x, -0.25), is_shut: mood == :asleep or is_blinking)
    }

    draw_mouth(pen, mood, time)
  })

  if mood == :asleep { draw_nightcap(pen, camera, block, time) }
}

// The face goes upright on whichever side is turned most to the viewer, so it's never hidden.
fn front_of(block: Block, camera: Camera) -> Square {
  sides = block.axes.sorted_by(axis => -camera.nearness(axis).abs())
  normal = camera.facing(sides[0])
  upright = sides[1..].max_by(axis => axis.dot(camera.up).abs()) else never
  down = upright * -upright.dot(camera.up).sign()
  half = block.size / 2.0
  Square {
    center: block.center + normal * half,
    across: normal.cross(down) * half,
    along: down * half,
  }
}

fn draw_eye(pen: Pen, center: Point, is_shut: Bool) {
  if is_shut {
    pen.begin_path()
    pen.arc(center.x, center.y, 0.24, 0.2, pi - 0.2)
    ink.stroke(pen, dark, 0.1)
  } else {
    ink.disc(pen, center, 0.36, "white")
    ink.disc(pen, center + at(0.0, 0.06), 0.2, dark)
    ink.disc(pen, center + at(-0.07, -0.02), 0.06, "white")
  }
}

fn draw_mouth(pen: Pen, mood: Mood, time: F64) {
  if mood == :awake {
    fork = at(0.0, 0.85 + 0.35 * max((time * 2.2).sin(), 0.0).powi(6))
    for x in [-0.16, 0.16] {
      ink.line(pen, [at(0.0, 0.58), fork, fork + at(x, 0.22)], "#e8485c", 0.11)
    }
  }

  pen.begin_path()
  pen.move_to(-0.36, 0.42)
  pen.quadratic_curve_to(0, if mood == :worried { 0.14 } else { 0.68 }, 0.36, 0.42)
  ink.stroke(pen, dark, 0.09)
}

fn draw_nightcap(pen: Pen, camera: Camera, block: Block, time: F64) {
  half = block.size / 2.0
  crown = Square {
    center: block.center + Vector { z: half },
    across: Vector { x: half },
    along: Vector { y: half },
  }

  brim = crown.corners()
    .sorted_by(corner => camera.nearness(corner))[1..]
    .map(corner => camera.project(corner))
    .sorted_by(point => point.x)
  top = camera.project(crown.center)

  // The sky is only so high, so a large snake's cap is flatter.
  rise = min(camera.scale * 0.75, top.y - 8.0)
  bobble = top + at(camera.scale * 0.92, -rise * 0.2)
  ink.outline(pen, brim)
  pen.quadratic_curve_to(top.x + camera.scale * 0.3, top.y - rise * 0.7, bobble.x, bobble.y)
  pen.bezier_curve_to(
    brim[2].x,
    top.y - rise * 1.3,
    brim[0].x,
    top.y - rise * 1.2,
    brim[0].x,
    brim[0].y,
  )
  pen.fill_style = "#d6495a"
  pen.fill()
  ink.line(pen, brim, "#fffaf0", camera.scale * 0.15)
  ink.disc(pen, bobble, camera.scale * 0.13, "#fffaf0")
  draw_snores(pen, top + at(-camera.scale * 0.8, camera.scale * 0.3), time)
}

fn draw_snores(pen: Pen, from: Point, time: F64) {
  for i in 0..3 {
    age = (time * 0.3 + F64(i) / 3.0).floor_mod(1.0)
    pen.font = "italic bold {(14.0 + 16.0 * age).round()}px Georgia, serif"
    pen.fill_style = "rgb(255 250 240 / {(age * pi).sin()})"
    pen.fill_text("z", from.x - 55.0 * age, from.y - 60.0 * age)
  }
}
