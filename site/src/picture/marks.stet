// Draws what the player needs to know about the empty cells.
import browser
import math { tau }
import ../rules/board { Board }
import ../rules/choices { Choices, Fit, NextRun }
import ../rules/grid { Cell, Direction }
import ./camera { Camera, Point }
import ./ink { Pen, at }
import ./space { center_of, face_of, unit }

const chalk_white = "244 247 251"

// A ring marks where the next run would end, for one of the ways in which it fits.
pub fn ring_center(camera: Camera, run: NextRun) -> Point { camera.project(center_of(run.end)) }

pub fn draw_rings(pen: Pen, camera: Camera, choices: Choices, time: F64) {
  for run in choices.fitting {
    is_chalked = run.fit == :chalked
    if run.way != choices.offered?.way {
      for cube in run.cubes {
        draw_ghost(
          pen,
          camera,
          cube.cell,
          0.5,
          if is_chalked { chalk_white } else { "255 226 130" },
        )
      }
    }

    if is_chalked {
      draw_chalked_ring(pen, camera, ring_center(camera, run))
    } else {
      draw_golden_ring(pen, camera, ring_center(camera, run), time)
    }
  }
}

fn draw_golden_ring(pen: Pen, camera: Camera, center: Point, time: F64) {
  radius = camera.scale * (0.13 + 0.01 * (time * 4.0).sin())
  ink.glow(pen, center, radius * 2.4, "255 226 130", 0.35)
  pen.begin_path()
  pen.arc(center.x, center.y, radius, 0, tau)
  ink.stroke(pen, "rgb(30 20 5 / 0.7)", 6.5)
  ink.stroke(pen, "#ffe282", 3.5)
  ink.disc(pen, center, 3.0, "#ffe282")
}

// It's drawn on slate, to show against a white run, and it's never too small for its cross.
fn draw_chalked_ring(pen: Pen, camera: Camera, center: Point) {
  radius = max(camera.scale * 0.15, 7.5)
  (width, arm) = (radius * 0.26, radius * 0.42)
  ink.disc(pen, center, radius + width + 0.5, "#1c2230")
  pen.begin_path()
  pen.arc(center.x, center.y, radius, 0, tau)
  ink.stroke(pen, "rgb({chalk_white})", width)
  draw_cross(pen, center, arm, "rgb({chalk_white})", width)
}

fn draw_cross(pen: Pen, center: Point, arm: F64, color: Str, width: F64) {
  for slant in [at(arm, arm), at(arm, -arm)] {
    ink.line(pen, [center - slant, center + slant], color, width)
  }
}

// Outlines the run that's being twisted, so that it shows even from behind the body or inside it.
pub fn draw_run(pen: Pen, camera: Camera, run: NextRun) {
  for cube in run.cubes {
    draw_ghost(pen, camera, cube.cell, 0.54, outline_color(cube.fit))
  }
}

table outline_color(fit: Fit) -> Str {
  :open    => "170 240 120"
  :chalked => chalk_white
  :blocked => "255 80 70"
}

// Puts a speck of light in each empty cell.
pub fn draw_specks(pen: Pen, camera: Camera, board: Board) {
  for cell in board.cavity.cells {
    if board.settled.has(cell) { continue }
    center = camera.project(center_of(cell))
    ink.disc(pen, center, camera.scale * 0.075, "rgb(200 235 255 / 0.2)")
    ink.disc(pen, center, camera.scale * 0.032, "#dff3ff")
  }
}

// The mouth is above the rock and has no walls, so a ghost of the head stands for it.
pub fn draw_mouth(pen: Pen, camera: Camera, mouth: Cell) {
  draw_ghost(pen, camera, mouth, 0.88, "170 200 255")
}

// A glassy cube, in a cell where a real one could go.
fn draw_ghost(pen: Pen, camera: Camera, cell: Cell, size: F64, rgb: Str) {
  center = center_of(cell)
  for side in Direction.all {
    if camera.nearness(unit(side)) < 0.0 { continue }
    corners = face_of(cell, side).corners().map(it => camera.project(center + (it - center) * size))
    ink.polygon(pen, corners, "rgb({rgb} / {0.08 + 0.2 * ink.light_on(camera, unit(side))})")
    pen.close_path()
    ink.stroke(pen, "rgb({rgb} / 0.55)", 1.2)
  }
}

// A pocket is often behind the body that sealed it, so draw these crosses over the snake.
pub fn draw_sealed(pen: Pen, camera: Camera, sealed: [Cell]) {
  arm = camera.scale * 0.055
  for cell in sealed {
    center = camera.project(center_of(cell))
    ink.glow(pen, center, camera.scale * 0.5, "255 95 184", 0.55)
    ink.disc(pen, center, arm * 2.6, "#ff5fb8")
    draw_cross(pen, center, arm, "#3d0a28", arm * 0.7)
  }
}
