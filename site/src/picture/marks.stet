// Draws what the player needs to know about the empty cells.
import browser
import math { tau }
import ../rules/board { Board }
import ../rules/grid { Cell, Direction }
import ./camera { Camera, Point }
import ./ink { Pen, at }
import ./space { center_of, face_of }

// A ring marks where the next run would end, for one of the ways in which it fits.
pub data Ring { direction: Direction, center: Point }

pub fn rings(board: Board, camera: Camera) -> List<Ring> {
  board.openings().map(direction => {
    end = board.run_toward(direction).last() else never
    Ring { direction, center: camera.project(center_of(end)) }
  })
}

pub fn draw_rings(pen: Pen, camera: Camera, board: Board, time: F64) {
  tip = camera.project(center_of(board.tip()))
  for ring in rings(board, camera) {
    if ring.direction != board.heading() {
      ink.dotted_line(pen, [tip, ring.center], "#ffe282", 3.0)
    }

    radius = camera.scale * (0.16 + 0.012 * (time * 4.0).sin())
    ink.glow(pen, ring.center, radius * 2.4, "255 226 130", 0.35)
    pen.begin_path()
    pen.arc(ring.center.x, ring.center.y, radius, 0, tau)
    ink.stroke(pen, "rgb(30 20 5 / 0.7)", 6.5)
    ink.stroke(pen, "#ffe282", 3.5)
    ink.disc(pen, ring.center, 3.0, "#ffe282")
  }
}

// Puts a speck of light in each empty cell.
pub fn draw_specks(pen: Pen, camera: Camera, board: Board) {
  for cell in board.cavity.cells {
    if board.settled.has(cell) { continue }
    center = camera.project(center_of(cell))
    ink.disc(pen, center, camera.scale * 0.075, "rgb(200 235 255 / 0.2)")
    ink.disc(pen, center, camera.scale * 0.032, "#dff3ff")
  }
}

// The mouth is above the rock and has no walls, so a dashed frame stands for it.
pub fn draw_mouth(pen: Pen, camera: Camera, mouth: Cell) {
  top = face_of(mouth, :up).corners().map(corner => camera.project(corner))
  drop = camera.project(center_of(mouth.step(:down))) - camera.project(center_of(mouth))
  for i, corner in top {
    ink.dotted_line(pen, [corner + drop, corner, top[(i + 1) % 4]], "#a9bbe6", 2.0)
  }
}
