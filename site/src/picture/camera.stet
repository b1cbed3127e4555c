// Projects the cavity onto the canvas. There's no perspective, so all cells look the same size.
import math { pi }
import ../rules/cavity { Cavity }
import ../rules/grid { Cell }
import ./space { Vector, center_of }

const largest_cell = 130.0

// This many pixels of sky are left clear above the cavity.
const headroom = 10.0

// The part of the canvas that the cavity may fill, in CSS pixels. Its top is the surface of the
// snow, and the mouth sticks out above that.
pub data Room { left: F64, ground: F64, width: F64, depth: F64 }

// A place on the canvas, in CSS pixels.
pub data Point { x: F64, y: F64 }
pub Point is vector

pub fn Point.distance_to(self, other: Point) -> F64 { (@x - other.x).hypot(@y - other.y) }

// Where the viewer is, in radians: `yaw` round the chimney and `pitch` above it.
pub data Angle { yaw: F64, pitch: F64 = 0.42 }

pub fn Angle.right(self) -> Vector { Vector { x: @yaw.cos(), y: @yaw.sin() } }

pub fn Angle.ahead(self) -> Vector { Vector { x: -@yaw.sin(), y: @yaw.cos() } }

fn Angle.up(self) -> Vector { @ahead() * @pitch.sin() + Vector { z: @pitch.cos() } }

// The first view of a cavity has its mouth at the back, so that its floors hang clear of the snow.
pub fn first_angle(hollow: Cavity) -> Angle {
  offset = center_of(hollow.mouth) - middle_of(hollow)
  corners = List.filled_by(4, quarter => Angle { yaw: 0.58 + F64(quarter) * pi / 2.0 })
  corners.max_by(angle => angle.ahead().dot(offset)) else never
}

// `scale` is a cell's size in pixels, and `origin` is where the point (0, 0, 0) is drawn.
pub data Camera { right: Vector, up: Vector, toward_viewer: Vector, scale: F64, origin: Point }

// Puts the mouth on the snow, at a scale that fits the room however the view is turned.
pub fn Camera.fit(hollow: Cavity, angle: Angle, room: Room) -> Camera {
  (rise, level) = (angle.pitch.sin(), angle.pitch.cos())
  (right, up) = (angle.right(), angle.up())
  middle = middle_of(hollow)
  opening = center_of(hollow.mouth) - Vector { z: 0.5 }
  lowest = hollow.cells.map(cell => cell.z).min() else never
  drop = F64(hollow.mouth.z - lowest) * level + reach(hollow, opening) * rise

  // Seen from high up, a far floor can stand taller than the mouth.
  climbs = hollow.cells.map(
    cell => F64(cell.z + 1 - hollow.mouth.z) * level + reach_of(cell, opening) * rise
  )
  climb = climbs.max() else never
  widest = room.width / 2.0 / max(reach(hollow, middle), 2.3)
  tallest = min(room.depth / drop, (room.ground - headroom) / climb)
  scale = min(widest, tallest).clamp(1.0, largest_cell)
  origin = Point {
    x: room.left + room.width / 2.0 - middle.dot(right) * scale,
    y: room.ground + opening.dot(up) * scale,
  }

  Camera { right, up, toward_viewer: right.cross(up), scale, origin }
}

// Fills a small canvas with the cavity, leaving no room for the sky.
pub fn Camera.centered(hollow: Cavity, angle: Angle, width: F64, height: F64) -> Camera {
  (right, up) = (angle.right(), angle.up())
  middle = middle_of(hollow)
  heights = hollow.cells.map(cell => center_of(cell).dot(up))
  (bottom, top) = (heights.min() else never, heights.max() else never)
  scale = min(width / 2.0 / reach(hollow, middle), height / (top - bottom + 2.0))
  origin =
    Point { x: width - 2.0 * middle.dot(right) * scale, y: height + (bottom + top) * scale } / 2.0
  Camera { right, up, toward_viewer: right.cross(up), scale, origin }
}

pub fn Camera.project(self, point: Vector) -> Point { @origin + @offset(point) }

// How far a move in space goes on the canvas.
pub fn Camera.offset(self, move: Vector) -> Point {
  Point { x: move.dot(@right), y: -move.dot(@up) } * @scale
}

pub fn Camera.nearness(self, point: Vector) -> F64 { point.dot(@toward_viewer) }

// Whichever end of an axis points toward the viewer.
pub fn Camera.facing(self, axis: Vector) -> Vector {
  if @nearness(axis) < 0.0 { -axis } else { axis }
}

// The middle of the cavity, as it's seen from above.
pub fn middle_of(hollow: Cavity) -> Vector {
  Vector {
    x: halfway(hollow.cells.map(cell => cell.x)),
    y: halfway(hollow.cells.map(cell => cell.y)),
  }
}

fn halfway(numbers: [Int]) -> F64 {
  F64((numbers.min() else never) + (numbers.max() else never)) / 2.0
}

// How far the cavity's corners stick out sideways from a point.
pub fn reach(hollow: Cavity, from: Vector) -> F64 {
  hollow.cells.map(cell => reach_of(cell, from)).max() else never
}

fn reach_of(cell: Cell, from: Vector) -> F64 {
  away = center_of(cell) - from
  (away.x.abs() + 0.5).hypot(away.y.abs() + 0.5)
}
