// Points and rotations in the cavity's space, where a cell is 1 across.
import ../rules/grid { Cell, Direction }

pub data Vector { x: F64 = 0.0, y: F64 = 0.0, z: F64 = 0.0 }
pub Vector is vector

pub fn center_of(cell: Cell) -> Vector { Vector { x: F64(cell.x), y: F64(cell.y), z: F64(cell.z) } }

pub fn unit(direction: Direction) -> Vector {
  Vector { x: F64(direction.dx), y: F64(direction.dy), z: F64(direction.dz) }
}

pub fn Vector.dot(self, other: Vector) -> F64 { @x * other.x + @y * other.y + @z * other.z }

pub fn Vector.length(self) -> F64 { @dot(self).sqrt() }

pub fn Vector.cross(self, other: Vector) -> Vector {
  Vector {
    x: @y * other.z - @z * other.y,
    y: @z * other.x - @x * other.z,
    z: @x * other.y - @y * other.x,
  }
}

// A square in space. `across` and `along` lead from its center to the middles of two of its edges.
pub data Square { center: Vector, across: Vector, along: Vector }

pub fn Square.corners(self) -> List<Vector> {
  [
    @center - @across - @along,
    @center + @across - @along,
    @center + @across + @along,
    @center - @across + @along,
  ]
}

// One direction that's at right angles to this one.
pub fn sideways(direction: Direction) -> Direction {
  if direction.dz == 0 { :up } else { :east }
}

pub fn face_of(cell: Cell, side: Direction) -> Square {
  along = unit(sideways(side)) * 0.5
  Square { center: center_of(cell) + unit(side) * 0.5, across: along.cross(unit(side)), along }
}

// A rotation, given by where it takes each axis.
pub data Frame {
  x: Vector = Vector { x: 1.0 },
  y: Vector = Vector { y: 1.0 },
  z: Vector = Vector { z: 1.0 },
}

pub fn Frame.apply(self, to: Vector) -> Vector { @x * to.x + @y * to.y + @z * to.z }

pub fn Frame.turned(self, axis: Vector, angle: F64) -> Frame {
  Frame { x: @x.turned(axis, angle), y: @y.turned(axis, angle), z: @z.turned(axis, angle) }
}

fn Vector.turned(self, axis: Vector, angle: F64) -> Vector {
  self * angle.cos()
    + axis.cross(self) * angle.sin()
    + axis * (axis.dot(self) * (1.0 - angle.cos()))
}
