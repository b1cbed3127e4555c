// The grid of cells that the rock and the snake share. Its z axis points up.

pub data Cell { x: Int, y: Int, z: Int }

pub table Direction | dx: Int | dy: Int | dz: Int {
  east              | 1       | 0       | 0
  west              | -1      | 0       | 0
  north             | 0       | 1       | 0
  south             | 0       | -1      | 0
  up                | 0       | 0       | 1
  down              | 0       | 0       | -1
}

pub spec fn cosine(a: Direction, b: Direction) -> Int { a.dx * b.dx + a.dy * b.dy + a.dz * b.dz }

pub spec fn is_step(from: Cell, direction: Direction, to: Cell) -> Bool {
  to.x == from.x + direction.dx and to.y == from.y + direction.dy and to.z == from.z + direction.dz
}

// Whether `to` is this many steps from `from`, in a straight line.
pub spec fn is_along(from: Cell, direction: Direction, steps: Int, to: Cell) -> Bool {
  to.x == from.x + steps * direction.dx
    and to.y == from.y + steps * direction.dy
    and to.z == from.z + steps * direction.dz
}

pub spec fn share_a_face(a: Cell, b: Cell) -> Bool {
  gap(a.x, b.x) + gap(a.y, b.y) + gap(a.z, b.z) == 1
}

spec fn gap(a: Int, b: Int) -> Int { max(a - b, b - a) }

pub fn Cell.step(self, direction: Direction) -> Cell {
  claim is_step(self, direction, result)
  claim share_a_face(self, result)

  Cell { x: @x + direction.dx, y: @y + direction.dy, z: @z + direction.dz }
}

pub fn Cell.neighbors(self) -> List<Cell> {
  claim every cell: Cell { result.has(cell) == share_a_face(self, cell) }

  [@step(:east), @step(:west), @step(:north), @step(:south), @step(:up), @step(:down)]
}

pub table opposite(direction: Direction) -> Direction {
  :east  => :west
  :west  => :east
  :north => :south
  :south => :north
  :up    => :down
  :down  => :up
}

// Whether a quarter turn about `axis` takes `from` to `to`. This is Rodrigues' formula: the part
// that lies along the axis stays, and the rest becomes the cross product.
pub spec fn is_quarter_turn(from: Direction, axis: Direction, to: Direction) -> Bool {
  opaque
  along = cosine(axis, from)
  to.dx == along * axis.dx + axis.dy * from.dz - axis.dz * from.dy
    and to.dy == along * axis.dy + axis.dz * from.dx - axis.dx * from.dz
    and to.dz == along * axis.dz + axis.dx * from.dy - axis.dy * from.dx
}

// A quarter turn about `axis`, which is clockwise to someone who looks along it.
pub table turned(direction: Direction, axis: Direction) -> Direction {
  :north | :east  => :up
  :up    | :east  => :south
  :south | :east  => :down
  :down  | :east  => :north
  :north | :west  => :down
  :down  | :west  => :south
  :south | :west  => :up
  :up    | :west  => :north
  :up    | :north => :east
  :east  | :north => :down
  :down  | :north => :west
  :west  | :north => :up
  :up    | :south => :west
  :west  | :south => :down
  :down  | :south => :east
  :east  | :south => :up
  :east  | :up    => :north
  :north | :up    => :west
  :west  | :up    => :south
  :south | :up    => :east
  :east  | :down  => :south
  :south | :down  => :west
  :west  | :down  => :north
  :north | :down  => :east
  _      | _      => direction
}

pub proof fn the_table_is_a_quarter_turn(from: Direction, axis: Direction, to: Direction) {
  about is_quarter_turn
  claim is_quarter_turn(from, axis, to) == (to == turned(from, axis))
}

pub spec fn after_turns(direction: Direction, axis: Direction, count: Int) -> Direction {
  if count <= 0 { direction } else { turned(after_turns(direction, axis, count - 1), axis) }
}

// Four quarter turns come back to the start, by way of every right angle to the axis.
pub proof fn four_turns_go_round(from: Direction, axis: Direction, to: Direction) {
  claim after_turns(from, axis, 4) == from
  claim if cosine(axis, from) == 0 {
    (cosine(axis, to) == 0) == any count in 0..4 { after_turns(from, axis, count) == to }
  }
}
