// Works out which cubes are in the way of the work: the last settled cube, the offered run and the
// rings' cells.
import ../rules/board { Board }
import ../rules/choices { Choices }
import ./camera { Camera, Point }
import ./pose { Block, settled_size }
import ./space { Vector, center_of }

// A cube as it falls on the canvas. `edges` lead from its center to the middles of three faces.
pub data Outline { center: Point, edges: List<Point> }

// Something to keep in sight, and the number of the cube that's there, if any.
data Subject { block: Block, cube: Int? }

// The last settled cube, or one of the offered run's.
pub fn is_at_work(board: Board, cube: Int) -> Bool {
  board.pivot() <= cube <= board.pivot() + board.run_size()
}

// For each cube, the outlines of what it would hide if it were solid.
pub fn hidden_by_each(
  camera: Camera,
  board: Board,
  choices: Choices,
  blocks: [Block],
) -> List<List<Outline>> {
  outlines = blocks.map(block => outline_of(camera, block))
  var hidden = List.filled(blocks.size, List<Outline>())
  if board.is_won() { return hidden }
  for subject in subjects_of(board, choices, blocks) {
    outline = outline_of(camera, subject.block)
    for cube, block in blocks {
      if cube == subject.cube or is_behind(camera, block, subject.block) { continue }
      if outlines[cube].overlaps(outline) { hidden[cube].push(outline) }
    }
  }

  hidden
}

fn subjects_of(board: Board, choices: Choices, blocks: [Block]) -> List<Subject> {
  var subjects = List<Subject>()
  for cube, block in blocks {
    if is_at_work(board, cube) { subjects.push(Subject { block, cube }) }
  }

  // A ring's cell is kept clear as far as a settled cube would fill it.
  for run in choices.fitting {
    block = Block {
      center: center_of(run.end),
      axes: [Vector { x: 1.0 }, Vector { y: 1.0 }, Vector { z: 1.0 }],
      size: settled_size,
    }

    cube = if run.way == board.heading() { some(board.pivot() + board.run_size()) } else { none }
    subjects.push(Subject { block, cube })
  }

  subjects
}

// Whether a block is painted before another, and lies wholly beyond one of its far faces. Their
// centers alone won't do, since a small cube can be further away and still cover a corner.
fn is_behind(camera: Camera, block: Block, other: Block) -> Bool {
  apart = other.center - block.center
  camera.nearness(apart) > 0.0
    and other.axes.any(axis => apart.dot(camera.facing(axis)) >= (block.size + other.size) / 2.0)
}

fn outline_of(camera: Camera, block: Block) -> Outline {
  Outline {
    center: camera.project(block.center),
    edges: block.axes.map(axis => camera.offset(axis * (block.size / 2.0))),
  }
}

// Two outlines overlap unless there's a gap between them along one of their sides.
fn Outline.overlaps(self, other: Outline) -> Bool {
  edges = @edges + other.edges
  edges.all(side => {
    cross(side, other.center - @center).abs() <= edges.sum(edge => cross(side, edge).abs())
  })
}

fn cross(a: Point, b: Point) -> F64 { a.x * b.y - a.y * b.x }

// The six corners, in order.
pub fn Outline.corners(self) -> List<Point> {
  [a, b, c] = @edges
      .map(edge => if edge.y < 0.0 { -edge } else { edge })
      .sorted_by(edge => edge.y.abs().atan2(edge.x))
    else never
  half: List<Point> = [a + b + c, b + c - a, c - a - b]
  half.map(offset => @center + offset) + half.map(offset => @center - offset)
}
