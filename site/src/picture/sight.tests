// Checks the outlines against rays that are cast through the cubes in space.
import math { tau }
import ../rules/clefts { Level }
import ../rules/samples { board_for, choices_on, wandered }
import ./camera { Angle, Room }
import ./pose { Pose }
import ./rings { ring_cells }

// The cubes, once a swing is over.
pub fn at_rest(board: Board) -> List<Block> {
  var resting = Pose(board)
  resting.approach(board, 1.0)
  resting.blocks(board)
}

// Whether the ray that starts at `from` passes through the block, if that were `margin` wider.
pub fn meets(from: Vector, along: Vector, block: Block, margin: F64 = 0.0) -> Bool {
  var enters = 0.0, leaves = 1000.0
  half = block.size / 2.0 + margin
  for axis in block.axes {
    (gap, speed) = ((block.center - from).dot(axis), along.dot(axis))
    if speed.abs() < 0.000001 {
      if gap.abs() > half { return false }
      continue
    }

    enters = max(enters, gap / speed - half / speed.abs())
    leaves = min(leaves, gap / speed + half / speed.abs())
  }

  enters < leaves
}

// A cube's center, and points toward its faces, edges and corners.
pub fn points_in(center: Vector, reach: F64) -> List<Vector> {
  List.filled_by(27, i => {
    center + Vector { x: F64(i % 3 - 1), y: F64(i / 3 % 3 - 1), z: F64(i / 9 - 1) } * reach
  })
}

fn has_inside(outline: Outline, point: Point) -> Bool {
  corners = outline.corners()
  sides = List.filled_by(6, i => cross(corners[(i + 1) % 6] - corners[i], point - corners[i]))
  sides.all(side => side >= -0.001) or sides.all(side => side <= 0.001)
}

fn camera_for(board: Board, turn: u8, pitch: F64) -> Camera {
  room = Room { left: 15.0, ground: 200.0, width: 670.0, depth: 570.0 }
  Camera.fit(board.cavity, Angle { yaw: F64(turn) * tau / 256.0, pitch }, room)
}

// The centers of the last settled cube, the offered run's cubes and the rings' cells.
fn work_on(board: Board) -> List<Vector> {
  cubes = at_rest(board)[board.pivot()..board.pivot() + board.run_size() + 1]
  cubes.map(block => block.center) + ring_cells(board)
}

fn expect_the_work_in_sight(board: Board, view: Camera) {
  blocks = at_rest(board)
  hidden = hidden_by_each(view, board, choices_on(board), blocks)
  for center in work_on(board) {
    for cube, block in blocks {
      if is_at_work(board, cube) and (block.center - center).length() < 0.001 { continue }
      for point in points_in(center, 0.24).filter(it => meets(it, view.toward_viewer, block)) {
        expect hidden[cube].any(outline => has_inside(outline, view.project(point)))
      }
    }
  }
}

// Cubes are painted by how near their centers are, so one that's nearer covers all in line with it.
fn expect_the_rest_solid(board: Board, view: Camera) {
  blocks = at_rest(board)
  for cube, outlines in hidden_by_each(view, board, choices_on(board), blocks) {
    block = blocks[cube]
    expect outlines.is_empty() or work_on(board).any(center => {
      lead = if view.nearness(block.center - center) >= 0.0 { 10.0 } else { 0.0 }
      is_itself = is_at_work(board, cube) and (block.center - center).length() < 0.001
      not is_itself
        and meets(center - view.toward_viewer * lead, view.toward_viewer, block, margin: 0.34)
    })
  }
}

fn check_sight(level: Level, choices: [u8], twists: u8, turn: u8, pitch: F64) {
  var board = wandered(board_for(level.route), choices)
  for _ in 0..twists % 4 { board.twist() }
  view = camera_for(board, turn, pitch)
  if not board.is_won() { expect_the_work_in_sight(board, view) }
  expect_the_rest_solid(board, view)
}

test "from any side, a cube is see-through just if it's between the viewer and the work" (
  level: Level,
  choices: List<u8>,
  twists: u8,
  turn: u8,
) {
  check_sight(level, choices, twists, turn, each(0.25, 0.42, 0.65))
}

test "a small cube can cover the work from further away, and one that's just behind it doesn't" {
  check_sight(:chimney, [0, 0, 29, 0, 0, 0, 0], 2, 0, 0.25)
  check_sight(:letterbox, [0, 0], 0, 194, 0.25)
}

test "the body is see-through where a blocked run has swung into it" {
  var board = samples.played(board_for("wseuenwuu"), "se")
  board.point(:north)
  expect board.obstacle_toward(:north) == :body
  view = camera_for(board, u8(each(0..256)), 0.42)
  expect not hidden_by_each(view, board, choices_on(board), at_rest(board))[0].is_empty()
}

test "a won snake is solid" (level: Level, turn: u8) {
  start = board_for(level.route)
  var won = copy start
  while won.settle() {}
  expect won.is_won()
  view = camera_for(won, turn, 0.42)
  expect hidden_by_each(view, won, choices_on(won), at_rest(won)).all(it => it.is_empty())
}
