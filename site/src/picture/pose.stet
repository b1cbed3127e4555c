// The snake as it's drawn, which trails a moment behind the board. The rules never wait for it, so
// a move can come in the middle of a swing.
import math { pi }
import ../rules/board { Board }
import ../rules/snake { Snake }
import ./space { Frame, Vector, center_of, sideways, unit }

const quarter_turn = pi / 2.0
pub const settled_size = 0.66

// `lags[i]` is the angle that the elbow at cube i has yet to turn through, and `spans[i]` is how
// far that cube is from the next.
pub type Pose { shape: Snake, lags: List<F64>, sizes: List<F64>, spans: List<F64> }

// `axes[0]` lies along the string, as the wood's grain does.
pub data Block { center: Vector, axes: [Vector; 3], size: F64 }

// The cubes start with no size, so a new snake grows into view.
pub fn Pose.new(board: Board) -> Pose {
  zeros = List.filled(board.snake.cube_count(), 0.0)
  Pose { shape: board.snake, lags: zeros, sizes: zeros, spans: zeros }
}

// Goes `share` of the way to how the board is now, where 1 is all the way.
pub fn Pose.approach(edit self, board: Board, share: F64) {
  for elbow in 1..@shape.links.size { @catch_twist(board.snake, elbow) }
  for edit lag in @lags { lag *= 1.0 - share }
  for cube in 0..@sizes.size {
    @sizes[cube] += (size_of(board, cube) - @sizes[cube]) * share
    @spans[cube] += (span_after(board, cube) - @spans[cube]) * share
  }
}

// Twists one elbow to match `wanted`, and adds a lag that hides the jump.
fn Pose.catch_twist(edit self, wanted: Snake, elbow: Int) {
  var turns = 0
  while turns < 4 and @shape.links[elbow] != wanted.links[elbow] {
    @shape.twist(elbow)
    turns += 1
  }

  @lags[elbow] += quarter_turn * F64(if turns == 3 { -1 } else { turns })
}

// Beyond the run that's being twisted, the snake is a miniature. That keeps most of it in
// sight as it swings, and it hides little of the cavity.
fn size_of(board: Board, cube: Int) -> F64 {
  if board.is_won() { return 0.88 }
  if cube == 0 { return 0.5 }
  if cube <= board.pivot() { return settled_size }
  if cube <= board.pivot() + board.run_size() { return 0.54 }
  if cube == board.snake.links.size { 0.46 } else { 0.23 }
}

fn span_after(board: Board, cube: Int) -> F64 {
  if cube < board.pivot() + board.run_size() { return 1.0 }
  (size_of(board, cube) + size_of(board, cube + 1)) / 2.0 + 0.08
}

pub fn Pose.blocks(self, board: Board) -> List<Block> {
  var blocks = List<Block>(), center = center_of(board.settled[0]), frame = Frame {}
  for cube, size in @sizes {
    inward = @shape.links[max(cube - 1, 0)]
    grain = frame.apply(unit(inward))
    frame = frame.turned(grain, -@lags[cube])
    side = frame.apply(unit(sideways(inward)))
    blocks.push(Block { center, axes: [grain, side, grain.cross(side)], size })
    if @shape.links.get(cube) is some(link) { center += frame.apply(unit(link)) * @spans[cube] }
  }

  blocks
}
