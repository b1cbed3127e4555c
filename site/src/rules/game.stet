// A board together with its solutions, which is what rewinding and hints need.
import ./board { Board, is_same_puzzle }
import ./grid { Cell, Direction }
import ./solver

pub type Game { pub readonly board: Board, pub readonly solutions: List<Board> }
  claim @solutions.size > 0
  claim every solution in @solutions { solution.is_won() and is_same_puzzle(solution, @board) }

pub type Move =
  | twist
  | twist_back
  | point(Direction)
  | settle
  | loosen_to(elbow: Int)
  | rewind
  | hint

// Returns none if the board can't be won.
pub fn Game.of(take board: Board) -> Game? {
  solutions = solver.solutions(board)
  if solutions.is_empty() { return none }
  Game { board, solutions }
}

// Every change to a game goes through here. A move that isn't allowed does nothing.
pub fn Game.play(edit self, move: Move) {
  claim is_same_puzzle(@board, old @board)

  match move {
    :twist => @board.twist()
    :twist_back => for _ in 0..3 { @board.twist() }
    :point(direction) => @board.point(direction)
    :settle => _ = @board.settle()
    :loosen_to(elbow) => @board.loosen_to(elbow)
    :rewind => @rewind()
    :hint => if @hint() is some(direction) { @board.point(direction) }
  }
}

// The way that a solution points the next run, if one goes on from the settled cubes.
pub fn Game.hint(self) -> Direction? {
  solution =
    try @solutions.first_where(it => shared(it.settled, @board.settled) == @board.settled.size)
  solution.snake.links.get(@board.pivot())
}

// Loosens the snake back to the last twist that's on a solution.
fn Game.rewind(edit self) {
  claim @board.snake == old @board.snake and is_same_puzzle(@board, old @board)
  claim agree(@board.settled, old @board.settled, @board.settled.size)

  // What's left can be finished.
  claim any solution in @solutions { agree(solution.settled, @board.settled, @board.settled.size) }

  // No cube that was on a solution is lost.
  claim every solution in @solutions {
    not agree(solution.settled, old @board.settled, @board.settled.size + 1)
  }

  nearest = @solutions.max_by(it => shared(it.settled, @board.settled)) else never
  kept = shared(nearest.settled, @board.settled)
  proof boards_part_at_an_elbow(nearest, @board, kept)
  @board.loosen_to(kept - 1)
}

spec fn agree(a: [Cell], b: [Cell], count: Int) -> Bool {
  0 <= count <= min(a.size, b.size) and every i in 0..count { a[i] == b[i] }
}

// How many cells two lists have in common before they first differ.
fn shared(a: [Cell], b: [Cell]) -> Int {
  claim agree(a, b, result) and not agree(a, b, result + 1)

  for i in 0..min(a.size, b.size) {
    if a[i] != b[i] { return i }
  }

  min(a.size, b.size)
}

proof fn boards_part_at_an_elbow(solution: Board, board: Board, count: Int) {
  require solution.is_won() and is_same_puzzle(solution, board)
  require agree(solution.settled, board.settled, count)
  require not agree(solution.settled, board.settled, count + 1)
  claim count == board.settled.size or board.snake.is_elbow(count - 1)
}
