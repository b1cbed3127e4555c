// Sums up how a board stands, for the page's messages and the snake's face.
import ./board { Board, Obstacle, fits, is_same_puzzle }
import ./grid { Direction }
import ./pockets { a_solution_seals_nothing, is_sealed, twisting_keeps_the_pockets }
import ./wins {
  a_solution_takes_an_opening, can_be_finished, finishes, twisting_keeps_the_openings,
}

pub type Outlook = won | sealed(cells: Int) | dead_end | blocked(Obstacle) | fits

pub fn Outlook.of(board: Board) -> Outlook {
  spec sealed_count = board.cavity.cells.keys().count(cell => is_sealed(board, cell))
  spec is_unwon_and_unsealed = not board.is_won() and sealed_count == 0
  spec has_a_move = any way: Direction { fits(board, way) }
  claim (result is :won) == board.is_won()
  claim (result is :sealed(_)) == (not board.is_won() and sealed_count > 0)
  claim if result is :sealed(count) { count == sealed_count }
  claim (result is :dead_end) == (is_unwon_and_unsealed and not has_a_move)
  claim (result is :fits)
    == (is_unwon_and_unsealed and board.heading() is some(way) and fits(board, way))
  claim if result is :blocked(obstacle) {
    board.heading() is some(way) and board.obstacle_toward(way) == obstacle
  }

  claim result.is_stuck() == is_warned(board)

  // A player who could still win from here is never told to go back.
  claim if can_be_finished(board) {
    result is :won | :blocked(_) | :fits and not result.is_stuck()
  }

  prove every win: Board {
    if finishes(win, board) { sealed_count == 0 and (board.is_won() or has_a_move) }
  } by {
    a_solution_seals_nothing(win, board)
    a_solution_takes_an_opening(win, board)
  }

  if board.is_won() { return :won }
  sealed = pockets.sealed_cells(board)
  if not sealed.is_empty() { return :sealed(sealed.size) }
  heading = board.heading() else return :dead_end
  if board.openings().is_empty() { return :dead_end }
  if board.obstacle_toward(heading) is some(obstacle) { :blocked(obstacle) } else { :fits }
}

// Whether the player can see that the only way on is to go back.
pub fn Outlook.is_stuck(self) -> Bool { self is :sealed(_) | :dead_end }

// Whether the settled cubes bring a pocket or dead-end warning.
pub spec fn is_warned(board: Board) -> Bool {
  opaque
  has_a_pocket = any cell in board.cavity.cells { is_sealed(board, cell) }
  not board.is_won() and (has_a_pocket or every way: Direction { not fits(board, way) })
}

pub proof fn a_solution_brings_no_warning(win: Board, board: Board) {
  require finishes(win, board)
  claim not is_warned(board)

  a_solution_seals_nothing(win, board)
  a_solution_takes_an_opening(win, board)
}

pub proof fn twisting_keeps_the_warning(a: Board, b: Board) {
  require is_same_puzzle(a, b) and a.settled == b.settled and is_warned(a)
  claim is_warned(b)

  prove every cell in a.cavity.cells {
    if is_sealed(a, cell) { is_sealed(b, cell) }
  } by {
    twisting_keeps_the_pockets(a, b, cell)
  }

  prove every way: Direction {
    if fits(b, way) { fits(a, way) }
  } by {
    twisting_keeps_the_openings(b, a, way)
  }
}
