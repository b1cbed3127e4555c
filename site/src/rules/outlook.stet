// Sums up how a board stands, for the page's messages and the snake's face.
import ./board { Board, Obstacle }
import ./pockets

pub type Outlook = won | sealed(cells: Int) | dead_end | blocked(Obstacle) | fits

pub fn Outlook.of(board: Board) -> Outlook {
  claim (result is :won) == board.is_won()
  claim (result is :sealed(_)) == (not board.is_won() and pockets.sealed_cells(board).size > 0)

  if board.is_won() { return :won }
  sealed = pockets.sealed_cells(board)
  if not sealed.is_empty() { return :sealed(sealed.size) }
  heading = board.heading() else return :dead_end
  if board.openings().is_empty() { return :dead_end }
  if board.obstacle_toward(heading) is some(obstacle) { :blocked(obstacle) } else { :fits }
}

// Whether the player can see that the only way on is to go back.
pub fn Outlook.is_stuck(self) -> Bool { self is :sealed(_) | :dead_end }
