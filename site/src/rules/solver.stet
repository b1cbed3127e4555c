// Solves a puzzle by trying every twist of every elbow, with the same moves that a player has.
import ./board { Board, is_same_puzzle }

pub fn solutions(start: Board) -> List<Board> {
  claim every found in result { found.is_won() and is_same_puzzle(found, start) }

  var board = copy start, found = List<Board>()
  explore(edit board, edit found)
  found
}

fn explore(edit board: Board, edit found: List<Board>) {
  proved require every other in found { other.is_won() and is_same_puzzle(other, board) }
  claim every other in found { other.is_won() and is_same_puzzle(other, board) }
  claim is_same_puzzle(board, old board)

  if board.is_won() { found.push(board) }
  elbow = board.pivot()
  for direction in board.openings() {
    invariant every other in found { other.is_won() and is_same_puzzle(other, board) }

    board.point(direction)
    if board.settle() { explore(edit board, edit found) }
    board.loosen_to(elbow)
  }
}
