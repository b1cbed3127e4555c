// Solves a puzzle by trying every twist of every elbow, with the same moves that a player has.
import ./board { Board, is_same_puzzle }
import ./wins {
  a_solution_takes_an_opening, finishes, the_same_way_stays_on_a_solution,
  twisting_keeps_the_openings,
}

// Whether the list has every way to win the board's puzzle.
pub spec fn has_every_win(found: [Board], board: Board) -> Bool {
  every win: Board {
    if win.is_won() and is_same_puzzle(win, board) { is_listed(win, found) }
  }
}

pub spec fn is_listed(win: Board, found: [Board]) -> Bool {
  any other in found { other.settled == win.settled }
}

// The search begins at the tail, whatever has been settled since.
pub fn solutions(start: Board) -> List<Board> {
  claim every found in result { found.is_won() and is_same_puzzle(found, start) }
  claim has_every_win(result, start)

  var board = copy start, found = List<Board>()
  board.loosen_to(board.snake.run_end(0))
  prove every win: Board {
    if win.is_won() and is_same_puzzle(win, start) { finishes(win, board) }
  } by {
    the_same_way_stays_on_a_solution(win, board, 0)
  }

  explore(edit board, edit found)
  found
}

fn explore(edit board: Board, edit found: List<Board>) {
  proved require every other in found { other.is_won() and is_same_puzzle(other, board) }
  claim every other in found { other.is_won() and is_same_puzzle(other, board) }
  claim is_same_puzzle(board, old board) and board.settled == old board.settled
  claim every win: Board {
    if is_listed(win, old found) or finishes(win, old board) { is_listed(win, found) }
  }

  if board.is_won() { found.push(board) }
  elbow = board.pivot()
  openings = board.openings()
  prove every win: Board {
    if finishes(win, board) {
      is_listed(win, found) or (win.snake.links.get(elbow) is some(way) and openings.has(way))
    }
  } by {
    a_solution_takes_an_opening(win, board)
  }

  for tried, direction in openings {
    invariant every other in found { other.is_won() and is_same_puzzle(other, board) }
    invariant is_same_puzzle(board, old board) and board.settled == old board.settled
    invariant every win: Board {
      if is_listed(win, old found) { is_listed(win, found) }
    }

    invariant every win: Board {
      if finishes(win, old board) {
        is_listed(win, found)
          or (win.snake.links.get(elbow) is some(way) and openings[tried..].has(way))
      }
    }

    board.point(direction)
    proof twisting_keeps_the_openings(old board, board, direction)
    if board.settle() {
      prove every win: Board {
        if finishes(win, old board) and win.snake.links.get(elbow) == direction {
          finishes(win, board)
        }
      } by {
        the_same_way_stays_on_a_solution(win, board, elbow)
      }

      explore(edit board, edit found)
    }

    board.loosen_to(elbow)
  }
}
