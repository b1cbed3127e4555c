// What's true of every way to win, whether or not the solver has found it. Nothing here runs.
import ./board { Board, fits, is_clear, is_same_puzzle }
import ./grid { Direction, is_along }

// Whether `win` solves the board's puzzle, with the cubes that are settled left where they are.
pub spec fn finishes(win: Board, board: Board) -> Bool {
  win.is_won() and is_same_puzzle(win, board) and board.settled.is_prefix_of(win.settled)
}

pub spec fn can_be_finished(board: Board) -> Bool {
  any win: Board { finishes(win, board) }
}

// Whether a solution goes on from the settled cubes, and points the next run this way.
pub spec fn leads_to_a_win(board: Board, way: Direction) -> Bool {
  any win: Board {
    finishes(win, board) and win.snake.links.get(board.pivot()) == way
  }
}

// Trying just the openings misses no solution, and a board that has none can't be finished.
pub proof fn a_solution_takes_an_opening(win: Board, board: Board) {
  require finishes(win, board)
  claim if board.has_loose_cubes() {
    fits(board, win.snake.links[board.pivot()])
  } else {
    board.is_won() and board.settled == win.settled
  }

  if board.has_loose_cubes() {
    pivot = board.pivot()
    a_run_is_straight(win, pivot, pivot + board.run_size())
    prove every steps in 1..=board.run_size() {
      is_clear(board.settled, board.cavity, win.snake.links[pivot], steps)
    } by {
      prove is_along(board.tip(), win.snake.links[pivot], steps, win.settled[pivot + steps])
      prove not board.settled.has(win.settled[pivot + steps])
    }
  }
}

proof fn a_run_is_straight(board: Board, from: Int, to: Int) {
  require 0 <= from < to < board.settled.size
  require every cube in from + 1..to { not board.snake.is_elbow(cube) }
  claim every cube in from..=to {
    is_along(board.settled[from], board.snake.links[from], cube - from, board.settled[cube])
  }

  prove every cube in from..to { board.snake.links[cube] == board.snake.links[from] }
}

// A board stays on a solution if its last run, which swung on the cube `from`, went the same way.
pub proof fn the_same_way_stays_on_a_solution(win: Board, board: Board, from: Int) {
  require win.is_won() and is_same_puzzle(win, board) and 0 <= from < board.pivot()
  require every cube in from + 1..board.pivot() { not board.snake.is_elbow(cube) }
  require every cube in 0..=from { board.settled[cube] == win.settled[cube] }
  require board.snake.links[from] == win.snake.links[from]
  claim finishes(win, board)

  a_run_is_straight(win, from, board.pivot())
  a_run_is_straight(board, from, board.pivot())
}

// Two boards have the same settled cubes if their last runs went the same way from the same place.
pub proof fn the_same_way_ends_in_the_same_place(a: Board, b: Board, from: Int) {
  require is_same_puzzle(a, b) and a.previous_elbow() == from and b.previous_elbow() == from
  require a.settled[..from + 1] == b.settled[..from + 1]
    and a.snake.links[from] == b.snake.links[from]
  claim a.settled == b.settled

  prove a.pivot() == b.pivot()

  a_run_is_straight(a, from, a.pivot())
  a_run_is_straight(b, from, b.pivot())
}

pub proof fn twisting_keeps_the_openings(before: Board, after: Board, way: Direction) {
  require is_same_puzzle(before, after) and after.settled == before.settled and fits(before, way)
  claim fits(after, way)

  prove after.snake.links[after.pivot() - 1] == before.snake.links[before.pivot() - 1]
  prove after.run_size() == before.run_size()
}
