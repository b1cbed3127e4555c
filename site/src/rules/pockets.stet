// Finds the empty cells that the snake's body has cut off.
import ./board { Board, a_win_fills_the_cavity }
import ./grid { Cell, share_a_face }
import ./wins { finishes }

pub fn is_empty(board: Board, cell: Cell) -> Bool {
  claim result == (board.obstacle_at(cell) is none)

  board.cavity.cells.has(cell) and not board.settled.has(cell)
}

// A list in code has a largest size, but a path in a proof can always be made a cell longer.
spec data CellPath { cells: [Cell] }

// A path that starts at the last settled cube, and goes from face to face through empty cells.
spec fn is_free_path(board: Board, path: CellPath) -> Bool {
  path.cells.size > 0 and path.cells[0] == board.tip() and every i in 1..path.cells.size {
    is_empty(board, path.cells[i]) and share_a_face(path.cells[i - 1], path.cells[i])
  }
}

spec fn reaches(board: Board, path: CellPath, cell: Cell) -> Bool {
  is_free_path(board, path) and path.cells[path.cells.size - 1] == cell
}

spec fn is_joined(board: Board, cell: Cell) -> Bool {
  any path: CellPath { reaches(board, path, cell) }
}

// A cell is sealed if it's empty and no path reaches it.
pub spec fn is_sealed(board: Board, cell: Cell) -> Bool {
  is_empty(board, cell) and not is_joined(board, cell)
}

// No empty cell outside the region touches it.
spec fn is_closed(board: Board, region: [Cell]) -> Bool {
  every inside in region {
    every cell: Cell {
      if is_empty(board, cell) and share_a_face(inside, cell) { region.has(cell) }
    }
  }
}

pub fn sealed_cells(board: Board) -> List<Cell> {
  claim every cell: Cell { result.has(cell) == is_sealed(board, cell) }
  claim result.size == board.cavity.cells.keys().count(cell => is_sealed(board, cell))

  reached = flood(board)

  // A path starts in the flooded region and can't step out of it, since the region is closed.
  prove every path: CellPath {
    if is_free_path(board, path) { reached.has(path.cells[path.cells.size - 1]) }
  }

  board.cavity.cells.keys().filter(cell => is_empty(board, cell) and not reached.has(cell))
}

// The last settled cube, and every empty cell that can be reached from it.
fn flood(board: Board) -> List<Cell> {
  claim result.has(board.tip()) and is_closed(board, result)
  claim every cell in result { is_joined(board, cell) }

  var reached: List<Cell> = [board.tip()], done = 0
  prove reaches(board, CellPath { cells: reached }, board.tip())
  while done < reached.size {
    invariant every cell in reached { is_joined(board, cell) }
    invariant every i in 0..done {
      every cell: Cell {
        if is_empty(board, cell) and share_a_face(reached[i], cell) { reached.has(cell) }
      }
    }

    fresh =
      reached[done].neighbors().filter(cell => is_empty(board, cell) and not reached.has(cell))
    prove every cell in fresh { is_joined(board, cell) } by {
      joins_neighbor(board, reached[done], cell)
    }

    reached.extend(fresh)
    done += 1
  }

  reached
}

// The rest of a solution is itself a path, which goes through every empty cell.
pub proof fn a_solution_seals_nothing(win: Board, board: Board) {
  require finishes(win, board)
  claim every cell in board.cavity.cells { not is_sealed(board, cell) }

  a_win_fills_the_cavity(win)
  prove every cube in board.pivot()..win.settled.size { is_joined(board, win.settled[cube]) } by {
    path_joins(board, CellPath { cells: win.settled[board.pivot()..cube + 1] }, win.settled[cube])
  }
}

pub proof fn twisting_keeps_the_pockets(a: Board, b: Board, cell: Cell) {
  require identical(a.cavity, b.cavity) and a.settled == b.settled and is_sealed(a, cell)
  claim is_sealed(b, cell)

  prove every path: CellPath { not reaches(b, path, cell) } by { prove not reaches(a, path, cell) }
}

proof fn joins_neighbor(board: Board, from: Cell, to: Cell) {
  require is_joined(board, from) and is_empty(board, to) and share_a_face(from, to)
  claim is_joined(board, to)

  prove every path: CellPath {
    if reaches(board, path, from) { is_joined(board, to) }
  } by {
    path_joins(board, CellPath { cells: path.cells + [to] }, to)
  }
}

proof fn path_joins(board: Board, path: CellPath, cell: Cell) {
  require reaches(board, path, cell)
  claim is_joined(board, cell)
}
