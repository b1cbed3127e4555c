// The tests' own reckoning of where the rings are. Keep it apart from the code that places them.
import ../rules/board { Board }
import ../rules/grid { Direction }
import ./space { Vector, center_of, unit }

// The center of the cell in which the next run would end, if it pointed this way.
pub fn ring_cell(board: Board, way: Direction) -> Vector {
  center_of(board.tip()) + unit(way) * F64(board.run_size())
}

pub fn ring_cells(board: Board) -> List<Vector> {
  board.openings().map(way => ring_cell(board, way))
}
