import ./samples { board_for, played, three_floors, two_floors, wandered }

fn places(cells: [Cell]) -> List<(Int, Int, Int)> {
  cells.map(cell => (cell.x, cell.y, cell.z)).sorted()
}

test "nothing is sealed on the way to a win" {
  expect sealed_cells(played(board_for(two_floors), "nwueswu".first_bytes(each(0..=7)))).is_empty()
}

test "a pocket isn't sealed while the last cube still touches it" {
  expect sealed_cells(played(board_for(two_floors), "uw")).is_empty()
}

test "passing under the throat seals it" {
  expect places(sealed_cells(played(board_for(two_floors), "uwn"))) == [(0, 0, 2), (0, 0, 3)]
}

// Strikes off the empty cells that touch something open, until a whole round strikes off none.
fn sealed_slowly(board: Board) -> List<Cell> {
  var open: List<Cell> = [board.settled[board.settled.size - 1]]
  var left = board.cavity.cells.keys().filter(cell => not board.settled.has(cell))
  loop {
    touching = left.filter(
      a => open.any(b => (a.x - b.x).abs() + (a.y - b.y).abs() + (a.z - b.z).abs() == 1)
    )
    if touching.is_empty() { return left }
    left.retain(cell => not touching.has(cell))
    open.extend(touching)
  }
}

test "the flood agrees with a slow search" (choices: List<u8>) {
  board = wandered(board_for(three_floors), choices)
  expect places(sealed_cells(board)) == places(sealed_slowly(board))
}
