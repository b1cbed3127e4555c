import ../rules/clefts { Cleft }
import ../rules/game { Move }

fn are_close(a: Vector, b: Vector) -> Bool { (a - b).dot(a - b) < 0.000001 }

test "the snake never jumps, and ends up where the board has it" (moves: List<Move>) {
  var game = Cleft.level(:larder).new_game()
  var pose = Pose(game.board)
  for move in moves {
    pose.approach(game.board, 0.3)
    before = pose.blocks(game.board)
    game.play(move)
    pose.approach(game.board, 0.0)
    for i, block in pose.blocks(game.board) { expect are_close(block.center, before[i].center) }
  }

  board = game.board
  pose.approach(board, 1.0)
  blocks = pose.blocks(board)
  cells = board.snake.cells(board.settled[0])
  for i in 0..=board.pivot() + board.run_size() {
    expect are_close(blocks[i].center, center_of(cells[i]))
  }

  for i, link in board.snake.links {
    expect are_close(blocks[i + 1].center - blocks[i].center, unit(link) * pose.spans[i])
  }
}
