test "each level has just one solution, and doesn't start in its shape" {
  level = each(Level.all)
  game = Cleft.level(level).new_game()
  expect game.solutions.map(it => it.snake.letters()) == [level.route]
  expect game.board.snake.letters() != level.route
}

test "a wild cleft can be won, and goes through all of its floors" (
  roominess: Roominess,
  seed: u32,
) {
  game = Cleft.wild(roominess, seed).new_game()
  expect game.board.cavity.mouth.z == roominess.extent.floors + 1
  expect game.board.cavity.cells.all(cell => cell.z >= 0)
  expect not game.board.is_won()
}

// Only the seed is saved, so a change to the carver would swap the cleft under someone's game.
test "a seed still carves the cleft that it always has" {
  routes = Roominess.all.map(roominess => Cleft.wild(roominess, 4_000_000_000).solved().letters())
  expect routes == ["seenwuseenwuu", "wneeueswwnuunesdswwnunuu", "ueennwdswwneuseuennwswnuu"]
}

test "a snake that crosses itself, or whose head isn't on top, is no puzzle" {
  expect puzzle.set_up(Snake.parse(each("enwsuu", "eun", "")) else never) is none
}
