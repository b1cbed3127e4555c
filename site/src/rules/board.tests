import ./samples { board_for, played, two_floors, wandered }

test "the tail's run starts settled, and can't be loosened" {
  var board = board_for(two_floors)
  expect board.tip() == Cell { x: 2, y: 0, z: 0 }
  expect board.previous_elbow() is none
  board.loosen_to(each(-1..=3))
  expect board.settled.size == 3
}

fn start_in_two_floors(letters: Str, tail_x: Int) -> Board? {
  shape = Snake.parse(letters) else panic("not a snake")
  Board.start(board_for(two_floors).cavity, shape, Cell { x: tail_x, y: 0, z: 0 })
}

test "a snake with no elbow starts all the way in" {
  board = start_in_two_floors("ee", 0) else panic("it fits")
  expect board.settled.size == 3 and board.heading() is none and not board.is_won()
}

test "there's no start for a snake that's in the rock, folds back, or has just one cube" {
  (letters, tail_x) = each(("een", -1), ("een", 1), ("eensu", 0), ("", 0))
  expect start_in_two_floors(letters, tail_x) is none
}

test "a run doesn't settle in the rock" {
  var board = board_for(two_floors)
  board.point(:south)
  expect board.obstacle_toward(:south) == :rock
  expect not board.settle()
  expect board.openings() == [:north, :up]
}

test "a run doesn't settle in the body" {
  var board = played(board_for(two_floors), "nw")
  board.point(:south)
  expect board.obstacle_toward(:south) == :body
  expect not board.settle()
}

test "a run that would cross the body and then the rock is stopped by the body" {
  board = played(board_for(two_floors), "nwues")
  expect board.run_toward(:down).map(cell => board.obstacle_at(cell)) == [:body, :rock]
  expect board.obstacle_toward(:down) == :body
}

test "an elbow can't be straightened or folded" {
  var board = board_for(two_floors)
  board.point(each(Direction.east, Direction.west))
  expect board.snake.letters() == two_floors
}

test "the last run wins, and loosening it takes the win back" {
  var board = played(board_for(two_floors), "nwueswu")
  expect board.is_won() and board.openings().is_empty() and not board.settle()
  expect board.previous_elbow() == 11
  board.loosen_to(11)
  expect not board.is_won() and board.run_size() == 2
}

test "a run settles just where there's an opening" (choices: List<u8>, direction: Direction) {
  var board = wandered(board_for(two_floors), choices)
  is_an_opening = board.openings().has(direction)
  expected = board.settled + board.run_toward(direction)
  board.point(direction)
  expect (board.heading() == direction and board.settle()) == is_an_opening
  if is_an_opening { expect board.settled == expected }
}
