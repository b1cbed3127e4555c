import ./clefts { Cleft }
import ./pockets
import ./samples { board_for, played, three_floors, two_floors }
import ./snake { Snake }

fn game_after(route: Str, moves: Str) -> Game {
  var game = Game.of(board_for(route)) else panic("no solution")
  for direction in (Snake.parse(moves) else panic("not moves")).links {
    game.play(:point(direction))
    game.play(:settle)
  }

  game
}

// Tries all four twists of every elbow from `pivot` on, and only looks at the cavity at the end.
fn solve_slowly(start: Board, edit shape: Snake, pivot: Int, edit found: List<Text>) {
  if pivot == shape.links.size {
    cells = shape.cells(start.settled[0])
    if Set.of(cells) == start.cavity.cells and cells.last() == start.cavity.mouth {
      found.push(shape.letters())
    }

    return
  }

  for _ in 0..4 {
    shape.twist(pivot)
    solve_slowly(start, edit shape, start.snake.run_end(pivot), edit found)
  }
}

test "the solver finds the same solutions as trying every shape" {
  start = board_for(each(two_floors, "enwueswuu", "euwndeuuu"))
  var shape = copy start.snake, expected = List<Text>()
  solve_slowly(start, edit shape, start.pivot(), edit expected)
  expect solver.solutions(start).map(it => it.snake.letters()).sorted() == expected.sorted()
}

test "rewinding keeps the good twists and loosens the rest" {
  var game = game_after(three_floors, "nwueuw")
  expect game.board.settled.size == 12 and game.hint() is none
  for _ in 0..2 {
    game.play(:rewind)
    expect game.board.settled.size == 9 and game.hint() == :south
  }
}

test "twisting back undoes a twist" {
  var game = game_after(two_floors, "")
  game.play(:twist)
  expect game.board.heading() == :up
  game.play(:twist_back)
  expect game.board.snake.letters() == two_floors
}

test "after any moves, a rewind and then hints win without sealing a pocket" (moves: List<Move>) {
  var game = game_after(three_floors, "")
  for move in moves { game.play(move) }
  game.play(:rewind)
  for _ in 0..three_floors.size {
    expect pockets.sealed_cells(game.board).is_empty()
    game.play(:hint)
    game.play(:settle)
  }

  expect game.board.is_won()
}

test "a game that's made partway knows the solutions that it has already left" {
  game = Game.of(played(board_for(three_floors), "nwueuw")) else panic("no solution")
  expect game.solutions.map(it => it.snake.letters()) == [three_floors]
}

test "a game that's made partway is chalked as if its runs had just been played" {
  (route, moves) = each((two_floors, "uwn"), (two_floors, "nw"), ("uedswwnuneeuu", "wne"))
  game = Game.of(played(board_for(route), moves)) else panic("no solution")
  expect game.chalk == game_after(route, moves).chalk
  expect game.chalk.crosses(game.board, game.board.previous_elbow() else never) == (moves != "nw")
}

test "following the chalk wins The Great Chimney in 108 settles, 27 of them by 39 returns" {
  var game = Cleft.level(:chimney).new_game(), settles = 0, returns = 0, only_ways = 0
  while not game.board.is_won() {
    if game.chalk.fork(game.board) is some(fork) {
      game.play(:back_to_fork)
      only_ways += game.board.snake.runs().count(run => fork <= run.from < game.board.pivot())
      returns += 1
    } else if game.chalk.open_ways(game.board).has(game.board.heading() else never) {
      game.play(:settle)
      settles += 1
    } else {
      game.play(:twist)
    }
  }

  expect (settles + only_ways, only_ways, returns) == (108, 27, 39)
}
