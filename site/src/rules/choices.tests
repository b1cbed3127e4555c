import ./progress { Attempt }
import ./samples { board_for, choices_on, played, two_floors }

test "a run that starts in an empty cell and then hits the rock has one cube of each" {
  var board = played(board_for(two_floors), "n")
  board.point(:up)
  run = choices_on(board).offered else never
  expect run.fit == :blocked and run.cubes.map(cube => cube.fit) == [:open, :blocked]
}

test "a chalked run is chalked in every cube, and still has a ring beside the open one" {
  moves: List<Direction> = [:south, :east, :up, :north]
  game = Attempt { cleft: :level(:nook), moves, chalk: ["seune"] }.resume()
  runs = Choices.of(game.board, game.chalk).fitting
  expect runs.map(run => (run.way, run.fit)) == [(:east, :chalked), (:up, :open)]
  expect runs[0].cubes == [Cube { cell: Cell { x: 1, y: 0, z: 1 }, fit: :chalked }]
  expect runs[1].end == Cell { x: 0, y: 0, z: 2 }
}

test "a won board offers nothing" {
  expect choices_on(played(board_for(two_floors), "nwueswu"))
    == Choices { offered: none, fitting: [] }
}
