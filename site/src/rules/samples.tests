// Boards for the other tests.
import ./board { Board }
import ./cavity { Cavity }
import ./chalk { Chalk }
import ./choices { Choices }
import ./grid { Cell }
import ./snake { Snake }

// Two floors of 3 by 2 cells, under a throat and a mouth at x = 0, y = 0.
pub const two_floors = "eenwwueeswwuu"

// Three such floors, with the throat at x = 2, y = 1.
pub const three_floors = "eenwwueeswwunesenuu"

// The start of the puzzle that `route` solves.
pub fn board_for(route: Str) -> Board {
  tail = Cell { x: 0, y: 0, z: 0 }
  solved = Snake.parse(route) else panic("not a snake")
  hollow = Cavity.around(solved.cells(tail)) else panic("the head isn't on top")
  Board.start(hollow, solved, tail) else panic("the tail doesn't fit")
}

// Settles a run for each letter of `moves`.
pub fn played(take start: Board, moves: Str) -> Board {
  var result = start
  for direction in (Snake.parse(moves) else panic("not moves")).links {
    result.point(direction)
    if result.heading() != direction or not result.settle() {
      panic("{direction.name} doesn't fit")
    }
  }

  result
}

// Settles a run for each choice, which picks one of the openings, until there are none.
pub fn wandered(take start: Board, choices: [u8]) -> Board {
  var result = start
  for choice in choices {
    openings = result.openings()
    if openings.is_empty() { break }
    result.point(openings[Int(choice) % openings.size])
    if not result.settle() { panic("an opening doesn't fit") }
  }

  result
}

pub fn choices_on(board: Board) -> Choices { Choices.of(board, Chalk.of(board)) }
