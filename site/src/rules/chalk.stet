// The player's notes: which runs have been tried, and have failed.
import ./board { Board, fits, is_same_puzzle }
import ./grid { Cell, Direction }
import ./outlook { Outlook, is_warned }
import ./snake { Snake }

// One direction at one elbow. `before` has the cells of the settled cubes, up to that elbow.
data Turning { before: List<Cell>, way: Direction }

pub type Chalk { turnings: Set<Turning> = Set() }

// What settling this board's runs, one after another, would have chalked.
pub fn Chalk.of(board: Board) -> Chalk {
  claim is_true_of(result, board) and has_each_warning(result, board)

  var chalk = Chalk {}, earlier = copy board
  loop {
    chalk.note(earlier)
    earlier.loosen_to(earlier.previous_elbow() else return chalk)
  }
}

pub fn Chalk.is_empty(self) -> Bool { @turnings.is_empty() }

// Whether the run that would go this way, after exactly these settled cubes, is chalked.
pub fn Chalk.has(self, before: [Cell], way: Direction) -> Bool {
  @turnings.has(Turning { before, way })
}

// Whether a settled run swings on this cube, and is chalked.
pub fn Chalk.crosses(self, board: Board, elbow: Int) -> Bool {
  board.snake.is_elbow(elbow)
    and elbow < board.pivot()
    and @has(board.settled[..elbow + 1], board.snake.links[elbow])
}

// The elbow of the earliest settled run that's chalked.
pub fn Chalk.fork(self, board: Board) -> Int? {
  claim if result is some(elbow) { @crosses(board, elbow) }
  claim every elbow in 0..(result else board.pivot()) { not @crosses(board, elbow) }

  for elbow in 0..board.pivot() {
    if @crosses(board, elbow) { return elbow }
  }

  none
}

// The ways in which the next run fits and isn't chalked.
pub fn Chalk.open_ways(self, board: Board) -> List<Direction> {
  claim every way: Direction { result.has(way) == is_open(self, board, way) }

  board.openings().filter(way => not @has(board.settled, way))
}

// Whether a settled run swings on this cube, and another that isn't chalked would fit there.
pub fn Chalk.leaves_another_way(self, board: Board, elbow: Int) -> Bool {
  if not board.snake.is_elbow(elbow) or elbow >= board.pivot() { return false }
  var earlier = copy board
  earlier.loosen_to(elbow)
  @open_ways(earlier).any(way => way != board.snake.links[elbow])
}

// Whether runs fit after the settled cubes, but all are chalked.
pub fn Chalk.bars_every_way(self, board: Board) -> Bool {
  claim result == is_spent(self, board)

  openings = board.openings()
  not openings.is_empty() and openings.all(way => @has(board.settled, way))
}

// If the last settled run has brought a warning, this chalks it, and then each run before it that's
// left with no way on.
pub fn Chalk.note(edit self, board: Board) {
  proved require is_true_of(self, board)
  claim is_true_of(self, board) and keeps(old self, self)
  claim if is_warned(board) {
    ends_in_chalk(self, board) or board.previous_elbow() is none
  } else {
    identical(self, old self)
  }

  var trial = copy board, has_failed = Outlook.of(board).is_stuck()
  while has_failed and trial.previous_elbow() is some(elbow) {
    trial.loosen_to(elbow)
    @turnings.put(Turning { before: trial.settled, way: trial.snake.links[elbow] })
    has_failed = @bars_every_way(trial)
  }
}

// The chalk as it's saved. A trail spells the moves that lead to a chalked run and settle it, as in
// "seune". They're sorted, so the same chalk always gives the same list.
pub fn Chalk.trails(self) -> List<Text> { @turnings.map(trail_to).sorted() }

fn trail_to(turning: Turning) -> Text {
  laid = Snake.along(turning.before)
  Snake { links: laid.runs()[1..].map(run => laid.links[run.from]) + [turning.way] }.letters()
}

// Plays saved trails in this board's puzzle, and notes the warnings that they bring. So a trail
// that has been tampered with can only chalk a run that does fail.
pub fn Chalk.recall(edit self, board: Board, trails: [Text]) {
  proved require is_true_of(self, board)
  claim is_true_of(self, board) and keeps(old self, self)

  var scout = copy board
  for trail in trails {
    scout.retrace((Snake.parse(trail) else continue).links)
    @note(scout)
  }
}

// What holds of the chalk on every board of this one's puzzle.
pub spec fn is_true_of(chalk: Chalk, board: Board) -> Bool {
  every other: Board {
    if is_same_puzzle(other, board) { obeys_the_rules(chalk, other) }
  }
}

// A run is chalked only if it brings a warning or every way on from it is chalked, and in the
// second case it always is. No run of a solution is chalked.
spec fn obeys_the_rules(chalk: Chalk, board: Board) -> Bool {
  (if ends_in_chalk(chalk, board) { is_warned(board) or is_spent(chalk, board) })
    and (if is_spent(chalk, board) {
      ends_in_chalk(chalk, board) or board.previous_elbow() is none
    })
    and if board.is_won() {
      every elbow: Int { not chalk.crosses(board, elbow) }
    }
}

// Whether each of the settled runs that brought a warning is chalked.
pub spec fn has_each_warning(chalk: Chalk, board: Board) -> Bool {
  every earlier: Board {
    if is_same_puzzle(earlier, board) and earlier.settled.is_prefix_of(board.settled) {
      not is_warned(earlier) or ends_in_chalk(chalk, earlier) or earlier.previous_elbow() is none
    }
  }
}

pub spec fn is_open(chalk: Chalk, board: Board, way: Direction) -> Bool {
  fits(board, way) and not chalk.has(board.settled, way)
}

pub spec fn is_spent(chalk: Chalk, board: Board) -> Bool {
  (any way: Direction { fits(board, way) })
    and every way: Direction { not fits(board, way) or chalk.has(board.settled, way) }
}

// Whether the last settled run is chalked.
pub spec fn ends_in_chalk(chalk: Chalk, board: Board) -> Bool {
  board.previous_elbow() is some(elbow) and chalk.crosses(board, elbow)
}

pub spec fn keeps(earlier: Chalk, later: Chalk) -> Bool {
  every turning in earlier.turnings { later.turnings.has(turning) }
}
