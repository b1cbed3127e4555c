// The player's notes: which runs have been tried, and have failed.
import ./board { Board, fits, is_same_puzzle }
import ./grid { Cell, Direction }
import ./outlook { Outlook, a_solution_brings_no_warning, is_warned, twisting_keeps_the_warning }
import ./snake { Snake }
import ./wins {
  a_solution_takes_an_opening, finishes, the_same_way_ends_in_the_same_place,
  twisting_keeps_the_openings,
}

part proofs/chalk

// One direction at one elbow. `before` has the cells of the settled cubes, up to that elbow.
data Turning { before: List<Cell>, way: Direction }

pub type Chalk { turnings: Set<Turning> = Set() }

// What settling this board's runs, one after another, would have chalked.
pub fn Chalk.of(board: Board) -> Chalk {
  claim is_true_of(result, board) and has_each_warning(result, board)

  var chalk = Chalk {}, earlier = copy board
  proof no_chalk_is_true(chalk, board)
  loop {
    // The runs are noted from the last one back.
    invariant has_each_warning_beyond(chalk, board, earlier.pivot())

    spec before = chalk
    chalk.note(earlier)
    proof one_more_warning_is_noted(before, chalk, board, earlier)
    earlier.loosen_to(earlier.previous_elbow() else return chalk)
  }
}

pub fn Chalk.is_empty(self) -> Bool { @turnings.is_empty() }

// Whether the run that would go this way, after exactly these settled cubes, is chalked.
pub fn Chalk.has(self, before: [Cell], way: Direction) -> Bool {
  @turnings.has(Turning { before, way })
}

// Whether a settled run swings on this cube, and is chalked.
pub fn Chalk.crosses(self, board: Board, elbow: Int) -> Bool {
  board.snake.is_elbow(elbow)
    and elbow < board.pivot()
    and @has(board.settled[..elbow + 1], board.snake.links[elbow])
}

// The elbow of the earliest settled run that's chalked.
pub fn Chalk.fork(self, board: Board) -> Int? {
  claim if result is some(elbow) { @crosses(board, elbow) }
  claim every elbow in 0..(result else board.pivot()) { not @crosses(board, elbow) }

  for elbow in 0..board.pivot() {
    if @crosses(board, elbow) { return elbow }
  }

  none
}

// The ways in which the next run fits and isn't chalked.
pub fn Chalk.open_ways(self, board: Board) -> List<Direction> {
  claim every way: Direction { result.has(way) == is_open(self, board, way) }

  board.openings().filter(way => not @has(board.settled, way))
}

// Whether a settled run swings on this cube, and another that isn't chalked would fit there.
pub fn Chalk.leaves_another_way(self, board: Board, elbow: Int) -> Bool {
  if not board.snake.is_elbow(elbow) or elbow >= board.pivot() { return false }
  var earlier = copy board
  earlier.loosen_to(elbow)
  @open_ways(earlier).any(way => way != board.snake.links[elbow])
}

// Whether runs fit after the settled cubes, but all are chalked.
pub fn Chalk.bars_every_way(self, board: Board) -> Bool {
  claim result == is_spent(self, board)

  openings = board.openings()
  not openings.is_empty() and openings.all(way => @has(board.settled, way))
}

// If the last settled run has brought a warning, this chalks it, and then each run before it that's
// left with no way on.
pub fn Chalk.note(edit self, board: Board) {
  proved require is_true_of(self, board)
  claim is_true_of(self, board) and keeps(old self, self)
  claim adds_only_to(board, old self, self)
  claim if is_warned(board) { is_noted(self, board) } else { identical(self, old self) }

  var trial = copy board, has_failed = Outlook.of(board).is_stuck()
  if not has_failed { return }
  proof a_warning_is_yet_to_be_noted(self, board)
  while has_failed and trial.previous_elbow() is some(elbow) {
    invariant leads_to(trial, board) and trial.snake == board.snake
    invariant keeps(old self, self) and adds_only_to(board, old self, self)
    invariant if has_failed { is_true_but_for(self, trial) } else { is_true_of(self, trial) }
    invariant is_noted(self, board) or (has_failed and trial.settled == board.settled)

    spec (before, failed) = (self, trial)
    trial.loosen_to(elbow)
    @turnings.put(Turning { before: trial.settled, way: trial.snake.links[elbow] })
    proof chalking_a_failed_run(before, self, failed, trial)
    proof if failed.settled == board.settled { twisting_changes_nothing(self, failed, board) }
    proof more_chalk_keeps_a_note(before, self, board)
    has_failed = @bars_every_way(trial)
  }

  proof if has_failed { the_tail_needs_no_note(self, trial) }
}

// The chalk as it's saved. A trail spells the moves that lead to a chalked run and settle it, as in
// "seune". They're sorted, so the same chalk always gives the same list.
pub fn Chalk.trails(self) -> List<Text> { @turnings.map(trail_to).sorted() }

fn trail_to(turning: Turning) -> Text {
  laid = Snake.along(turning.before)
  Snake { links: laid.runs()[1..].map(run => laid.links[run.from]) + [turning.way] }.letters()
}

// Plays saved trails in this board's puzzle, and notes the warnings that they bring. So a trail
// that has been tampered with can only chalk a run that does fail.
pub fn Chalk.recall(edit self, board: Board, trails: [Text]) {
  proved require is_true_of(self, board)
  claim is_true_of(self, board) and keeps(old self, self)

  var scout = copy board
  for trail in trails {
    invariant is_same_puzzle(scout, board) and is_true_of(self, board) and keeps(old self, self)

    scout.retrace((Snake.parse(trail) else continue).links)
    @note(scout)
  }
}

// What holds of the chalk on every board of this one's puzzle: it's fair, and a run is always
// chalked if every way on from it is.
pub spec fn is_true_of(chalk: Chalk, board: Board) -> Bool {
  opaque
  every other: Board {
    if is_same_puzzle(other, board) {
      is_fair(chalk, other) and (not is_spent(chalk, other) or is_noted(chalk, other))
    }
  }
}

// The last settled run is chalked only if it brings a warning, or every way on from it is chalked.
// No run of a solution is chalked.
spec fn is_fair(chalk: Chalk, board: Board) -> Bool {
  (not ends_in_chalk(chalk, board) or is_warned(board) or is_spent(chalk, board))
    and (not board.is_won() or has_no_cross(chalk, board))
}

pub spec fn has_no_cross(chalk: Chalk, board: Board) -> Bool {
  every elbow in 0..board.pivot() { not chalk.crosses(board, elbow) }
}

// Whether each of the settled runs that brought a warning is chalked.
pub spec fn has_each_warning(chalk: Chalk, board: Board) -> Bool {
  opaque
  every earlier: Board {
    if leads_to(earlier, board) and is_warned(earlier) { is_noted(chalk, earlier) }
  }
}

pub spec fn leads_to(earlier: Board, board: Board) -> Bool {
  is_same_puzzle(earlier, board) and earlier.settled.is_prefix_of(board.settled)
}

pub spec fn is_open(chalk: Chalk, board: Board, way: Direction) -> Bool {
  fits(board, way) and not chalk.has(board.settled, way)
}

// There's no warning, no settled run is chalked, and the offered run is open.
pub spec fn offers_an_open_run(chalk: Chalk, board: Board) -> Bool {
  not is_warned(board)
    and has_no_cross(chalk, board)
    and board.heading() is some(way)
    and is_open(chalk, board, way)
}

// Whether each settled run beyond this cube was the only open way at its elbow.
pub spec fn had_no_choice(chalk: Chalk, board: Board, cube: Int) -> Bool {
  opaque
  every earlier: Board {
    if leads_to(earlier, board) and cube <= earlier.pivot() < board.pivot() {
      is_the_only_way(chalk, earlier, board.snake.links[earlier.pivot()])
    }
  }
}

spec fn is_the_only_way(chalk: Chalk, board: Board, only: Direction) -> Bool {
  every way: Direction { is_open(chalk, board, way) == (way == only) }
}

// Another way than the offered one is open, or the offered run would bring a warning or the win.
pub spec fn is_left_to_the_player(chalk: Chalk, board: Board) -> Bool {
  (any way: Direction { is_open(chalk, board, way) and board.heading() != way })
    or any ahead: Board {
      settles_the_offered_run(ahead, board) and (is_warned(ahead) or ahead.is_won())
    }
}

pub spec fn settles_the_offered_run(ahead: Board, board: Board) -> Bool {
  leads_to(board, ahead) and ahead.snake == board.snake and ahead.previous_elbow() == board.pivot()
}

spec fn is_spent(chalk: Chalk, board: Board) -> Bool {
  opaque
  (any way: Direction { fits(board, way) })
    and every way: Direction { not fits(board, way) or chalk.has(board.settled, way) }
}

// Whether the last settled run is chalked.
spec fn ends_in_chalk(chalk: Chalk, board: Board) -> Bool {
  board.previous_elbow() is some(elbow) and chalk.crosses(board, elbow)
}

// The same, except that the tail's run is never chalked.
pub spec fn is_noted(chalk: Chalk, board: Board) -> Bool {
  ends_in_chalk(chalk, board) or board.previous_elbow() is none
}

pub spec fn keeps(earlier: Chalk, later: Chalk) -> Bool {
  every turning in earlier.turnings { later.turnings.has(turning) }
}

// Whether all the new chalk is on runs that are settled on this board.
pub spec fn adds_only_to(board: Board, earlier: Chalk, later: Chalk) -> Bool {
  every turning in later.turnings {
    elbow = turning.before.size - 1
    earlier.turnings.has(turning)
      or (0 < elbow < board.pivot()
        and turning.before.is_prefix_of(board.settled)
        and turning.way == board.snake.links[elbow])
  }
}
