// Why chalk stays true as it's added to, and why there's always a way on from a fork.
part of chalk

// `is_true_of`, while this board's last run has failed and is yet to be chalked.
spec fn is_true_but_for(chalk: Chalk, failed: Board) -> Bool {
  opaque
  (is_warned(failed) or is_spent(chalk, failed)) and every other: Board {
    if is_same_puzzle(other, failed) {
      is_fair(chalk, other)
        and (not is_spent(chalk, other)
          or is_noted(chalk, other)
          or other.settled == failed.settled)
    }
  }
}

// `has_each_warning`, for just the runs that end beyond this cube.
spec fn has_each_warning_beyond(chalk: Chalk, board: Board, cube: Int) -> Bool {
  every later: Board {
    if leads_to(later, board) and later.pivot() > cube and is_warned(later) {
      is_noted(chalk, later)
    }
  }
}

pub proof fn chalk_is_true_of_the_whole_puzzle(chalk: Chalk, a: Board, b: Board) {
  about is_true_of(chalk, a), is_true_of(chalk, b)
  claim if is_true_of(chalk, a) and is_same_puzzle(a, b) { is_true_of(chalk, b) }

  unfold is_true_of(chalk, a)
}

pub proof fn going_back_keeps_each_warning(chalk: Chalk, board: Board, earlier: Board) {
  about has_each_warning(chalk, board), has_each_warning(chalk, earlier)
  claim if has_each_warning(chalk, board) and leads_to(earlier, board) {
    has_each_warning(chalk, earlier)
  }

  unfold has_each_warning(chalk, board)
}

proof fn no_chalk_is_true(chalk: Chalk, board: Board) {
  require chalk.is_empty()
  claim is_true_of(chalk, board)

  prove every other: Board { not is_spent(chalk, other) }
}

pub proof fn no_solution_is_chalked(chalk: Chalk, board: Board, win: Board) {
  require is_true_of(chalk, board) and win.is_won() and is_same_puzzle(win, board)
  claim has_no_cross(chalk, win)
}

proof fn elbows_are_the_same(a: Board, b: Board) {
  require is_same_puzzle(a, b)
  claim every cube: Int { a.snake.is_elbow(cube) == b.snake.is_elbow(cube) }
}

proof fn crosses_are_the_same(chalk: Chalk, earlier: Board, board: Board, elbow: Int) {
  require leads_to(earlier, board) and 0 <= elbow < earlier.pivot()
  claim chalk.crosses(earlier, elbow) == chalk.crosses(board, elbow)
}

proof fn twisting_changes_nothing(chalk: Chalk, a: Board, b: Board) {
  require is_same_puzzle(a, b) and a.settled == b.settled
  claim is_warned(a) == is_warned(b) and is_spent(chalk, a) == is_spent(chalk, b)
  claim is_noted(chalk, a) == is_noted(chalk, b)

  // Each of these facts is needed in both directions.
  if is_warned(a) { twisting_keeps_the_warning(a, b) }
  if is_warned(b) { twisting_keeps_the_warning(b, a) }
  prove every way: Direction { fits(a, way) == fits(b, way) } by {
    if fits(a, way) { twisting_keeps_the_openings(a, b, way) }
    if fits(b, way) { twisting_keeps_the_openings(b, a, way) }
  }

  elbows_are_the_same(a, b)
  if a.previous_elbow() is some(elbow) { crosses_are_the_same(chalk, a, b, elbow) }
}

proof fn more_chalk_keeps_a_note(before: Chalk, after: Chalk, board: Board) {
  require keeps(before, after)
  claim if is_noted(before, board) { is_noted(after, board) }
  claim if is_spent(before, board) { is_spent(after, board) }

  unfold is_spent(before, board)
  unfold is_spent(after, board)
}

proof fn a_warning_is_yet_to_be_noted(chalk: Chalk, board: Board) {
  require is_true_of(chalk, board) and is_warned(board)
  claim is_true_but_for(chalk, board)
}

proof fn the_tail_needs_no_note(chalk: Chalk, board: Board) {
  require is_true_but_for(chalk, board) and board.previous_elbow() is none
  claim is_true_of(chalk, board)

  prove every other: Board {
    if is_same_puzzle(other, board) and other.settled == board.settled { is_noted(chalk, other) }
  }
}

// A solution goes on by a run that fits and isn't chalked.
proof fn a_solution_has_not_failed(chalk: Chalk, win: Board, board: Board) {
  require finishes(win, board) and has_no_cross(chalk, win)
  claim not is_warned(board) and not is_spent(chalk, board)

  a_solution_brings_no_warning(win, board)
  a_solution_takes_an_opening(win, board)
}

// `after` is `before` with the last run of `failed` chalked, and `back` is where that run began.
spec fn is_chalking(before: Chalk, after: Chalk, failed: Board, back: Board) -> Bool {
  leads_to(back, failed)
    and failed.previous_elbow() == back.pivot()
    and keeps(before, after)
    and after.has(back.settled, failed.snake.links[back.pivot()])
    and every turning in after.turnings {
      before.turnings.has(turning)
        or (turning.before == back.settled and turning.way == failed.snake.links[back.pivot()])
    }
}

proof fn chalking_a_failed_run(before: Chalk, after: Chalk, failed: Board, back: Board) {
  require is_true_but_for(before, failed) and is_chalking(before, after, failed, back)
  claim is_noted(after, failed)
  claim if is_spent(after, back) { is_true_but_for(after, back) } else { is_true_of(after, back) }

  prove failed.settled[..back.pivot() + 1] == back.settled
  prove is_noted(after, failed)

  prove every other: Board {
    if is_same_puzzle(other, back) { is_fair(after, other) }
  } by {
    chalking_a_failed_run_is_fair(before, after, failed, back, other)
  }

  prove every other: Board {
    if is_same_puzzle(other, back) and is_spent(after, other) {
      is_noted(after, other) or (other.settled == back.settled and is_spent(after, back))
    }
  } by {
    more_chalk_keeps_a_note(before, after, other)
    if other.settled == failed.settled { twisting_changes_nothing(after, other, failed) }
    if other.settled == back.settled {
      twisting_changes_nothing(after, other, back)
    } else {
      chalking_spends_no_other(before, after, failed, back, other)
    }
  }
}

proof fn chalking_spends_no_other(
  before: Chalk,
  after: Chalk,
  failed: Board,
  back: Board,
  other: Board,
) {
  require is_chalking(before, after, failed, back)
    and other.settled != back.settled
    and is_spent(after, other)
  claim is_spent(before, other)

  unfold is_spent(after, other)
  unfold is_spent(before, other)
}

proof fn chalking_a_failed_run_is_fair(
  before: Chalk,
  after: Chalk,
  failed: Board,
  back: Board,
  other: Board,
) {
  require is_chalking(before, after, failed, back)
    and (is_warned(failed) or is_spent(before, failed))
  require is_same_puzzle(other, failed) and is_fair(before, other)
  claim is_fair(after, other)

  elbow = back.pivot()
  more_chalk_keeps_a_note(before, after, other)
  prove failed.settled[..elbow + 1] == back.settled
  prove every cube in 0..other.pivot() {
    if after.crosses(other, cube) and not before.crosses(other, cube) {
      cube == elbow
        and other.settled[..elbow + 1] == back.settled
        and other.snake.links[elbow] == failed.snake.links[elbow]
    }
  }

  if ends_in_chalk(after, other) and not ends_in_chalk(before, other) {
    the_same_way_ends_in_the_same_place(other, failed, elbow)
    twisting_changes_nothing(before, other, failed)
  }

  if other.is_won() and after.crosses(other, elbow) {
    prove not before.crosses(other, elbow)
    wins.the_same_way_stays_on_a_solution(other, failed, elbow)
    a_solution_has_not_failed(before, other, failed)
  }
}

// Only a run's last cube is an elbow, so no board lies between two that are a run apart.
proof fn no_board_ends_within_a_run(board: Board, other: Board) {
  require is_same_puzzle(other, board) and other.pivot() < board.pivot()
  claim board.snake.is_elbow(other.pivot())
}

proof fn one_more_warning_is_noted(before: Chalk, after: Chalk, board: Board, earlier: Board) {
  require leads_to(earlier, board) and has_each_warning_beyond(before, board, earlier.pivot())
  require keeps(before, after) and (not is_warned(earlier) or is_noted(after, earlier))
  claim has_each_warning_beyond(after, board, earlier.previous_elbow() else 0)
  claim if earlier.previous_elbow() is none { has_each_warning(after, board) }

  prove every later: Board {
    if leads_to(later, board)
        and later.pivot() > (earlier.previous_elbow() else 0)
        and is_warned(later) {
      is_noted(after, later)
    }
  } by {
    more_chalk_keeps_a_note(before, after, later)
    if later.pivot() < earlier.pivot() { no_board_ends_within_a_run(earlier, later) }
    if later.pivot() == earlier.pivot() { twisting_changes_nothing(after, later, earlier) }
  }
}

pub proof fn settling_keeps_each_warning(
  before: Chalk,
  after: Chalk,
  earlier: Board,
  board: Board,
) {
  require leads_to(earlier, board) and has_each_warning(before, earlier)
  require every cube in earlier.pivot() + 1..board.pivot() { not board.snake.is_elbow(cube) }
  require keeps(before, after) and (not is_warned(board) or is_noted(after, board))
  claim has_each_warning(after, board)

  prove every other: Board {
    if leads_to(other, board) and is_warned(other) { is_noted(after, other) }
  } by {
    more_chalk_keeps_a_note(before, after, other)
    if other.pivot() < board.pivot() {
      prove leads_to(other, earlier)
    } else {
      twisting_changes_nothing(after, other, board)
    }
  }
}

// The run before the fork isn't chalked, so it hasn't failed. If that's the tail's, `win` goes on
// from it.
pub proof fn a_fork_has_a_way_on(chalk: Chalk, board: Board, fork: Board, win: Board) {
  require is_true_of(chalk, board) and has_each_warning(chalk, board)
  require leads_to(fork, board) and chalk.fork(board) == fork.pivot()
  require win.is_won() and is_same_puzzle(win, board)
  claim has_no_cross(chalk, fork) and not is_warned(fork)
  claim any way: Direction { is_open(chalk, fork, way) }

  prove has_no_cross(chalk, fork) by {
    prove every elbow in 0..fork.pivot() { not chalk.crosses(fork, elbow) } by {
      crosses_are_the_same(chalk, fork, board, elbow)
    }
  }

  prove not is_warned(fork) and not is_spent(chalk, fork) by {
    if fork.previous_elbow() is none {
      // Every solution starts with the tail's run, and goes on by one that isn't chalked.
      no_solution_is_chalked(chalk, board, win)
      wins.the_same_way_stays_on_a_solution(win, fork, 0)
      a_solution_has_not_failed(chalk, win, fork)
    } else {
      prove not is_noted(chalk, fork)
      unfold is_true_of(chalk, board)
      unfold has_each_warning(chalk, board)
    }
  }

  prove not fork.is_won()

  unfold is_warned(fork)
  unfold is_spent(chalk, fork)
}

pub proof fn twisting_to_an_open_way(chalk: Chalk, before: Board, after: Board, way: Direction) {
  require is_same_puzzle(before, after) and after.settled == before.settled
  require not is_warned(before) and has_no_cross(chalk, before)
  require is_open(chalk, before, way) and after.heading() == way
  claim offers_an_open_run(chalk, after)

  twisting_changes_nothing(chalk, before, after)
  twisting_keeps_the_openings(before, after, way)
  prove every elbow in 0..after.pivot() { not chalk.crosses(after, elbow) } by {
    crosses_are_the_same(chalk, after, before, elbow)
  }
}

// An open run isn't chalked, so if it brings no warning, not every way on from it is chalked.
pub proof fn an_open_run_has_a_way_on(chalk: Chalk, board: Board, ahead: Board) {
  require is_true_of(chalk, board) and has_each_warning(chalk, board)
  require offers_an_open_run(chalk, board) and settles_the_offered_run(ahead, board)
  require not is_warned(ahead) and not ahead.is_won()
  claim has_no_cross(chalk, ahead) and has_each_warning(chalk, ahead)
  claim any way: Direction { is_open(chalk, ahead, way) }

  settling_keeps_each_warning(chalk, chalk, board, ahead)
  prove not is_spent(chalk, ahead)
}

// `twisted` is `ahead` with its next run pointed anywhere.
pub proof fn the_only_way_is_no_choice(
  chalk: Chalk,
  board: Board,
  ahead: Board,
  twisted: Board,
  cube: Int,
) {
  require had_no_choice(chalk, board, cube) and settles_the_offered_run(ahead, board)
  require board.heading() is some(only) and is_the_only_way(chalk, board, only)
  require is_same_puzzle(twisted, ahead) and twisted.settled == ahead.settled
  claim had_no_choice(chalk, twisted, cube)

  prove every i in 0..=board.pivot() { twisted.snake.links[i] == board.snake.links[i] }
  prove every earlier: Board {
    if leads_to(earlier, twisted) and cube <= earlier.pivot() < twisted.pivot() {
      is_the_only_way(chalk, earlier, twisted.snake.links[earlier.pivot()])
    }
  } by {
    no_board_ends_within_a_run(ahead, earlier)
    prove leads_to(earlier, board)
    if earlier.pivot() == board.pivot() {
      // The same runs fit at this elbow however it's twisted.
      prove every way: Direction { fits(earlier, way) == fits(board, way) } by {
        if fits(earlier, way) { twisting_keeps_the_openings(earlier, board, way) }
        if fits(board, way) { twisting_keeps_the_openings(board, earlier, way) }
      }
    }
  }
}

// A solution's run fits and isn't chalked, so it's the open one.
pub proof fn a_solution_takes_the_only_way(chalk: Chalk, win: Board, board: Board, ahead: Board) {
  require is_true_of(chalk, board) and finishes(win, board)
  require board.heading() is some(only) and is_the_only_way(chalk, board, only)
  require settles_the_offered_run(ahead, board)
  claim finishes(win, ahead)

  no_solution_is_chalked(chalk, board, win)
  a_solution_takes_an_opening(win, board)
  wins.the_same_way_stays_on_a_solution(win, ahead, board.pivot())
}
