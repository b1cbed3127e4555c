// A board together with its solutions, which rewinding and hints need, and the player's chalk.
import ./board { Board, can_bend, fits, is_same_puzzle }
import ./chalk {
  Chalk, a_fork_has_a_way_on, adds_only_to, had_no_choice, has_each_warning, has_no_cross,
  is_left_to_the_player, is_open, is_true_of, keeps, no_solution_is_chalked, offers_an_open_run,
  settling_keeps_each_warning,
}
import ./grid { Cell, Direction }
import ./outlook { Outlook, is_warned }
import ./snake { is_twist, is_twisted_by }
import ./solver
import ./wins { a_solution_takes_an_opening, can_be_finished, finishes, leads_to_a_win }

pub type Game {
  pub readonly board: Board,
  pub readonly solutions: List<Board>,
  pub readonly chalk: Chalk,
}
  claim @solutions.size > 0
  claim every solution in @solutions { solution.is_won() and is_same_puzzle(solution, @board) }
  claim solver.has_every_win(@solutions, @board)
  claim is_true_of(@chalk, @board) and has_each_warning(@chalk, @board)

pub type Move =
  | twist
  | twist_back
  | point(Direction)
  | settle
  | loosen_to(elbow: Int)
  | rewind
  | hint
  | back_to_fork

// No run that's on a solution is ever chalked, whether or not the game knows that solution.
pub proof fn chalk_spares_every_solution(game: Game, win: Board) {
  require win.is_won() and is_same_puzzle(win, game.board)
  claim every elbow in 1..win.pivot() {
    not win.snake.is_elbow(elbow)
      or not game.chalk.has(win.settled[..elbow + 1], win.snake.links[elbow])
  }

  no_solution_is_chalked(game.chalk, game.board, win)
}

// A warning says to go back to the fork, and there's always a fork to go back to.
pub proof fn a_warning_has_a_fork(game: Game) {
  require is_warned(game.board)
  claim game.chalk.fork(game.board) is not none

  if game.board.previous_elbow() is none {
    wins.the_same_way_stays_on_a_solution(game.solutions[0], game.board, 0)
    outlook.a_solution_brings_no_warning(game.solutions[0], game.board)
  }
}

// Returns none if the board's puzzle can't be won.
pub fn Game.of(take board: Board) -> Game? {
  claim (result is not none) == any win: Board { win.is_won() and is_same_puzzle(win, board) }
  claim if result is some(game) { identical(game.board, board) }

  solutions = solver.solutions(board)
  if solutions.is_empty() { return none }
  Game { board, solutions, chalk: Chalk.of(board) }
}

// Every move goes through here. A move that isn't allowed does nothing.
pub fn Game.play(edit self, move: Move) {
  spec before = old @board
  spec fork = if move is :back_to_fork { (old @chalk).fork(before) } else { none }
  claim is_same_puzzle(@board, before) and identical(@solutions, old @solutions)

  // A move swings the loose cubes or changes which are settled. Only a rewind and going back to
  // the fork do both, and only going on from the fork twists more than one elbow.
  claim if move is :twist | :twist_back | :point(_) | :hint {
    @board.settled == before.settled and any count in 0..=4 {
      is_twisted_by(before.snake, before.pivot(), count, @board.snake)
    }
  } else if (move is :rewind and @board.pivot() < before.pivot()) or fork == @board.pivot() {
    any count in 0..=4 {
      is_twisted_by(before.snake, @board.pivot(), count, @board.snake)
    }
  } else if fork is none {
    @board.snake == before.snake
  }

  claim if move is :twist { is_twist(before.snake, before.pivot(), @board.snake) }
  claim if move is :twist_back { is_twist(@board.snake, before.pivot(), before.snake) }
  claim if move is :point(way) {
    if can_bend(before, way) { @board.heading() == way } else { @board.snake == before.snake }
  }

  claim if move is :settle {
    gained = if before.heading() is some(way) and fits(before, way) { before.run_size() } else { 0 }
    before.settled.is_prefix_of(@board.settled) and @board.pivot() == before.pivot() + gained
  }

  claim if move is :loosen_to(cube) {
    last = if before.snake.is_elbow(cube) { min(cube, before.pivot()) } else { before.pivot() }
    @board.settled.is_prefix_of(before.settled) and @board.pivot() == last
  }

  claim if move is :rewind { is_rewind(before, @board) }
  claim if move is :rewind and @board.pivot() < before.pivot() {
    @board.heading() is some(way) and leads_to_a_win(@board, way)
  }

  claim if move is :hint {
    if can_be_finished(before) and not before.is_won() {
      @board.heading() is some(way) and leads_to_a_win(@board, way)
    } else {
      @board.snake == before.snake
    }
  }

  // Going back to the fork keeps the cubes before the earliest chalked run. Beyond them it settles
  // a run only where no other way is open, and it goes as far as it may.
  claim if move is :back_to_fork and fork is none { @board.settled == before.settled }
  claim if fork is some(elbow) {
    agree(@board.settled, before.settled, elbow + 1)
      and had_no_choice(@chalk, @board, elbow)
      and is_left_to_the_player(@chalk, @board)
  }

  // It never leads the player off a solution that goes on from the fork.
  claim if fork is some(elbow) {
    every win: Board {
      if win.is_won()
          and is_same_puzzle(win, before)
          and agree(win.settled, before.settled, elbow + 1) {
        finishes(win, @board)
      }
    }
  }

  // It ends with no warning, no settled run chalked, and an offered run that fits and isn't
  // chalked.
  claim if fork is not none { offers_an_open_run(@chalk, @board) }

  // No move removes chalk, and only settling a run that brings a warning adds any. That goes just
  // on runs that are settled, so it gives nothing away.
  claim keeps(old @chalk, @chalk) and adds_only_to(@board, old @chalk, @chalk)
  claim (move is :settle and is_warned(@board)) or identical(@chalk, old @chalk)

  match move {
    :twist => @board.twist()
    :twist_back => @board.twist_back()
    :point(direction) => @board.point(direction)
    :settle => @settle()
    :loosen_to(elbow) => @board.loosen_to(elbow)
    :rewind => {
      elbow = @board.pivot()
      @loosen_to_a_solution()
      if @board.pivot() < elbow { @follow_hint() }
    }
    :hint => @follow_hint()
    :back_to_fork => if @chalk.fork(@board) is some(elbow) {
      @go_back_to(elbow)
      @take_each_only_way()
    }
  }
}

fn Game.settle(edit self) {
  spec before = old @board
  spec gained = if before.heading() is some(way) and fits(before, way) {
    before.run_size()
  } else {
    0
  }

  claim @board.snake == before.snake and is_same_puzzle(@board, before)
  claim identical(@solutions, old @solutions)
  claim before.settled.is_prefix_of(@board.settled) and @board.pivot() == before.pivot() + gained
  claim keeps(old @chalk, @chalk) and adds_only_to(@board, old @chalk, @chalk)
  claim is_warned(@board) or identical(@chalk, old @chalk)

  if not @board.settle() { return }
  @chalk.note(@board)
  proof settling_keeps_each_warning(old @chalk, @chalk, old @board, @board)
}

fn Game.go_back_to(edit self, fork: Int) {
  proved require @chalk.fork(@board) == fork
  claim identical(@solutions, old @solutions) and identical(@chalk, old @chalk)
  claim chalk.leads_to(@board, old @board) and @board.pivot() == fork
  claim any count in 0..=4 { is_twisted_by(old @board.snake, fork, count, @board.snake) }
  claim offers_an_open_run(@chalk, @board)

  @board.loosen_to(fork)
  proof a_fork_has_a_way_on(@chalk, old @board, @board, @solutions[0])
  @offer_an_open_run()
}

fn Game.offer_an_open_run(edit self) {
  proved require not is_warned(@board) and has_no_cross(@chalk, @board)
  proved require any way: Direction { is_open(@chalk, @board, way) }
  claim identical(@solutions, old @solutions) and identical(@chalk, old @chalk)
  claim is_same_puzzle(@board, old @board) and @board.settled == old @board.settled
  claim any count in 0..=4 {
    is_twisted_by(old @board.snake, @board.pivot(), count, @board.snake)
  }

  claim offers_an_open_run(@chalk, @board)

  way = @next_open_way()
  @board.point(way)
  proof chalk.twisting_to_an_open_way(@chalk, old @board, @board, way)
}

// Settles the offered run and offers an open one, for as long as there's no choice. A run that
// would bring a warning or the win is left to the player, so an open run is always on offer.
fn Game.take_each_only_way(edit self) {
  spec start = old @board
  proved require offers_an_open_run(@chalk, @board)
  claim identical(@solutions, old @solutions) and identical(@chalk, old @chalk)
  claim chalk.leads_to(start, @board) and had_no_choice(@chalk, @board, start.pivot())
  claim @board.pivot() > start.pivot() or @board.snake == start.snake
  claim every win: Board {
    if finishes(win, start) { finishes(win, @board) }
  }

  claim offers_an_open_run(@chalk, @board) and is_left_to_the_player(@chalk, @board)

  while @chalk.open_ways(@board).all(way => @board.heading() == way) {
    invariant chalk.leads_to(start, @board) and had_no_choice(@chalk, @board, start.pivot())
    invariant @board.pivot() > start.pivot() or @board.snake == start.snake
    invariant every win: Board {
      if finishes(win, start) { finishes(win, @board) }
    }

    invariant offers_an_open_run(@chalk, @board)

    spec behind = @board
    var ahead = copy @board
    if not ahead.settle() { panic("an open run doesn't fit") }
    prove chalk.settles_the_offered_run(ahead, behind)
    if ahead.is_won() or Outlook.of(ahead).is_stuck() { return }
    proof chalk.an_open_run_has_a_way_on(@chalk, behind, ahead)
    @board = ahead
    spec settled = @board
    @offer_an_open_run()
    proof chalk.the_only_way_is_no_choice(@chalk, behind, settled, @board, start.pivot())
    prove every win: Board {
      if finishes(win, behind) { finishes(win, @board) }
    } by {
      chalk.a_solution_takes_the_only_way(@chalk, win, behind, settled)
    }
  }
}

// The first way that twisting right comes to, in which the next run fits and isn't chalked.
fn Game.next_open_way(self) -> Direction {
  proved require any way: Direction { is_open(@chalk, @board, way) }
  claim is_open(@chalk, @board, result)

  open = @chalk.open_ways(@board)
  var way = @board.snake.links[@board.pivot()]
  while not open.has(way) {
    way = grid.turned(way, @board.snake.links[@board.pivot() - 1])
  }

  way
}

fn Game.follow_hint(edit self) {
  if @hint() is some(direction) { @board.point(direction) }
}

// Whether there's work that a fresh start would lose.
pub fn Game.is_under_way(self) -> Bool {
  spec has_a_run = @board.pivot() > @board.snake.run_end(0)
  claim result == ((has_a_run or not @chalk.is_empty()) and not @board.is_won())

  (@board.previous_elbow() is not none or not @chalk.is_empty()) and not @board.is_won()
}

// Takes up chalk that was saved.
pub fn Game.recall(edit self, trails: [Text]) {
  claim identical(@board, old @board) and keeps(old @chalk, @chalk)

  @chalk.recall(@board, trails)
}

// The way that a solution points the next run, if one goes on from the settled cubes.
pub fn Game.hint(self) -> Direction? {
  claim (result is not none) == (can_be_finished(@board) and not @board.is_won())
  claim if result is some(way) { leads_to_a_win(@board, way) and fits(@board, way) }

  solution =
    try @solutions.first_where(it => shared(it.settled, @board.settled) == @board.settled.size)
  proof a_solution_takes_an_opening(solution, @board)
  solution.snake.links.get(@board.pivot())
}

// Loosens the snake back to the last twist that's on a solution.
fn Game.loosen_to_a_solution(edit self) {
  claim @board.snake == old @board.snake and is_same_puzzle(@board, old @board)
  claim identical(@solutions, old @solutions)
  claim is_rewind(old @board, @board)

  nearest = @solutions.max_by(it => shared(it.settled, @board.settled)) else never
  kept = shared(nearest.settled, @board.settled)
  proof boards_part_at_an_elbow(nearest, @board, kept)
  @board.loosen_to(kept - 1)
  prove finishes(nearest, @board)
}

// What's left can be finished, and no cube that was on a solution is lost.
spec fn is_rewind(before: Board, after: Board) -> Bool {
  kept = after.settled.size
  could_keep_more = any win: Board {
    win.is_won() and is_same_puzzle(win, before) and agree(win.settled, before.settled, kept + 1)
  }

  agree(after.settled, before.settled, kept) and can_be_finished(after) and not could_keep_more
}

spec fn agree(a: [Cell], b: [Cell], count: Int) -> Bool {
  0 <= count <= min(a.size, b.size) and every i in 0..count { a[i] == b[i] }
}

// How many cells two lists have in common before they first differ.
fn shared(a: [Cell], b: [Cell]) -> Int {
  claim agree(a, b, result) and not agree(a, b, result + 1)

  for i in 0..min(a.size, b.size) {
    if a[i] != b[i] { return i }
  }

  min(a.size, b.size)
}

proof fn boards_part_at_an_elbow(solution: Board, board: Board, count: Int) {
  require solution.is_won() and is_same_puzzle(solution, board)
  require agree(solution.settled, board.settled, count)
  require not agree(solution.settled, board.settled, count + 1)
  claim count == board.settled.size or board.snake.is_elbow(count - 1)
}
