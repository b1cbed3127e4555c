// A snake that's partway into a cavity, and the moves that a player has.
import ./cavity { Cavity }
import ./grid { Cell, Direction, cosine, four_turns_go_round, is_along, is_step }
import ./snake { Snake, is_same_chain, is_twist, is_twisted_by }

// `settled` has the cells of the cubes that are in place, from the tail up. The rest of the snake
// is loose, and swings through anything. Only this file can change a Board.
pub type Board {
  pub readonly cavity: Cavity,
  pub readonly snake: Snake,
  pub readonly settled: List<Cell>,
}
  claim 2 <= @settled.size <= @snake.links.size + 1
  // The settled cubes are where the snake's own shape puts them.
  claim every i in 1..@settled.size { is_step(@settled[i - 1], @snake.links[i - 1], @settled[i]) }
  // None is in the rock, and no two share a cell.
  claim every cell in @settled { @cavity.cells.has(cell) }
  claim @settled.all_distinct(cell => cell)
  // Every joint is straight or an elbow, and the last settled cube is an elbow or the head.
  claim not @snake.has_fold()
  claim @settled.size == @snake.links.size + 1 or @snake.is_elbow(@settled.size - 1)

// What stops a run from settling.
pub type Obstacle = rock | body

// Wedges the snake's first run in the cavity, for good. Returns none if it doesn't fit, or if the
// snake folds back on itself.
pub fn Board.start(take cavity: Cavity, take snake: Snake, tail: Cell) -> Board? {
  claim if result is some(board) {
    identical(board.cavity, cavity)
      and board.snake == snake
      and board.settled[0] == tail
      and every cube in 1..board.pivot() { not snake.is_elbow(cube) }
  }

  if snake.links.is_empty() or snake.has_fold() or not cavity.cells.has(tail) { return none }
  settled = try with_next_run([tail], cavity, snake)
  Board { cavity, snake, settled }
}

// What Board claims of its settled cubes.
spec fn is_laid(cells: [Cell], cavity: Cavity, snake: Snake) -> Bool {
  cells.size <= snake.links.size + 1
    and (every i in 1..cells.size { is_step(cells[i - 1], snake.links[i - 1], cells[i]) })
    and (every cell in cells { cavity.cells.has(cell) })
    and cells.all_distinct(cell => cell)
}

// Adds the cells of the snake's next run. Returns none if one is in the rock or is taken.
fn with_next_run(settled: [Cell], cavity: Cavity, snake: Snake) -> List<Cell>? {
  proved require 1 <= settled.size <= snake.links.size and not snake.has_fold()
  proved require is_laid(settled, cavity, snake)
  spec pivot = settled.size - 1
  spec way = snake.links[pivot]
  claim (result is not none)
    == every steps in 1..=snake.run_end(pivot) - pivot { is_clear(settled, cavity, way, steps) }
  claim if result is some(longer) {
    longer.size == snake.run_end(pivot) + 1
      and settled.is_prefix_of(longer)
      and is_laid(longer, cavity, snake)
  }

  var grown: List<Cell> = settled
  for cube in settled.size - 1..snake.run_end(settled.size - 1) {
    invariant grown.size == cube + 1
      and settled.is_prefix_of(grown)
      and is_laid(grown, cavity, snake)
    invariant every i in pivot..cube { snake.links[i] == way }
    invariant every i in pivot..grown.size { is_along(settled[pivot], way, i - pivot, grown[i]) }

    cell = grown[cube].step(snake.links[cube])
    prove snake.links[cube] == way
    prove is_along(settled[pivot], way, cube + 1 - pivot, cell)
    if not cavity.cells.has(cell) or grown.has(cell) { return none }
    grown.push(cell)
  }

  grown
}

// The number of the last settled cube, which is the elbow that the player is twisting.
pub fn Board.pivot(self) -> Int { @settled.size - 1 }

pub fn Board.tip(self) -> Cell {
  claim result == @settled.last()

  @settled[@pivot()]
}

pub fn Board.has_loose_cubes(self) -> Bool { @pivot() < @snake.links.size }

pub fn Board.is_won(self) -> Bool {
  not @has_loose_cubes() and @settled.size == @cavity.cells.size and @tip() == @cavity.mouth
}

// Where the next run points. It's none once the whole snake has settled.
pub fn Board.heading(self) -> Direction? { @snake.links.get(@pivot()) }

// How many cubes the next run has.
pub fn Board.run_size(self) -> Int {
  spec end = @pivot() + result
  claim result >= 0 and (result > 0) == @has_loose_cubes()
  claim end == @snake.links.size or @snake.is_elbow(end)
  claim every cube in @settled.size..end { not @snake.is_elbow(cube) }

  if @has_loose_cubes() { @snake.run_end(@pivot()) - @pivot() } else { 0 }
}

// Whether the elbow can point the next run this way, and each of its cubes would then be in an
// empty cell of the cavity.
pub spec fn fits(board: Board, way: Direction) -> Bool {
  can_bend(board, way)
    and every steps in 1..=board.run_size() { is_clear(board.settled, board.cavity, way, steps) }
}

// An elbow is always a right angle.
pub spec fn can_bend(board: Board, way: Direction) -> Bool {
  board.settled.size <= board.snake.links.size
    and cosine(board.snake.links[board.settled.size - 2], way) == 0
}

// Whether there's an empty cell this many steps from the last settled cube.
pub spec fn is_clear(settled: [Cell], cavity: Cavity, way: Direction, steps: Int) -> Bool {
  settled.size > 0 and any cell in cavity.cells {
    is_along(settled[settled.size - 1], way, steps, cell) and not settled.has(cell)
  }
}

// The cells that the next run would take if it pointed this way.
pub fn Board.run_toward(self, direction: Direction) -> List<Cell> {
  claim result.size == @run_size()
  claim every i, cell in result { is_along(@tip(), direction, i + 1, cell) }

  Snake { links: List.filled(@run_size(), direction) }.cells(@tip())[1..]
}

pub fn Board.obstacle_at(self, cell: Cell) -> Obstacle? {
  claim (result == :rock) == not @cavity.cells.has(cell)
  claim (result == :body) == @settled.has(cell)

  if not @cavity.cells.has(cell) { return :rock }
  if @settled.has(cell) { :body } else { none }
}

// The first thing that the next run would hit if it pointed this way.
pub fn Board.obstacle_toward(self, direction: Direction) -> Obstacle? {
  claim (result is none)
    == every steps in 1..=@run_size() { is_clear(@settled, @cavity, direction, steps) }

  run = @run_toward(direction)
  prove every i, cell in run {
    is_clear(@settled, @cavity, direction, i + 1) == (@obstacle_at(cell) is none)
  }

  run.filter_map(cell => @obstacle_at(cell)).first()
}

pub fn Board.can_point(self, direction: Direction) -> Bool {
  @has_loose_cubes() and snake.joint_between(@snake.links[@pivot() - 1], direction) == :elbow
}

// The ways that the elbow can point in which the next run fits.
pub fn Board.openings(self) -> List<Direction> {
  claim every way: Direction { result.has(way) == fits(self, way) }

  Direction.all.filter(way => @can_point(way) and @obstacle_toward(way) is none)
}

// Whether the next run fits where it points.
pub fn Board.can_settle(self) -> Bool {
  claim result == (@heading() is some(way) and fits(self, way))

  @heading() is some(way) and @openings().has(way)
}

// Swings the loose cubes by a quarter turn.
pub fn Board.twist(edit self) {
  claim is_same_puzzle(self, old self)
  claim @settled == old @settled
  claim is_twist(old @snake, @pivot(), @snake) and is_twisted_by(old @snake, @pivot(), 1, @snake)

  if @has_loose_cubes() { @snake.twist(@settled.size - 1) }
}

// Swings the loose cubes by a quarter turn the other way.
pub fn Board.twist_back(edit self) {
  claim is_same_puzzle(self, old self)
  claim @settled == old @settled
  claim is_twist(@snake, @pivot(), old @snake) and is_twisted_by(old @snake, @pivot(), 3, @snake)

  for count in 0..3 {
    invariant is_twisted_by(old @snake, @pivot(), count, @snake)

    @twist()
  }

  spec axis = @snake.links[@pivot() - 1]
  prove every link in old @snake.links { grid.after_turns(link, axis, 4) == link } by {
    four_turns_go_round(link, axis, link)
  }
}

// Twists until the next run points this way. If it can't, four twists leave it where it was.
pub fn Board.point(edit self, direction: Direction) {
  claim is_same_puzzle(self, old self)
  claim @settled == old @settled
  claim if can_bend(old self, direction) { @heading() == direction } else { @snake == old @snake }
  claim any count in 0..=4 { is_twisted_by(old @snake, @pivot(), count, @snake) }

  spec axis = @snake.links[@pivot() - 1]
  prove every link in @snake.links { grid.after_turns(link, axis, 4) == link } by {
    four_turns_go_round(link, axis, link)
  }

  proof four_turns_go_round(@heading() else direction, axis, direction)
  for count in 0..4 {
    invariant is_twisted_by(old @snake, @pivot(), count, @snake)
    invariant if old @heading() is some(first) {
      every fewer in 0..count { grid.after_turns(first, axis, fewer) != direction }
    }

    if @heading() == direction { return }
    @twist()
  }
}

// Settles the next run where it points. Returns false if it doesn't fit.
pub fn Board.settle(edit self) -> Bool {
  claim result == (old @heading() is some(way) and fits(old self, way))
  claim @snake == old @snake and identical(@cavity, old @cavity)
  claim if result {
    @settled.size == old @settled.size + old @run_size()
  } else {
    @settled == old @settled
  }

  claim every i, cell in old @settled { @settled[i] == cell }

  if not @has_loose_cubes() { return false }
  @settled = with_next_run(@settled, @cavity, @snake) else return false
  true
}

// The direction of each settled run after the tail's.
pub fn Board.moves(self) -> List<Direction> {
  @snake.runs().filter(run => 0 < run.from < @pivot()).map(run => @snake.links[run.from])
}

// Makes these the settled runs, as far as they fit. Those that are in place already stay there.
pub fn Board.retrace(edit self, wanted: [Direction]) {
  claim is_same_puzzle(self, old self)

  made = @moves()
  kept = made.common_prefix(wanted).size
  for _ in kept..made.size { @loosen_to(@previous_elbow() else never) }
  for way in wanted[kept..] {
    @point(way)
    if @heading() != way or not @settle() { return }
  }
}

// The elbow that was settled last. It's none while only the tail's run is in place.
pub fn Board.previous_elbow(self) -> Int? {
  claim if result is some(elbow) { @snake.is_elbow(elbow) and elbow < @pivot() }
  claim every cube in (result else 0) + 1..@pivot() { not @snake.is_elbow(cube) }

  for cube in reverse 1..@pivot() {
    if @snake.is_elbow(cube) { return cube }
  }

  none
}

// Loosens every cube beyond this elbow. Does nothing unless it's a settled elbow.
pub fn Board.loosen_to(edit self, elbow: Int) {
  claim @snake == old @snake and identical(@cavity, old @cavity)
  claim @settled == (old @settled)[..@settled.size]
  claim @pivot() == if @snake.is_elbow(elbow) { min(elbow, old @pivot()) } else { old @pivot() }

  if @snake.is_elbow(elbow) and elbow < @pivot() { @settled.truncate(elbow + 1) }
}

// Whether two boards have the same chain in the same cavity, with its tail wedged in the same
// place.
pub spec fn is_same_puzzle(a: Board, b: Board) -> Bool {
  is_same_chain(a.snake, b.snake)
    and identical(a.cavity, b.cavity)
    and a.settled[0] == b.settled[0]
    and a.settled[1] == b.settled[1]
}

// A board is won just when the whole snake is in, with exactly one cube in every cell of the cavity
// and its head above all the others.
pub proof fn a_win_fills_the_cavity(board: Board) {
  spec is_all_in = board.settled.size == board.snake.links.size + 1
  spec is_filled = every cell in board.cavity.cells { board.settled.count_of(cell) == 1 }
  spec is_head_out = every cell in board.cavity.cells {
    cell == board.tip() or cell.z < board.tip().z
  }

  claim board.is_won() == (is_all_in and is_filled and is_head_out)

  pigeonhole(board.settled, cell => cell, board.cavity.cells.keys())
  if is_filled {
    pigeonhole(board.cavity.cells.keys(), cell => cell, board.settled)
  }
}
