// Compares the game with a plain model, which lays one cube at a time. The model knows nothing of
// twists or runs, and calls none of the rules.
import random
import ./clefts { Cleft, Level, Roominess }
import ./game { Game, Move }
import ./grid { Cell, Direction }
import ./outlook { Outlook }
import ./puzzle
import ./snake { Snake }

fn next_to(cell: Cell, way: Direction) -> Cell {
  Cell { x: cell.x + way.dx, y: cell.y + way.dy, z: cell.z + way.dz }
}

fn route_of(solved: Snake) -> List<Cell> {
  var route: List<Cell> = [Cell { x: 0, y: 0, z: 0 }]
  for cube, way in solved.links { route.push(next_to(route[cube], way)) }
  route
}

// Whether the cube between these two is straight.
fn are_in_line(a: Cell, b: Cell) -> Bool {
  (a.x - b.x).abs() == 2 or (a.y - b.y).abs() == 2 or (a.z - b.z).abs() == 2
}

// Every way to go on from `laid` that visits the route's cells, bends where it does, and ends where
// it does.
fn endings(route: [Cell], laid: [Cell]) -> List<List<Cell>> {
  cube = laid.size
  if cube == route.size {
    return if laid.last() == route.last() { [laid] } else { [] }
  }

  is_straight = are_in_line(route[cube - 2], route[cube])
  Direction.all
    .map(way => next_to(laid[cube - 1], way))
    .filter(cell => are_in_line(laid[cube - 2], cell) == is_straight)
    .filter(cell => route.has(cell) and not laid.has(cell))
    .flat_map(cell => endings(route, laid + [cell]))
}

fn wins_for(solved: Snake) -> List<List<Cell>> {
  route = route_of(solved)
  endings(route, route[..2])
}

fn expect_the_models_solutions(cleft: Cleft) {
  found = cleft.new_game().solutions.map(it => it.settled)
  wins = wins_for(cleft.solved())
  expect found.size == wins.size and Set.of(found) == Set.of(wins)
}

test "each level has the model's solutions" { expect_the_models_solutions(:level(each(Level.all))) }

test "a wild cleft has the model's solutions" (roominess: Roominess, seed: u32) {
  expect_the_models_solutions(:wild(roominess, seed))
}

// Tries a rewind and a hint here, and on every board that can follow. Returns how many are won.
fn check_from(game: Game, wins: [List<Cell>]) -> Int {
  settled = game.board.settled
  var kept = settled.size
  while not wins.any(win => win[..kept] == settled[..kept]) { kept -= 1 }

  var rewound = copy game
  rewound.play(:rewind)
  expect rewound.board.settled == settled[..kept]
  if kept == settled.size { expect not Outlook.of(game.board).is_stuck() }
  expect game.board.is_won() == wins.has(settled)
  if game.board.is_won() { return 1 }

  expect (game.hint() is none) == (kept < settled.size)
  var hinted = copy rewound
  hinted.play(:hint)

  // A rewind that loosens cubes twists as a hint then would, and any other twists nothing.
  expect rewound.board.snake
    == if kept < settled.size { hinted.board.snake } else { game.board.snake }
  hinted.play(:settle)
  laid = hinted.board.settled
  expect laid.size > kept and wins.any(win => win[..laid.size] == laid)

  var won = 0
  for way in Direction.all {
    var next = copy game
    next.play(:point(way))
    if next.board.heading() != way { continue }
    next.play(:settle)
    if next.board.settled.size > settled.size { won += check_from(next, wins) }
  }

  won
}

// These came from the carver. The second forks again on one branch, and the third on both.
test "with several solutions, hints and rewinds are right on every board that can be reached" {
  (letters, count) =
    each(("nesunedsuenuu", 2), ("swwneuenwwsuseenwusenesuu", 3), ("senesuwneeunwswnueswwnuu", 4))
  solved = Snake.parse(letters) else panic("not a snake")
  game = puzzle.set_up(solved) else panic("no solution")
  expect check_from(game, wins_for(solved)) == count
}

// The model's chalk is just a list of the warnings that were met, each as the cubes that were laid.
// Whenever it's asked, it works out the rest from the rule: a run is chalked if it has brought a
// warning, or if runs fit right after it and all are chalked.

// Every way to lay the cubes from the end of `laid` to the next bend, or to the head.
fn runs_after(route: [Cell], laid: [Cell]) -> List<List<Cell>> {
  cube = laid.size
  if cube == route.size { return [] }
  is_straight = are_in_line(route[cube - 2], route[cube])
  goes_on = cube + 1 < route.size and are_in_line(route[cube - 1], route[cube + 1])
  Direction.all
    .map(way => next_to(laid[cube - 1], way))
    .filter(cell => are_in_line(laid[cube - 2], cell) == is_straight)
    .filter(cell => route.has(cell) and not laid.has(cell))
    .flat_map(cell => if goes_on { runs_after(route, laid + [cell]) } else { [laid + [cell]] })
}

fn brings_a_warning(route: [Cell], laid: [Cell]) -> Bool {
  if laid.size == route.size { return laid.last() != route.last() }
  var joined: List<Cell> = laid[laid.size - 1..], done = 0
  while done < joined.size {
    for way in Direction.all {
      cell = next_to(joined[done], way)
      if route.has(cell) and not laid.has(cell) and not joined.has(cell) { joined.push(cell) }
    }

    done += 1
  }

  laid.size + joined.size - 1 < route.size or runs_after(route, laid).is_empty()
}

fn is_chalked(route: [Cell], warnings: [List<Cell>], laid: [Cell]) -> Bool {
  if warnings.any(warned => warned[..] == laid) { return true }
  next = runs_after(route, laid)
  not next.is_empty() and next.all(longer => is_chalked(route, warnings, longer))
}

// Compares each settled run, and each run that fits at any settled elbow.
fn expect_the_models_chalk(game: Game, route: [Cell], warnings: [List<Cell>]) {
  settled = game.board.settled
  for elbow in 1..min(settled.size, route.size - 1) {
    if are_in_line(route[elbow - 1], route[elbow + 1]) { continue }
    runs = runs_after(route, settled[..elbow + 1])
    others = runs.filter(laid => not settled.starts_with(laid))
    expect game.chalk.leaves_another_way(game.board, elbow)
      == (others.size < runs.size and others.any(laid => not is_chalked(route, warnings, laid)))
    for laid in runs {
      way = Direction.all.first_where(it => next_to(laid[elbow], it) == laid[elbow + 1]) else never
      chalked = is_chalked(route, warnings, laid)
      expect game.chalk.has(settled[..elbow + 1], way) == chalked
      if settled.starts_with(laid) { expect game.chalk.crosses(game.board, elbow) == chalked }
    }
  }

  next = runs_after(route, settled)
  expect game.chalk.bars_every_way(game.board)
    == (not next.is_empty() and next.all(laid => is_chalked(route, warnings, laid)))
}

// Twists right to an open way, and settles it if it's the only one, unless that would bring a
// warning or the win.
fn go_on_by_hand(edit game: Game, route: [Cell], warnings: [List<Cell>]) {
  loop {
    settled = game.board.settled
    open = runs_after(route, settled).filter(laid => not is_chalked(route, warnings, laid))
    expect not open.is_empty() and not brings_a_warning(route, settled)
    elbow = settled.size - 1
    for _ in 0..4 {
      first = next_to(settled[elbow], game.board.snake.links[elbow])
      if not open.any(laid => laid[elbow + 1] == first) { game.play(:twist) }
    }

    if open.size > 1 or brings_a_warning(route, open[0]) or open[0].size == route.size { return }
    game.play(:settle)
    expect game.board.settled == open[0]
  }
}

// Going back to the fork should be the same as going back by hand, and then on.
fn expect_the_models_fork(game: Game, route: [Cell], warnings: [List<Cell>]) {
  settled = game.board.settled
  var by_hand = copy game, gone_back = copy game
  gone_back.play(:back_to_fork)
  for elbow in 1..settled.size - 1 {
    if are_in_line(route[elbow - 1], route[elbow + 1]) { continue }
    runs = runs_after(route, settled[..elbow + 1])
    open = runs.filter(laid => not is_chalked(route, warnings, laid))
    if open.any(laid => settled.starts_with(laid)) { continue }
    by_hand.play(:loosen_to(elbow))
    go_on_by_hand(edit by_hand, route, warnings)
    break
  }

  expect gone_back.board == by_hand.board and gone_back.chalk == game.chalk
}

// Most moves settle a run or point it somewhere that it fits, so the player gets far enough to
// fail.
fn random_move(game: Game, edit rng: random.Rng) -> Move {
  if rng.chance(0.75) and rng.choice(game.board.openings()) is some(way) {
    return if game.board.heading() == way { :settle } else { :point(way) }
  }

  others: List<Move> = [
    :twist,
    :twist_back,
    :settle,
    :hint,
    :rewind,
    :back_to_fork,
    :loosen_to(game.board.previous_elbow() else 0),
    :loosen_to(rng.below(game.board.settled.size)),
  ]
  rng.choice(others) else never
}

test "through a long game, the chalk is the model's, and none of it is on a solution" {
  set_time_limit(120s)
  cleft = each(
    Cleft.level(:nook),
    Cleft.level(:dip),
    Cleft.level(:dogleg),
    Cleft.level(:kettle),
    Cleft.level(:letterbox),
    Cleft.wild(:snug, 8),
  )
  route = route_of(cleft.solved())
  var game = cleft.new_game(), rng = random.new(each(1, 2)), warnings = List<List<Cell>>()
  for _ in 0..1000 {
    before = game.board.settled.size
    game.play(random_move(game, edit rng))
    settled = game.board.settled
    if settled.size > before and brings_a_warning(route, settled) { warnings.push(settled) }
    expect_the_models_chalk(game, route, warnings)
    expect_the_models_fork(game, route, warnings)
  }

  expect warnings.size >= 10
  for win in game.solutions {
    for elbow in 0..win.settled.size { expect not game.chalk.crosses(win, elbow) }
  }
}
