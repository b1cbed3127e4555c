import ./game { Move }
import ./snake { Snake }

test "resuming brings back the same settled cubes and the same chalk" (
  cleft: Cleft,
  moves: List<Move>,
) {
  var played = cleft.new_game()
  for move in moves {
    played.play(move)
    played.play(:settle)
  }

  attempt = Attempt.of(cleft, played, was_helped: false)
  resumed = attempt.resume()
  expect resumed.board.settled == played.board.settled and resumed.chalk == played.chalk
  expect Attempt.of(cleft, resumed, was_helped: false) == attempt

  // Chalk twists nothing.
  expect resumed.board == Attempt { cleft, moves: attempt.moves }.resume().board
}

test "a game that was saved before there was chalk is chalked as if it had just been played" {
  saved = `{"attempts":[{"cleft":{"level":"dip"},"moves":["west","north","east"]}],"medals":[]}`
  progress = json.try_decode<Progress>(saved) else panic("the progress can't be read")
  expect progress.latest().resume().chalk.trails() == ["wn", "wne"]
}

test "whatever is saved as chalk, no run of a solution is chalked" (
  cleft: Cleft,
  nonsense: List<Text>,
  detour: List<Direction>,
) {
  var chalk = copy nonsense
  for moves in cleft.new_game().solutions.map(win => win.moves()) {
    for count in 0..=moves.size {
      chalk.push(Snake { links: moves[..count] }.letters())
      chalk.push(Snake { links: moves[..count] + detour }.letters())
    }
  }

  game = Attempt { cleft, chalk }.resume()
  for win in game.solutions { expect game.chalk.fork(win) is none }
}

test "a saved trail that brings no warning chalks nothing, even if it's on no solution" {
  expect Attempt { cleft: :level(:nook), chalk: ["seun", "s?", "", "dd"] }.resume().chalk.is_empty()
}

// Settles every run that fits, even past a warning.
fn try_everything(edit game: Game) {
  elbow = game.board.pivot()
  for way in game.board.openings() {
    game.play(:point(way))
    game.play(:settle)
    try_everything(edit game)
    game.play(:loosen_to(elbow))
  }
}

test "once everything has been tried, just the solution is left open, and that's kept" {
  set_time_limit(120s)
  (level, run_count) = each((Level.nook, 11), (Level.kettle, 91), (Level.chimney, 13845))
  var game = Cleft.level(level).new_game()
  try_everything(edit game)
  attempt = Attempt.of(:level(level), game, was_helped: false)
  expect attempt.chalk.size == run_count - game.solutions[0].moves().size
  expect attempt.resume().chalk == game.chalk
}

test "resuming stops at a saved move that doesn't fit" {
  attempt = Attempt { cleft: :level(:nook), moves: [:south, :down, :east] }
  expect attempt.resume().board.moves() == [:south]
}

test "wild clefts and repeated levels don't pile up" {
  var progress = Progress()
  for seed in 0..5 {
    progress.record(Attempt { cleft: :level(:dip) }, is_won: false)
    progress.record(Attempt { cleft: :wild(:snug, u32(seed)) }, is_won: true)
  }

  expect progress.attempts.map(it => it.cleft) == [:level(:dip), :wild(:snug, 4)]
  expect progress.medals.is_empty()
}

test "a medal takes a win, and a star takes a win without help" {
  var progress = Progress(), medals = List<Medal?>()
  for (was_helped, is_won) in [
    (false, false), (true, true), (false, false), (false, true), (true, true),
  ] {
    progress.record(Attempt { cleft: :level(:dip), was_helped }, is_won)
    medals.push(progress.medal(:dip))
  }

  expect medals == [none, :finished, :finished, :unaided, :unaided]
  expect progress.medal(:nook) is none
}

test "a wild cleft is still there after a move in a level" {
  var progress = Progress()
  wild = Attempt { cleft: :wild(:snug, 8), moves: [:east, :south], was_helped: true }
  progress.record(wild, is_won: false)
  progress.record(Attempt { cleft: :level(:nook), moves: [:south] }, is_won: false)
  expect progress.attempt_at(wild.cleft) == wild
}
