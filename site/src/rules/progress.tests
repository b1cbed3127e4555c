import ./game { Move }

test "resuming brings back the same settled cubes" (cleft: Cleft, moves: List<Move>) {
  var played = cleft.new_game()
  for move in moves {
    played.play(move)
    played.play(:settle)
  }

  attempt = Attempt { cleft, moves: played.board.moves() }
  expect attempt.resume().board.settled == played.board.settled
}

test "resuming stops at a saved move that doesn't fit" {
  attempt = Attempt { cleft: :level(:nook), moves: [:south, :down, :east] }
  expect attempt.resume().board.moves() == [:south]
}

test "wild clefts and repeated levels don't pile up" {
  var progress = Progress()
  for seed in 0..5 {
    progress.record(Attempt { cleft: :level(:dip) }, is_won: false)
    progress.record(Attempt { cleft: :wild(:snug, u32(seed)) }, is_won: true)
  }

  expect progress.attempts.map(it => it.cleft) == [:level(:dip), :wild(:snug, 4)]
  expect progress.medals.is_empty()
}

test "a medal takes a win, and a star takes a win without help" {
  var progress = Progress(), medals = List<Medal?>()
  for (was_helped, is_won) in [
    (false, false), (true, true), (false, false), (false, true), (true, true),
  ] {
    progress.record(Attempt { cleft: :level(:dip), was_helped }, is_won)
    medals.push(progress.medal(:dip))
  }

  expect medals == [none, :finished, :finished, :unaided, :unaided]
  expect progress.medal(:nook) is none
}

test "a wild cleft is still there after a move in a level" {
  var progress = Progress()
  wild = Attempt { cleft: :wild(:snug, 8), moves: [:east, :south], was_helped: true }
  progress.record(wild, is_won: false)
  progress.record(Attempt { cleft: :level(:nook), moves: [:south] }, is_won: false)
  expect progress.attempt_at(wild.cleft) == wild
}
