import ./game { Move }

test "resuming brings back the same settled cubes" (moves: List<Move>) {
  cleft = Cleft.level(:dip)
  var played = cleft.new_game()
  for move in moves {
    played.play(move)
    played.play(:settle)
  }

  attempt = Attempt { cleft, moves: played.board.moves() }
  expect attempt.resume().board.settled == played.board.settled
}

test "resuming stops at a saved move that doesn't fit" {
  attempt = Attempt { cleft: :level(:nook), moves: [:south, :down, :east] }
  expect attempt.resume().board.moves() == [:south]
}

test "wild clefts and repeated levels don't pile up" {
  var progress = Progress()
  for seed in 0..5 {
    progress.record(Attempt { cleft: :level(:dip) }, is_won: false)
    progress.record(Attempt { cleft: :wild(:snug, u32(seed)) }, is_won: true)
  }

  expect progress.attempts.map(it => it.cleft) == [:level(:dip), :wild(:snug, 4)]
  expect progress.medals.is_empty()
}
