import ../rules/clefts { Cleft, Level }
import ../rules/samples { choices_on, wandered }
import ./camera { Angle, Room }
import ./rings { ring_cell }

test "from any side, a tap on a ring picks it, and a tap on the last settled cube picks none" (
  level: Level,
  choices: List<u8>,
  turn: u8,
  is_phone: Bool,
) {
  board = wandered(samples.board_for(level.route), choices)
  (width, depth) = if is_phone { (290.0, 250.0) } else { (670.0, 570.0) }
  angle = Angle { yaw: F64(turn) * tau / 256.0, pitch: each(0.25, 0.42, 0.65) }
  view = Camera.fit(board.cavity, angle, Room { left: 15.0, ground: 200.0, width, depth })
  next = choices_on(board)
  expect ring_near(view.project(center_of(board.tip())), board, next, view) is none
  for way in board.openings() {
    ring = view.project(ring_cell(board, way))

    // The ring is drawn wider than this.
    for offset in [at(0.0, 0.0), at(0.07, 0.0), at(-0.07, 0.0), at(0.0, 0.07), at(0.0, -0.07)] {
      expect ring_near(ring + offset * view.scale, board, next, view) == way
    }
  }
}
