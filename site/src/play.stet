// The game that's on the screen.
import ./rules/clefts { Cleft, Level, Roominess }
import ./rules/game { Move }
import ./rules/outlook { Outlook }
import ./rules/pockets

pub var cleft = Cleft.level(:nook)
pub var game = @cleft.new_game()

pub live board = @game.board
pub live outlook = Outlook.of(@board)
pub live sealed = pockets.sealed_cells(@board)

// An answer to the last move, such as what a rewind did. The next move clears it.
pub var remark: Text? = none

pub fn open(chosen: Cleft) {
  @cleft = chosen
  start_over()
}

pub fn start_over() {
  @game = @cleft.new_game()
  @remark = none
}

// After the last level, the clefts are wild.
pub fn open_next() {
  open(match @cleft {
    :level(level) if Level.all.get(Int(level) + 1) is some(next) => :level(next)
    :level(_) => random_cleft(:roomy)
    :wild(roominess, _) => random_cleft(roominess)
  })
}

pub fn random_cleft(roominess: Roominess) -> Cleft { :wild(roominess, u32(Random.below(1 << 32))) }

pub fn make(move: Move) {
  settled_before = @board.settled.size
  @game.play(move)
  @remark = remark_on(move, loosened: settled_before - @board.settled.size)
}

pub fn step_back() {
  if @board.previous_elbow() is some(elbow) { make(:loosen_to(elbow)) }
}

fn remark_on(move: Move, loosened: Int) -> Text? {
  match move {
    :rewind if loosened == 0 => "Nothing to rewind: every settled cube is on a solution."
    :rewind => "Rewound {loosened.with_noun("cube", "cubes")}, to the last twist on a solution."
    :hint if @game.hint() is none => "No solution goes on from here. Step back, or rewind."
    :hint => "This twist is on a solution. Settle it."
    else => none
  }
}
