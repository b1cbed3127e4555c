// The game that's on the screen.
import ./rules/clefts { Cleft }
import ./rules/game { Move }
import ./rules/outlook { Outlook }
import ./rules/pockets

pub var cleft = Cleft.level(:nook)
pub var game = @cleft.new_game()

pub live board = @game.board
pub live outlook = Outlook.of(@board)
pub live sealed = pockets.sealed_cells(@board)

// An answer to the last move, such as what a rewind did. The next move clears it.
pub var remark: Text? = none

pub fn make(move: Move) {
  settled_before = @board.settled.size
  @game.play(move)
  @remark = remark_on(move, loosened: settled_before - @board.settled.size)
}

pub fn step_back() {
  if @board.previous_elbow() is some(elbow) { make(:loosen_to(elbow)) }
}

fn remark_on(move: Move, loosened: Int) -> Text? {
  match move {
    :rewind if loosened == 0 => "Nothing to rewind: every settled cube is on a solution."
    :rewind => "Rewound {loosened.with_noun("cube", "cubes")}, to the last twist on a solution."
    :hint if @game.hint() is none => "No solution goes on from here. Step back, or rewind."
    :hint => "This twist is on a solution. Settle it."
    else => none
  }
}
