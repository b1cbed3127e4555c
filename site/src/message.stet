// The message above the moves, which says how the game is going.
import ./play { Outcome }
import ./rules/outlook { Outlook }

// An answer to the last move, such as what a rewind did, outranks how the board stands.
pub live text = if play.last_outcome is some(outcome) and remark_on(outcome) is some(remark) {
  remark
} else {
  describe(play.outlook)
}

fn remark_on(outcome: Outcome) -> Text? {
  Outcome { move, loosened, settled } = outcome
  match move {
    :rewind if loosened == 0 => "Nothing to rewind: every settled cube is on a solution."
    :rewind =>
      "Rewound {loosened.with_noun("cube", "cubes")}, to the last twist on a solution. Settle it."
    :hint if play.game.hint() is none => "No solution goes on from here. Step back, or rewind."
    :hint => "This twist is on a solution. Settle it."
    :back_to_fork => {
      onward = if settled > 0 { " and on {settled}" } else { "" }
      "Back {loosened.with_noun("cube", "cubes")}{onward}, to a twist that's still open."
    }
    else => none
  }
}

fn describe(outlook: Outlook) -> Text {
  match outlook {
    :won => "Snug until spring! There's a cube in every cell."
    :sealed(cells) =>
      "The body has sealed off {cells.with_noun("empty cell", "empty cells")}. Go back to the fork."
    :dead_end => "Dead end: the next run fits nowhere. Go back to the fork."
    :blocked(_) | :fits if play.is_every_way_chalked =>
      "Every way on from here is chalked. Go back to the fork."
    :blocked(:rock) => "This run hits the rock. Twist the elbow, or pick a golden ring."
    :blocked(:body) => "This run hits the snake's own body. Twist the elbow, or pick a golden ring."
    :fits if play.choices.offered?.fit == :chalked =>
      "This run is chalked: you've tried it. Twist to try another way."
    :fits => "This run fits. Settle it, or twist to try another way."
  }
}
