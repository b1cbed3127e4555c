// The strip lays the snake out run by run, so that the player can see what's coming.
import ./play

// What's drawn on a settled run, and what a screen reader is told of it.
table Mark | words: Str {
  bare     | ""
  cross    | ", chalked"
  dot      | ", with another way still open"
}

fn mark_at(elbow: Int) -> Mark {
  if play.game.chalk.crosses(play.board, elbow) { return :cross }
  if play.game.chalk.leaves_another_way(play.board, elbow) { :dot } else { :bare }
}

pub view Strip() {
  <section aria-label="The snake's runs">
    <h3 class="caption">
      <span>"Runs, tail to head"</span>
      <span class="tally">"{play.board.settled.size} of {play.board.cavity.cells.size} cells"</span>
    </h3>
    <div class="runs" tabindex="-1">
      for number, run in play.board.snake.runs() key number {
        is_settled = run.from < play.board.pivot()
        is_current = run.from == play.board.pivot()
        can_loosen = is_settled and number > 0 and play.outlook != :won
        mark = mark_at(run.from)
        <button
          class="plain run"
          class.settled={is_settled}
          class.blocked={is_current and play.choices.offered?.fit == :blocked}
          class.chalked={is_current and play.choices.offered?.fit == :chalked}
          class.cross={mark == :cross}
          class.dot={mark == :dot}
          aria-current={if is_current { "step" } else { "false" }}
          aria-label="Run {number + 1}, of {run.size.with_noun("cube", "cubes")}{mark.words}"
          data-tip={if can_loosen { "Go back and twist this run again" } else { none }}
          disabled={not can_loosen}
          on.click={play.make(:loosen_to(run.from))}
        >
          for _ in 0..run.size { <i></i> }
        </button>
      }
    </div>
  </section>
}
