// However two tabs take turns in a cleft, they're playing one game.
import random
import test_tabs { css }
import ./player { fork_to_a_pocket, open_game, press_all, saved_progress, tally, to_the_fork }

with test_tabs

type Step = settle | twist | step_back | hint | back_to_fork | rewind | start_over | reload
data Turn { is_first_tab: Bool, step: Step }

// Every step, twice in each tab. Opening two tabs takes seconds, so one long game stands for many.
fn shuffled_turns(seed: Int) -> List<Turn> {
  var turns = [true, false, true, false].flat_map(is_first_tab => Step.all.map(step => Turn {
    is_first_tab,
    step,
  }))

  var rng = random.new(seed)
  rng.shuffle(edit turns)
  turns
}

test "both tabs show the same game, and only starting over forgets help or chalk" {
  set_time_limit(240s)
  (first, second) = (open_game(), open_game())
  press_all(first, "{to_the_fork} {fork_to_a_pocket}")
  expect tally(second) == tally(first)
  var was_helped = false, chalk: List<Text> = ["seune"]
  for turn in shuffled_turns(each(1, 2)) {
    tab = if turn.is_first_tab { first } else { second }
    match turn.step {
      :settle => tab.press("up")
      :twist => tab.press("right")
      :step_back => tab.press("down")
      :back_to_fork => tab.press("f")
      :hint => tab.press("h")
      :rewind => tab.press("r")
      :start_over => {
        is_under_way =
          tab.is_enabled("Step back") or (not chalk.is_empty() and tab.count(css(".victory")) == 0)
        tab.click("Start over")
        if is_under_way { tab.click("Yes, start over") }
      }
      :reload => tab.reload()
    }

    if turn.step == :start_over { was_helped = false }
    if turn.step == :hint and not tab.is_disabled("Hint") { was_helped = true }
    if turn.step == :rewind and not tab.is_disabled("Rewind") { was_helped = true }
    expect tally(second) == tally(first) and saved_progress(tab).latest().was_helped == was_helped

    kept = saved_progress(tab).latest().chalk
    expect if turn.step == :start_over { kept.is_empty() } else { chalk.all(it => kept.has(it)) }
    expect turn.step is :start_over | :settle or kept == chalk
    for mark in [".run.cross", ".run.dot"] {
      expect first.count(css(mark)) == second.count(css(mark))
    }

    chalk = kept
  }
}
