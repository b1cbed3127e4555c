// Tabs keep each other's progress. However two take turns in a cleft, they're playing one game.
import random
import test_tabs { css }
import ./player {
  captions, choose, fork_to_a_pocket, fork_to_the_win, message, open_game, open_game_on, press_all,
  question, ring_spots, rings, save_elsewhere, saved_progress, tally, to_the_fork,
}
import ./pointing { click_at, on_stage }
import ./rules/progress { Attempt }

with test_tabs

test "two tabs that take turns keep each other's progress" {
  set_time_limit(120s)
  (first, second) = (open_game(), open_game())
  choose(second, "Vole's Larder")
  press_all(first, to_the_fork)
  second.press("up")
  press_all(first, fork_to_the_win)
  expect captions(second) == ["★ Filled unaided", "13 cubes"]
  choose(first, "Vole's Larder")
  expect tally(first) == "4 of 13 cells"
}

test "a tab that was left open doesn't wipe out the runs that another has settled" {
  set_time_limit(120s)
  (played, idle) = (open_game(), open_game())
  press_all(played, to_the_fork)
  idle.press("h")
  played.reload()
  expect tally(played) == "5 of 10 cells"
}

test "a hint in one tab costs the star in another" {
  set_time_limit(120s)
  (hinted, other) = (open_game(), open_game())
  hinted.press("h")
  press_all(other, "{to_the_fork} {fork_to_the_win}")
  expect captions(other) == ["Filled", "13 cubes"]
}

test "a move in another cleft doesn't undo a twist" {
  set_time_limit(120s)
  (twisted, other) = (open_game(), open_game())
  choose(other, "Vole's Larder")
  press_all(twisted, "up left")
  other.press("up")
  twisted.press("up")
  expect tally(twisted) == "4 of 10 cells"
}

test "a move in another cleft doesn't undo a twist in a game from before there was chalk" {
  set_time_limit(120s)
  tab = open_game_on(
    `{"attempts":[{"cleft":{"level":"nook"},"moves":["south","east","up","north","east"],"was_helped":false}],"medals":[]}`
  )
  expect tab.is_disabled("Settle")
  while tab.is_disabled("Settle") { tab.press("right") }
  save_elsewhere(tab, Attempt { cleft: :level(:dip), moves: [:west] })
  expect tab.is_enabled("Settle")
}

test "a tab that slept through another's chalk takes it up, and doesn't wipe it" {
  set_time_limit(120s)
  tab = open_game()
  press_all(tab, "{to_the_fork} {fork_to_a_pocket}")
  with_more_chalk = Attempt { ..saved_progress(tab).latest(), chalk: ["seune", "seunu"] }
  save_elsewhere(tab, with_more_chalk, is_heard: false)
  tab.press("down")
  expect message(tab) == "Every way on from here is chalked. Go back to the fork."
  tab.reload()
  expect tally(tab) == "6 of 10 cells" and rings(tab) == (2, 0)
}

test "a game that has only chalk is under way, and Start over wipes the chalk in every tab" {
  set_time_limit(240s)
  (tab, other) = (open_game(), open_game())
  press_all(tab, "{to_the_fork} {fork_to_a_pocket} f up f")
  for _ in 0..6 { tab.press("down") }
  expect tally(tab) == "2 of 10 cells"
  tab.click("Start over")
  expect question(tab)
    .contains("The Nook has 2 of 10 cells filled. That game would be lost. Its chalk would go too.")
  tab.click("Keep it")
  for _ in 0..3 {
    expect rings(tab) == (0, 1)
    click_at(tab, on_stage(ring_spots(tab)[0]))
  }

  expect tally(tab) == "5 of 10 cells" and rings(tab) == (1, 1) and rings(other) == (1, 1)
  tab.click("Start over")
  tab.click("Yes, start over")
  press_all(tab, to_the_fork)
  expect rings(tab) == (0, 2) and rings(other) == (0, 2)
}

type Step = settle | twist | step_back | hint | back_to_fork | rewind | start_over | reload
data Turn { is_first_tab: Bool, step: Step }

// Every step, twice in each tab. Opening two tabs takes seconds, so one long game stands for many.
fn shuffled_turns(seed: Int) -> List<Turn> {
  var turns = [true, false, true, false].flat_map(is_first_tab => Step.all.map(step => Turn {
    is_first_tab,
    step,
  }))

  var rng = random.new(seed)
  rng.shuffle(edit turns)
  turns
}

test "both tabs show the same game, and only starting over forgets help or chalk" {
  set_time_limit(240s)
  (first, second) = (open_game(), open_game())
  press_all(first, "{to_the_fork} {fork_to_a_pocket}")
  expect tally(second) == tally(first)
  var was_helped = false, chalk: List<Text> = ["seune"]
  for turn in shuffled_turns(each(1, 2)) {
    tab = if turn.is_first_tab { first } else { second }
    match turn.step {
      :settle => tab.press("up")
      :twist => tab.press("right")
      :step_back => tab.press("down")
      :back_to_fork => tab.press("f")
      :hint => tab.press("h")
      :rewind => tab.press("r")
      :start_over => {
        is_under_way =
          tab.is_enabled("Step back") or (not chalk.is_empty() and tab.count(css(".victory")) == 0)
        tab.click("Start over")
        if is_under_way { tab.click("Yes, start over") }
      }
      :reload => tab.reload()
    }

    if turn.step == :start_over { was_helped = false }
    if turn.step == :hint and not tab.is_disabled("Hint") { was_helped = true }
    if turn.step == :rewind and not tab.is_disabled("Rewind") { was_helped = true }
    expect tally(second) == tally(first) and saved_progress(tab).latest().was_helped == was_helped

    kept = saved_progress(tab).latest().chalk
    expect if turn.step == :start_over { kept.is_empty() } else { chalk.all(it => kept.has(it)) }
    expect turn.step is :start_over | :settle or kept == chalk
    for mark in [".run.cross", ".run.dot"] {
      expect first.count(css(mark)) == second.count(css(mark))
    }

    chalk = kept
  }
}
