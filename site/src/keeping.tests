// Chalk lasts as long as its game does.
import test_tabs { BrowserTab, css }
import ./player {
  choose, fork_to_a_pocket, marks, message, open_game, open_game_on, press_all, question,
  resume_game, ring_spots, rings, save_elsewhere, saved_progress, tally, to_the_fork,
}
import ./pointing { click_at, on_stage }
import ./rules/progress { Attempt }

with test_tabs

const dead_end = "Dead end: the next run fits nowhere. Go back to the fork."

fn expect_dippers_fork(tab: BrowserTab) {
  expect tally(tab) == "3 of 14 cells" and marks(tab) == ([], [2]) and rings(tab) == (1, 1)
}

test "chalk lasts through a reload and a visit to another cleft, and a second tab shares it" {
  set_time_limit(240s)
  tab = open_game()
  choose(tab, "Dipper's Drop")
  early = open_game()
  press_all(tab, "right up left up up")
  expect tally(tab) == "5 of 14 cells" and message(tab) == dead_end
  expect marks(tab) == ([3, 4], [2]) and marks(early) == ([3, 4], [2])
  press_all(tab, "f down")
  expect_dippers_fork(tab)
  expect_dippers_fork(early)
  tab.reload()
  expect_dippers_fork(tab)
  choose(tab, "The Nook")
  expect rings(tab) == (0, 1)
  choose(tab, "Dipper's Drop")
  expect_dippers_fork(tab)
  expect_dippers_fork(open_game())
}

test "a game that was saved before there was chalk opens with it, and keeps it" {
  set_time_limit(120s)
  tab = open_game_on(
    `{"attempts":[{"cleft":{"level":"dip"},"moves":["west","north","east"],"was_helped":false}],"medals":[]}`
  )
  expect message(tab) == dead_end and marks(tab) == ([3, 4], [2])
  tab.press("f")
  tab.reload()
  expect tally(tab) == "10 of 14 cells"
  for _ in 0..6 { tab.press("down") }
  expect_dippers_fork(tab)
}

test "a move in another cleft doesn't undo a twist in a game from before there was chalk" {
  set_time_limit(120s)
  tab = open_game_on(
    `{"attempts":[{"cleft":{"level":"nook"},"moves":["south","east","up","north","east"],"was_helped":false}],"medals":[]}`
  )
  expect tab.is_disabled("Settle")
  while tab.is_disabled("Settle") { tab.press("right") }
  save_elsewhere(tab, Attempt { cleft: :level(:dip), moves: [:west] })
  expect tab.is_enabled("Settle")
}

test "a tab that slept through another's chalk takes it up, and doesn't wipe it" {
  set_time_limit(120s)
  tab = open_game()
  press_all(tab, "{to_the_fork} {fork_to_a_pocket}")
  with_more_chalk = Attempt { ..saved_progress(tab).latest(), chalk: ["seune", "seunu"] }
  save_elsewhere(tab, with_more_chalk, is_heard: false)
  tab.press("down")
  expect message(tab) == "Every way on from here is chalked. Go back to the fork."
  tab.reload()
  expect tally(tab) == "6 of 10 cells" and rings(tab) == (2, 0)
}

test "chalk that was forged along the solution doesn't show" {
  set_time_limit(120s)
  forged = List.filled_by(8, count => Text("seuenwu".first_bytes(count)))
  tab = resume_game(Attempt { cleft: :level(:nook), moves: [:south, :east, :up], chalk: forged })
  expect tally(tab) == "5 of 10 cells" and rings(tab) == (0, 2) and tab.is_disabled("Back to fork")
}

test "a game that has only chalk is under way, and Start over wipes the chalk in every tab" {
  set_time_limit(240s)
  (tab, other) = (open_game(), open_game())
  press_all(tab, "{to_the_fork} {fork_to_a_pocket} f up f")
  for _ in 0..6 { tab.press("down") }
  expect tally(tab) == "2 of 10 cells"
  tab.click("Start over")
  expect question(tab)
    .contains("The Nook has 2 of 10 cells filled. That game would be lost. Its chalk would go too.")
  tab.click("Keep it")
  for _ in 0..3 {
    expect rings(tab) == (0, 1)
    click_at(tab, on_stage(ring_spots(tab)[0]))
  }

  expect tally(tab) == "5 of 10 cells" and rings(tab) == (1, 1) and rings(other) == (1, 1)
  tab.click("Start over")
  tab.click("Yes, start over")
  press_all(tab, to_the_fork)
  expect rings(tab) == (0, 2) and rings(other) == (0, 2)
}

test "with nowhere to save, chalk still lasts until Start over" {
  set_time_limit(120s)
  tab = open_game()
  tab.set_storage_full(true)
  press_all(tab, "{to_the_fork} {fork_to_a_pocket} down")
  choose(tab, "Dipper's Drop")
  choose(tab, "The Nook")
  while tab.is_disabled("Settle") or message(tab).starts_with("This run fits.") {
    tab.press("right")
  }

  expect message(tab).starts_with("This run is chalked")
  tab.click("Start over")
  tab.click("Yes, start over")
  press_all(tab, "{to_the_fork} right up")
  expect message(tab).starts_with("This run fits.")
}
