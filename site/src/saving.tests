// A game, its help and its chalk last until Start over. tabs.tests has what two tabs share, and
// full_storage.tests has saves that fail.
import test_tabs { BrowserTab }
import ./player {
  captions, choose, fork_to_the_win, marks, message, open_game, open_game_on, press_all,
  resume_game, rings, tally, title, to_the_fork,
}
import ./rules/progress { Attempt }

with test_tabs

test "each cleft is as it was left, even after a reload" {
  tab = open_game()
  press_all(tab, to_the_fork)
  choose(tab, "Vole's Larder")
  tab.press("up")
  tab.reload()
  expect title(tab) == "Vole's Larder" and tally(tab) == "4 of 13 cells"
  choose(tab, "The Nook")
  expect tally(tab) == "5 of 10 cells"
}

test "a reload forgets neither a step back nor a hint" {
  set_time_limit(120s)
  tab = open_game()
  press_all(tab, "up down")
  tab.reload()
  expect tally(tab) == "2 of 10 cells"
  tab.press("h")
  tab.reload()
  press_all(tab, "{to_the_fork} {fork_to_the_win}")
  expect captions(tab) == ["Filled", "13 cubes"]
}

test "the sound stays off after a reload" {
  tab = open_game()
  expect tab.attribute("Sound", "aria-pressed") == "true"
  tab.click("Sound")
  tab.reload()
  expect tab.attribute("Sound", "aria-pressed") == "false"
}

test "progress that can't be read gives a new game" {
  tab = open_game()
  tab.press("up")
  tab.store(:local, "progress", "nonsense")
  tab.reload()
  expect tally(tab) == "2 of 10 cells"
}

test "what's saved opens as it was left, and a move changes just its own part of the text" {
  set_time_limit(120s)
  saved =
    `{"attempts":[{"cleft":{"wild":["snug",8]},"moves":["east"],"was_helped":true,"chalk":[]},`
      + `{"cleft":{"level":"dip"},"moves":["north","east"],"was_helped":false,"chalk":["nw","nws"]}],`
      + `"medals":[["nook","unaided"],["larder","finished"]]}`
  tab = open_game_on(saved)
  expect title(tab) == "Dipper's Drop" and tally(tab) == "4 of 14 cells" and marks(tab) == ([], [2])
  expect captions(tab, count: 3) == ["★ Filled unaided", "Filled", "14 cubes"]
  tab.press("down")
  expect tab.stored(:local, "progress") == saved.replace(`["north","east"]`, `["north"]`)
  tab.click("Clefts")
  tab.click("Back to your wild cleft")
  expect title(tab) == "A snug wild cleft" and tally(tab) == "3 of 14 cells"
}

const dead_end = "Dead end: the next run fits nowhere. Go back to the fork."

fn expect_dippers_fork(tab: BrowserTab) {
  expect tally(tab) == "3 of 14 cells" and marks(tab) == ([], [2]) and rings(tab) == (1, 1)
}

test "chalk lasts through a reload and a visit to another cleft, and a second tab shares it" {
  set_time_limit(240s)
  tab = open_game()
  choose(tab, "Dipper's Drop")
  early = open_game()
  press_all(tab, "right up left up up")
  expect tally(tab) == "5 of 14 cells" and message(tab) == dead_end
  expect marks(tab) == ([3, 4], [2]) and marks(early) == ([3, 4], [2])
  press_all(tab, "f down")
  expect_dippers_fork(tab)
  expect_dippers_fork(early)
  tab.reload()
  expect_dippers_fork(tab)
  choose(tab, "The Nook")
  expect rings(tab) == (0, 1)
  choose(tab, "Dipper's Drop")
  expect_dippers_fork(tab)
  expect_dippers_fork(open_game())
}

test "a game that was saved before there was chalk opens with it, and keeps it" {
  set_time_limit(120s)
  tab = open_game_on(
    `{"attempts":[{"cleft":{"level":"dip"},"moves":["west","north","east"],"was_helped":false}],"medals":[]}`
  )
  expect message(tab) == dead_end and marks(tab) == ([3, 4], [2])
  tab.press("f")
  tab.reload()
  expect tally(tab) == "10 of 14 cells"
  for _ in 0..6 { tab.press("down") }
  expect_dippers_fork(tab)
}

test "chalk that was forged along the solution doesn't show" {
  set_time_limit(120s)
  forged = List.filled_by(8, count => Text("seuenwu".first_bytes(count)))
  tab = resume_game(Attempt { cleft: :level(:nook), moves: [:south, :east, :up], chalk: forged })
  expect tally(tab) == "5 of 10 cells" and rings(tab) == (0, 2) and tab.is_disabled("Back to fork")
}
