import test_tabs { css, wait }
import ./player {
  choose, fork_to_the_win, in_a_wild_cleft, message, open_game, press_all, resume_game,
  saved_progress, tally, title, to_the_fork,
}
import ./rules/clefts { Cleft, Roominess }
import ./rules/progress { Attempt }

with test_tabs

test "a chosen cleft replaces the one on the screen, whether it's larger or smaller" {
  tab = open_game()
  choose(tab, "The Great Chimney")
  expect title(tab) == "The Great Chimney" and tally(tab) == "2 of 43 cells"
  tab.press("h")
  choose(tab, "Vole's Larder")
  wait(1s)
  expect tally(tab) == "2 of 13 cells" and message(tab).starts_with("This run fits.")
}

test "keys don't reach the game through the list, and closing it changes nothing" {
  tab = open_game()
  tab.click("Clefts")
  press_all(tab, "up escape")
  expect tab.count(css("dialog")) == 0 and tally(tab) == "2 of 10 cells"
}

test "a win leads on to the next cleft" {
  tab = open_game()
  press_all(tab, "{to_the_fork} {fork_to_the_win}")
  tab.click("Next cleft")
  tab.press("up")
  expect title(tab) == "Vole's Larder" and tally(tab) == "4 of 13 cells"
}

test "starting over leaves just the tail" {
  tab = open_game()
  press_all(tab, to_the_fork)
  tab.click("Start over")
  tab.click("Yes, start over")
  expect tally(tab) == "2 of 10 cells"
}

test "a wild cleft can be won, and leads to another" {
  set_time_limit(120s)
  tab = open_game()
  tab.click("Clefts")
  tab.click("Snug")
  for _ in 0..12 { press_all(tab, "h up") }
  tab.click("Next cleft")
  expect title(tab) == "A snug wild cleft" and tab.is_disabled("Step back")
}

test "after a wild cleft, Next cleft carves a new one of the same size, and asks nothing" {
  set_time_limit(120s)
  roominess = each(Roominess.all)
  won = Cleft.wild(roominess, 1)
  moves = won.new_game().solutions[0].moves()
  tab = resume_game(Attempt { cleft: won, moves: moves[..moves.size - 1] })
  press_all(tab, "h up")
  tab.click("Next cleft")
  expect tab.count(css("dialog")) == 0
  expect title(tab) == "A {roominess.name} wild cleft" and tab.is_disabled("Step back")
  expect saved_progress(tab).latest().cleft != won
}

test "the list leads back to a wild cleft, even after a move in another tab and a reload" {
  set_time_limit(120s)
  other = open_game()
  other.click("Clefts")
  expect not other.is_visible("Back to your wild cleft")
  other.click("Close")
  tab = resume_game(in_a_wild_cleft)
  other.press("up")
  tab.reload()
  expect title(tab) == "The Nook"
  tab.click("Clefts")
  tab.click("Back to your wild cleft")
  expect title(tab) == "A snug wild cleft" and tally(tab) == "5 of 14 cells"
}

test "the last level leads on to the wild cleft that's kept, and doesn't carve over it" {
  set_time_limit(240s)
  tab = resume_game(in_a_wild_cleft)
  choose(tab, "The Great Chimney")
  for _ in 1..tab.count(css(".run")) { press_all(tab, "h up") }
  tab.click("Next cleft")
  expect title(tab) == "A snug wild cleft" and tally(tab) == "5 of 14 cells"
}
