// The page asks before it drops a game that's under way, and at no other time.
import test_tabs { css }
import ./player {
  choose, fork_to_the_win, open_game, press_all, question, tally, title, to_the_fork,
}

with test_tabs

test "starting over asks first, if the game is under way" {
  set_time_limit(120s)
  tab = open_game()
  choose(tab, "Troll's Cellar")
  press_all(tab, "h up h up h up")
  tab.click("Start over")
  expect question(tab).contains("Troll's Cellar has 7 of 36 cells filled.")
  press_all(tab, "down escape")
  expect question(tab) == "" and tally(tab) == "7 of 36 cells"
  tab.reload()
  expect tally(tab) == "7 of 36 cells"
  tab.click("Start over")
  tab.click("Yes, start over")
  expect tally(tab) == "2 of 36 cells"
  tab.click("Start over")
  expect question(tab) == ""
}

test "starting over asks nothing once the cleft is won" {
  set_time_limit(120s)
  tab = open_game()
  press_all(tab, "{to_the_fork} {fork_to_the_win}")
  tab.click("Start over")
  expect question(tab) == "" and tally(tab) == "2 of 10 cells"
}

test "carving asks first, if the wild cleft that's kept is under way" {
  set_time_limit(120s)
  tab = open_game()
  for size in ["Snug", "Tall"] {
    tab.click("Clefts")
    tab.click(size)
    expect tab.count(css("dialog")) == 0
  }

  press_all(tab, "h up")
  filled = tally(tab)
  choose(tab, "The Nook")
  tab.click("Clefts")
  tab.click("Roomy")
  expect question(tab).contains("A tall wild cleft has {filled} filled.")
  tab.click("Keep it")
  tab.click("Back to your wild cleft")
  expect title(tab) == "A tall wild cleft" and tally(tab) == filled and tab.is_enabled("Step back")
  tab.click("Clefts")
  tab.click("Roomy")
  tab.click("Yes, carve")
  expect title(tab) == "A roomy wild cleft" and tab.is_disabled("Step back")
  expect tab.count(css("dialog")) == 0
}
