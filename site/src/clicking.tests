// A click does what the player aimed it at, and nothing more.
import test_tabs { BrowserTab, css, wait }
import ./player { choose, open_game, press_all, question, tally, title }

with test_tabs

fn move_to(tab: BrowserTab, x: F64, y: F64) { tab.point_at(css("html"), x, y) }

fn click_here(tab: BrowserTab) {
  tab.pointer_down()
  tab.pointer_up()
}

fn click_twice(tab: BrowserTab, gap: Duration) {
  click_here(tab)
  wait(gap)
  click_here(tab)
}

test "a double click on Keep it settles nothing, but a later click there does" {
  set_time_limit(120s)
  tab = open_game()
  press_all(tab, "up left up")
  tab.click("Start over")
  wait(1s)
  tab.hover("Keep it")
  click_twice(tab, each(60ms, 150ms, 300ms))
  expect question(tab) == "" and tally(tab) == "4 of 10 cells"
  if each(true, false) { tab.reload() }
  expect tally(tab) == "4 of 10 cells"
  wait(1s)
  click_here(tab)
  expect tally(tab) == "5 of 10 cells"
}

test "nor does a double click on Yes, start over, or on a level's card" {
  set_time_limit(120s)
  tab = open_game()
  choose(tab, "The Letterbox")
  tab.press("up")
  expect tally(tab) == "3 of 24 cells"
  tab.click("Start over")
  wait(1s)
  tab.hover("Yes, start over")
  click_twice(tab, 150ms)
  expect tally(tab) == "2 of 24 cells"
  tab.click("Clefts")
  wait(1s)
  move_to(tab, 927.0, 571.0)
  click_twice(tab, 150ms)
  expect title(tab) == "Troll's Cellar" and tally(tab) == "2 of 36 cells"
}
