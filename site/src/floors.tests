import test_tabs { css }
import ./player { choose, fork_to_a_pocket, message, open_game, press_all, tally, to_the_fork }

with test_tabs

test "each floor counts and colors its own cells, from the top down" {
  tab = open_game()
  expect tab.texts(css(".count")) == ["1 open", "1 open", "4 open", "2 open"]
  expect tab.count(css("li:last-child polygon.trying")) == 1
  press_all(tab, "{to_the_fork} {fork_to_a_pocket}")
  expect tab.texts(css(".count")) == ["1 sealed", "1 sealed", "1 open", "full"]
  expect tab.count(css("polygon.sealed")) == 2 and tab.count(css("polygon.filled")) == 7
  expect tab.count(css("li:nth-child(3) polyline")) == 2
    and tab.count(css("li:nth-child(3) circle")) == 1
}

test "the floors are seen from the same side as the cleft" {
  tab = open_game()

  // The first run goes south, which is toward the viewer and to the left.
  (tip, run) = (tab.bounding_box(css("li circle")), tab.bounding_box(css("polygon.trying")))
  expect run.x + run.width / 2.0 < tip.x and run.y + run.height / 2.0 > tip.y + tip.height
  press_all(tab, "a a a a a a a a a")
  (new_tip, new_run) = (tab.bounding_box(css("li circle")), tab.bounding_box(css("polygon.trying")))
  expect new_run.x + new_run.width / 2.0 > new_tip.x + new_tip.width
}

test "a run that starts in an empty cell and then hits the rock has no green cell" {
  set_time_limit(120s)
  tab = open_game()
  choose(tab, "Troll's Cellar")
  for _ in 0..7 { press_all(tab, "h up") }
  press_all(tab, "right right")
  expect tally(tab) == "12 of 36 cells" and message(tab).starts_with("This run hits the rock.")
  expect tab.count(css("polygon.trying")) == 0
}
