import test_tabs { css }
import ./player { fork_to_a_pocket, open_game, press_all, to_the_fork }

with test_tabs

test "each floor counts and colors its own cells, from the top down" {
  tab = open_game()
  expect tab.texts(css(".count")) == ["1 open", "1 open", "4 open", "2 open"]
  expect tab.count(css("li:last-child polygon.trying")) == 1
  press_all(tab, "{to_the_fork} {fork_to_a_pocket}")
  expect tab.texts(css(".count")) == ["1 sealed", "1 sealed", "1 open", "full"]
  expect tab.count(css("polygon.sealed")) == 2 and tab.count(css("polygon.filled")) == 7
  expect tab.count(css("li:nth-child(3) polyline")) == 2
    and tab.count(css("li:nth-child(3) circle")) == 1
}
