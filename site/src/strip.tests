import test_tabs { BrowserTab, css }
import ./player {
  at_a_dead_end, at_a_pocket, fork_to_a_pocket, fork_to_the_win, message, open_game, press_all,
  resume_game, tally, to_the_fork,
}
import ./rules/progress { Attempt }

with test_tabs

test "the strip shows how far the snake is in, and a settled run can be gone back to" {
  tab = open_game()
  expect tab.count(css(".run")) == 8 and tab.count(css(".run:last-child i")) == 2
  expect tab.texts(css(".tally")) == ["2 of 10 cells"]
  press_all(tab, "{to_the_fork} {fork_to_a_pocket}")
  expect tab.texts(css(".tally")) == ["7 of 10 cells"] and tab.count(css(".run.settled i")) == 7
  expect tab.is_disabled("Run 1, of 2 cubes") and tab.is_disabled("Run 8, of 2 cubes")
  tab.click("Run 3, of 1 cube")
  expect tab.texts(css(".tally")) == ["3 of 10 cells"]
  expect tab.attribute("Run 3, of 1 cube", "aria-current") == "step"
}

test "going back by the strip keeps the chalk, and doesn't cost the star" {
  set_time_limit(120s)
  tab = open_game()
  press_all(tab, "{to_the_fork} {fork_to_a_pocket}")
  expect tally(tab) == "7 of 10 cells"
  tab.click(css(".run:nth-child(6)"))
  expect tally(tab) == "6 of 10 cells"
  expect message(tab) == "This run is chalked: you've tried it. Twist to try another way."
  tab.click(css(".run:nth-child(5)"))
  expect tally(tab) == "5 of 10 cells"
  press_all(tab, "left {fork_to_the_win}")
  expect tab.is_visible("★ No hints, no rewinds")
}

fn is_red(tab: BrowserTab) -> Bool {
  expect tab.count(css(".run[aria-current=step]")) == 1
  tab.count(css(".run.blocked[aria-current=step]")) == 1
}

test "the current run is red when it hits the rock or the body" {
  tab = open_game()
  expect not is_red(tab)
  tab.press("right")
  expect message(tab).starts_with("This run hits the rock.") and is_red(tab)
  tab.press("left")
  expect not is_red(tab)
  press_all(tab, "up left up right")
  expect message(tab).starts_with("This run hits the snake's own body.") and is_red(tab)
}

// The first has runs that are partly blocked, the second a pocket, and the third a dead end.
test "at every twist, the strip and the floors are green just when the run can be settled" {
  set_time_limit(240s)
  (attempt, elbows) =
    each((Attempt { cleft: :level(:cellar) }, 9), (at_a_pocket, 1), (at_a_dead_end, 1))
  tab = resume_game(attempt)
  for _ in 0..elbows {
    for _ in 0..4 {
      fits = tab.is_enabled("Settle")
      size = tab.count(css(".run[aria-current=step] i"))
      expect is_red(tab) == not fits
      expect tab.count(css("polygon.trying")) == if fits { size } else { 0 }
      tab.press("right")
    }

    press_all(tab, "h up")
  }
}
