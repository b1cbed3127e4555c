// What the page says and shows about chalk. fork.tests has Back to fork.
import test_tabs { BrowserTab, css }
import ./player {
  choose, fork_to_a_pocket, marks, message, open_game, press_all, rings, tally, to_the_fork,
}

with test_tabs

const two_sealed = "The body has sealed off 2 empty cells. Go back to the fork."
const run_is_chalked = "This run is chalked: you've tried it. Twist to try another way."
const all_are_chalked = "Every way on from here is chalked. Go back to the fork."

fn highlighted(tab: BrowserTab) -> List<Text> { tab.texts(css(".moves .primary")) }

test "a run is chalked only once it has brought a warning, and can still be settled" {
  set_time_limit(120s)
  tab = open_game()
  press_all(tab, to_the_fork)
  expect tally(tab) == "5 of 10 cells" and rings(tab) == (0, 2)
  press_all(tab, "right up")
  for key in ["f", "h", "f"] {
    tab.press(key)
    expect tally(tab) == "6 of 10 cells" and rings(tab) == (0, 2)
    expect tab.is_disabled("Back to fork") and highlighted(tab) == ["Settle"]
  }

  tab.press("up")
  expect tally(tab) == "7 of 10 cells" and message(tab) == two_sealed
  expect tab.is_enabled("Back to fork") and highlighted(tab) == ["Back to fork"]
  expect marks(tab) == ([6], [5])
  tab.press("down")
  expect message(tab) == run_is_chalked and marks(tab) == ([], [5]) and rings(tab) == (1, 1)
  expect tab.is_disabled("Back to fork") and highlighted(tab) == ["Settle"]
  tab.press("up")
  expect tally(tab) == "7 of 10 cells" and message(tab) == two_sealed
}

test "when every way on is chalked, the message says so at any twist, unless a hint answers" {
  set_time_limit(120s)
  tab = open_game()
  choose(tab, "The Dogleg")
  press_all(tab, "left up right up")
  expect tally(tab) == "5 of 18 cells" and message(tab) == two_sealed
  expect marks(tab) == ([2, 3], [])
  tab.press("down")
  for _ in 0..4 {
    expect tally(tab) == "3 of 18 cells" and message(tab) == all_are_chalked
    expect highlighted(tab) == ["Back to fork"]
    tab.press("right")
  }

  tab.press("h")
  expect message(tab) == "No solution goes on from here. Step back, or rewind."
}

test "a rewind adds no chalk, and removes none" {
  set_time_limit(120s)
  tab = open_game()
  press_all(tab, "{to_the_fork} {fork_to_a_pocket} r")
  expect tally(tab) == "5 of 10 cells" and rings(tab) == (0, 2)
  press_all(tab, "right up")
  expect tally(tab) == "6 of 10 cells" and rings(tab) == (1, 1)
}

test "the offered run is white in the strip and the floors just when it fits and is chalked" {
  set_time_limit(120s)
  tab = open_game()
  press_all(tab, "{to_the_fork} {fork_to_a_pocket} down")
  var seen = List<(Int, Int, Int)>()
  for _ in 0..4 {
    expect tab.texts(css(".count")) == ["1 open", "1 open", "2 open", "full"]
    expect (message(tab) == run_is_chalked) == (tab.count(css(".run.chalked")) == 1)
    seen.push(
      (
        tab.count(css(".run.chalked")),
        tab.count(css("polygon.chalked")),
        tab.count(css("polygon.trying")),
      )
    )
    tab.press("right")
  }

  expect seen.sorted() == [(0, 0, 0), (0, 0, 0), (0, 0, 1), (1, 1, 0)]
}
