// A save that fails is made good by the next one that has room.
import test_tabs { BrowserTab }
import ./player {
  choose, fork_to_the_win, message, open_game, press_all, saved_progress, tally, title, to_the_fork,
}

with test_tabs

const notice = "Your changes couldn't be saved on this device."

fn with_no_room(tab: BrowserTab, steps: fn()) {
  tab.set_storage_full(true)
  steps()
  expect tab.is_visible(notice)
  tab.set_storage_full(false)
}

test "a tab saves again after a failure, though another has saved in between" {
  set_time_limit(120s)
  (first, second) = (open_game(), open_game())
  with_no_room(first, () => first.press("up"))
  expect tally(first) == "3 of 10 cells"
  choose(second, "The Dogleg")
  press_all(second, "left up")
  press_all(first, "left up right right up")
  expect not first.is_visible(notice)
  first.reload()
  expect title(first) == "The Nook" and tally(first) == "5 of 10 cells"
  choose(first, "The Dogleg")
  expect tally(first) == "3 of 18 cells"
}

test "a star that's won after the notice was dismissed is saved" {
  set_time_limit(120s)
  (first, second) = (open_game(), open_game())
  with_no_room(first, () => first.press("up"))
  choose(second, "The Dogleg")
  press_all(second, "left up")
  first.click("Dismiss")
  press_all(first, "left up right right up {fork_to_the_win}")
  first.reload()
  expect first.is_visible("★ No hints, no rewinds")
  expect saved_progress(first).medal(:nook) == :unaided
}

test "saving again keeps the star that another tab has won" {
  set_time_limit(120s)
  (first, second) = (open_game(), open_game())
  choose(first, "The Dogleg")
  with_no_room(first, () => press_all(first, "left up"))
  press_all(second, "{to_the_fork} {fork_to_the_win}")
  press_all(first, "right up")
  first.reload()
  expect title(first) == "The Dogleg" and tally(first) == "5 of 18 cells"
  expect message(first) == "The body has sealed off 2 empty cells. Go back to the fork."
  expect saved_progress(first).medal(:nook) == :unaided
}
