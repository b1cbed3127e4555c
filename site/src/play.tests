import test_tabs { BrowserTab, css }
import ./player {
  choose, fork_to_the_win, message, open_game, press_all, tally, title, to_the_fork,
}

with test_tabs

// What the list of clefts says under the first two.
fn captions(tab: BrowserTab) -> List<Text> {
  tab.click("Clefts")
  texts = tab.texts(css(".level small"))
  tab.click("Close")
  texts[..2]
}

test "each cleft is as it was left, even after a reload" {
  tab = open_game()
  press_all(tab, to_the_fork)
  choose(tab, "Vole's Larder")
  tab.press("up")
  tab.reload()
  expect title(tab) == "Vole's Larder" and tally(tab) == "4 of 13 cells"
  choose(tab, "The Nook")
  expect tally(tab) == "5 of 10 cells"
}

test "a win with help earns no star, even after a reload, but a fresh one without help does" {
  set_time_limit(120s)
  tab = open_game()
  press_all(tab, "{to_the_fork} {each("h", "r")} {fork_to_the_win}")
  tab.reload()
  expect tab.is_visible("Win without a hint or a rewind to earn a star.")
  expect captions(tab) == ["Filled", "13 cubes"]
  tab.click("Start over")
  press_all(tab, "{to_the_fork} {fork_to_the_win}")
  expect captions(tab) == ["★ Filled unaided", "13 cubes"]
}

test "a hint costs the star even when it only says that no solution goes on" {
  set_time_limit(120s)
  tab = open_game()
  press_all(tab, "{to_the_fork} right up")
  expect tally(tab) == "6 of 10 cells" and tab.count(css(".message.stuck")) == 0
  tab.press("h")
  expect message(tab) == "No solution goes on from here. Step back, or rewind."
  press_all(tab, "down left {fork_to_the_win}")
  expect tab.is_visible("Win without a hint or a rewind to earn a star.")
  expect captions(tab) == ["Filled", "13 cubes"]
}

test "help counts against its own cleft, even after a visit to another, and no other" {
  set_time_limit(120s)
  (hinted, caption) = each(("The Nook", "Filled"), ("Vole's Larder", "★ Filled unaided"))
  tab = open_game()
  for level in ["The Nook", "Vole's Larder"] {
    choose(tab, level)
    if level == hinted { tab.press("h") }
  }

  choose(tab, "The Nook")
  press_all(tab, "{to_the_fork} {fork_to_the_win}")
  expect captions(tab) == [caption, "13 cubes"]
}

test "there's no medal before the win, and stepping back doesn't cost the star" {
  set_time_limit(120s)
  tab = open_game()
  press_all(tab, "{to_the_fork} down up")
  expect captions(tab) == ["10 cubes", "13 cubes"]
  press_all(tab, fork_to_the_win)
  expect tab.is_visible("★ No hints, no rewinds")
  expect captions(tab) == ["★ Filled unaided", "13 cubes"]
}

test "two tabs that take turns keep each other's progress" {
  set_time_limit(120s)
  (first, second) = (open_game(), open_game())
  choose(second, "Vole's Larder")
  press_all(first, to_the_fork)
  second.press("up")
  press_all(first, fork_to_the_win)
  expect captions(second) == ["★ Filled unaided", "13 cubes"]
  choose(first, "Vole's Larder")
  expect tally(first) == "4 of 13 cells"
}

test "progress that can't be read gives a new game" {
  tab = open_game()
  tab.press("up")
  tab.store(:local, "progress", "nonsense")
  tab.reload()
  expect tally(tab) == "2 of 10 cells"
}

test "with nowhere to save, choosing the open cleft doesn't lose the game" {
  tab = open_game()
  tab.set_storage_full(true)
  press_all(tab, to_the_fork)
  choose(tab, "The Nook")
  expect tally(tab) == "5 of 10 cells"
}

test "a reload forgets neither a step back nor a hint" {
  set_time_limit(120s)
  tab = open_game()
  press_all(tab, "up down")
  tab.reload()
  expect tally(tab) == "2 of 10 cells"
  tab.press("h")
  tab.reload()
  press_all(tab, "{to_the_fork} {fork_to_the_win}")
  expect captions(tab) == ["Filled", "13 cubes"]
}

test "a tab that was left open doesn't wipe out the runs that another has settled" {
  set_time_limit(120s)
  (played, idle) = (open_game(), open_game())
  press_all(played, to_the_fork)
  idle.press("h")
  played.reload()
  expect tally(played) == "5 of 10 cells"
}

test "a hint in one tab costs the star in another" {
  set_time_limit(120s)
  (hinted, other) = (open_game(), open_game())
  hinted.press("h")
  press_all(other, "{to_the_fork} {fork_to_the_win}")
  expect captions(other) == ["Filled", "13 cubes"]
}

test "a move in another cleft doesn't undo a twist" {
  set_time_limit(120s)
  (twisted, other) = (open_game(), open_game())
  choose(other, "Vole's Larder")
  press_all(twisted, "up left")
  other.press("up")
  twisted.press("up")
  expect tally(twisted) == "4 of 10 cells"
}

test "a save in another cleft doesn't undo runs that couldn't be saved" {
  set_time_limit(120s)
  (unsaved, other) = (open_game(), open_game())
  choose(other, "Vole's Larder")
  unsaved.press("up")
  unsaved.set_storage_full(true)
  press_all(unsaved, "left up")
  expect unsaved.is_visible("Your changes couldn't be saved on this device.")
  unsaved.set_storage_full(false)
  other.press("up")
  expect tally(unsaved) == "4 of 10 cells"
}
