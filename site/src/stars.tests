// A win earns a medal, and a star if it took no hint or rewind.
import test_tabs { css }
import ./player {
  captions, choose, fork_to_the_win, message, open_game, press_all, tally, to_the_fork,
}

with test_tabs

test "a win with help earns no star, even after a reload, but a fresh one without help does" {
  set_time_limit(120s)
  tab = open_game()
  press_all(tab, "{to_the_fork} {each("h", "r")} {fork_to_the_win}")
  tab.reload()
  expect tab.is_visible("Win without a hint or a rewind to earn a star.")
  expect captions(tab) == ["Filled", "13 cubes"]
  tab.click("Start over")
  press_all(tab, "{to_the_fork} {fork_to_the_win}")
  expect captions(tab) == ["★ Filled unaided", "13 cubes"]
}

test "a hint costs the star even when it only says that no solution goes on" {
  set_time_limit(120s)
  tab = open_game()
  press_all(tab, "{to_the_fork} right up")
  expect tally(tab) == "6 of 10 cells" and tab.count(css(".message.stuck")) == 0
  tab.press("h")
  expect message(tab) == "No solution goes on from here. Step back, or rewind."
  press_all(tab, "down left {fork_to_the_win}")
  expect tab.is_visible("Win without a hint or a rewind to earn a star.")
  expect captions(tab) == ["Filled", "13 cubes"]
}

test "help counts against its own cleft, even after a visit to another, and no other" {
  set_time_limit(120s)
  (hinted, caption) = each(("The Nook", "Filled"), ("Vole's Larder", "★ Filled unaided"))
  tab = open_game()
  for level in ["The Nook", "Vole's Larder"] {
    choose(tab, level)
    if level == hinted { tab.press("h") }
  }

  choose(tab, "The Nook")
  press_all(tab, "{to_the_fork} {fork_to_the_win}")
  expect captions(tab) == [caption, "13 cubes"]
}

test "there's no medal before the win, and stepping back doesn't cost the star" {
  set_time_limit(120s)
  tab = open_game()
  press_all(tab, "{to_the_fork} down up")
  expect captions(tab) == ["10 cubes", "13 cubes"]
  press_all(tab, fork_to_the_win)
  expect tab.is_visible("★ No hints, no rewinds")
  expect captions(tab) == ["★ Filled unaided", "13 cubes"]
}
