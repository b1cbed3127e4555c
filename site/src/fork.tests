// Back to fork loosens the chalked runs, and then takes the only way on.
import test_tabs { BrowserTab, css }
import ./player {
  choose, fork_to_a_pocket, marks, message, open_game, press_all, resume_game, rings,
  saved_progress, tally, to_the_fork,
}
import ./rules/clefts { Cleft }
import ./rules/game { Game }
import ./rules/outlook { Outlook }
import ./rules/progress { Attempt }

with test_tabs

const two_sealed = "The body has sealed off 2 empty cells. Go back to the fork."

fn game_after(level: Str, keys: Str) -> BrowserTab {
  tab = open_game()
  choose(tab, level)
  press_all(tab, keys)
  tab
}

test "Back to fork goes on to the next choice in one move, and doesn't cost the star" {
  set_time_limit(120s)
  tab = game_after("The Dogleg", "left up right up")
  expect tally(tab) == "5 of 18 cells"
  expect message(tab) == two_sealed
  tab.press("f")
  expect tally(tab) == "9 of 18 cells" and rings(tab) == (0, 2) and marks(tab) == ([], [])
  expect message(tab) == "Back 3 cubes and on 7, to a twist that's still open."
  press_all(tab, "right up up left up up right up right right up right up left up")
  expect tab.is_visible("★ No hints, no rewinds")
}

test "Back to fork goes further once both ways have failed, and doesn't cost the star" {
  set_time_limit(120s)
  tab = open_game()
  press_all(tab, "{to_the_fork} {fork_to_a_pocket}")
  tab.click("Back to fork")
  expect tally(tab) == "6 of 10 cells"
  expect message(tab) == "Back 1 cube, to a twist that's still open."
  tab.press("up")
  expect message(tab) == two_sealed and marks(tab) == ([5, 6], [])
  tab.press("f")
  expect tally(tab) == "8 of 10 cells"
  expect message(tab) == "Back 2 cubes and on 3, to a twist that's still open."
  tab.press("up")
  expect tab.is_visible("★ No hints, no rewinds")
}

test "a warning outranks chalk, and Back to fork undoes all that was settled past it" {
  set_time_limit(120s)
  tab = open_game()
  choose(tab, "The Dogleg")
  press_all(tab, "left up right up right up down")
  expect tab.is_enabled("Settle") and message(tab) == two_sealed
  tab.press("up")
  expect tally(tab) == "6 of 18 cells" and marks(tab) == ([2, 3, 4], [])
  tab.press("f")
  expect tally(tab) == "9 of 18 cells" and rings(tab) == (0, 2) and marks(tab) == ([], [])
  expect message(tab) == "Back 4 cubes and on 7, to a twist that's still open."
}

test "Step back loosens the runs that Back to fork settled one at a time" {
  set_time_limit(120s)
  tab = game_after("The Dogleg", "left up right up down")
  expect tally(tab) == "3 of 18 cells"
  tab.press("f")
  expect tally(tab) == "9 of 18 cells"
  expect message(tab) == "Back 1 cube and on 7, to a twist that's still open."
  for cubes in [8, 6, 5, 3, 2] {
    tab.press("down")
    expect tally(tab) == "{cubes} of 18 cells"
  }

  expect rings(tab) == (1, 1) and tab.is_disabled("Back to fork")
}

test "Back to fork can settle fewer cubes than it loosens" {
  set_time_limit(120s)
  tab = game_after("Dipper's Drop", "right up left up up")
  expect tally(tab) == "5 of 14 cells"
  expect message(tab) == "Dead end: the next run fits nowhere. Go back to the fork."
  tab.press("f")
  expect tally(tab) == "4 of 14 cells" and rings(tab) == (0, 2) and marks(tab) == ([], [2])
  expect message(tab) == "Back 2 cubes and on 1, to a twist that's still open."
}

test "Back to fork settles nothing at a fork that has two open ways" {
  set_time_limit(120s)
  tab = game_after("Cold Kettle", "up up right right up left up")
  expect tally(tab) == "6 of 19 cells" and message(tab).starts_with("Dead end")
  tab.press("f")
  expect tally(tab) == "5 of 19 cells" and rings(tab) == (1, 2)
  expect message(tab) == "Back 1 cube, to a twist that's still open."
}

fn expect_the_hourglass_fork(tab: BrowserTab) {
  expect tally(tab) == "10 of 34 cells" and tab.count(css(".message.stuck")) == 0
  expect tab.count(css(".run.cross")) == 0 and rings(tab) == (0, 2)
}

test "Back to fork's runs are saved and shared, even when it settles as many cubes as it loosens" {
  set_time_limit(240s)
  tab = open_game()
  choose(tab, "The Hourglass")
  other = open_game()
  press_all(tab, "up left up up left up left up left up")
  for either in [tab, other] {
    expect message(either) == "The body has sealed off 1 empty cell. Go back to the fork."
    expect tally(either) == "10 of 34 cells" and marks(either).0 == [6, 7]
  }

  tab.press("f")
  expect message(tab) == "Back 3 cubes and on 3, to a twist that's still open."
  for either in [tab, other] {
    expect_the_hourglass_fork(either)
    either.reload()
    expect_the_hourglass_fork(either)
  }
}

test "Rewind, Hint and Settle don't take the only way on" {
  set_time_limit(120s)
  tab = game_after("The Dogleg", "left up right up r")
  expect tally(tab) == "2 of 18 cells"
  expect message(tab) == "Rewound 3 cubes, to the last twist on a solution. Settle it."
  for key in ["up", "h"] {
    tab.press(key)
    expect tally(tab) == "3 of 18 cells" and rings(tab) == (0, 1)
  }
}

test "Back to fork leaves the player an only way that would bring a warning, and doesn't chalk it" {
  set_time_limit(120s)
  tab = game_after("The Nook", "{to_the_fork} {fork_to_a_pocket} f")
  expect tally(tab) == "6 of 10 cells" and rings(tab) == (1, 1)
  expect message(tab) == "Back 1 cube, to a twist that's still open."
  expect tab.is_disabled("Back to fork") and saved_progress(tab).latest().chalk == ["seune"]
  tab.press("up")
  expect message(tab) == two_sealed
}

test "Back to fork leaves the player the winning run, and neither costs the star nor gives it back" {
  set_time_limit(120s)
  (first_key, verdict) =
    each(("f", "★ No hints, no rewinds"), ("h", "Win without a hint or a rewind to earn a star."))
  tab = game_after("The Nook", "{first_key} {to_the_fork} {fork_to_a_pocket} f up f")
  expect tally(tab) == "8 of 10 cells" and rings(tab) == (0, 1)
  tab.press("up")
  tab.reload()
  expect tab.is_visible(verdict)
}

test "following the chalk wins The Great Chimney with a star" {
  set_time_limit(600s)
  tab = open_game()
  choose(tab, "The Great Chimney")
  var settles = 0, returns = 0
  while tab.count(css(".victory")) == 0 {
    if tab.is_enabled("Back to fork") {
      tab.press("f")
      returns += 1
    } else if tab.is_enabled("Settle") and not message(tab).starts_with("This run is chalked") {
      tab.press("up")
      settles += 1
    } else {
      tab.press("right")
    }
  }

  expect (settles, returns) == (81, 39) and tab.is_visible("★ No hints, no rewinds")
}

// Tries every way on, as far as its first warning, and comes back.
fn chalk_every_failure(edit game: Game) {
  if Outlook.of(game.board).is_stuck() { return }
  elbow = game.board.pivot()
  for way in game.board.openings() {
    game.play(:point(way))
    game.play(:settle)
    chalk_every_failure(edit game)
    game.play(:loosen_to(elbow))
  }
}

test "with every failure chalked, it climbs The Great Chimney in one move, and the star is kept" {
  set_time_limit(240s)
  cleft = Cleft.level(:chimney)
  var explored = cleft.new_game()
  chalk_every_failure(edit explored)
  while explored.board.openings().size == 1 {
    explored.play(:hint)
    explored.play(:settle)
  }

  wrong = explored.board.openings().first_where(way => explored.hint() != way) else never
  moves = explored.board.moves() + [wrong]
  tab = resume_game(Attempt { cleft, moves, chalk: explored.chalk.trails() })
  tab.press("f")
  expect message(tab) == "Back 2 cubes and on 35, to a twist that's still open."
  expect tally(tab) == "40 of 43 cells" and rings(tab) == (0, 1)
  tab.press("up")
  expect tab.is_visible("★ No hints, no rewinds")
}
