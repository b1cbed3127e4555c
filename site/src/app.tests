import test_tabs { css }
import ./player {
  at_a_dead_end, at_a_pocket, fork_to_a_pocket, fork_to_the_win, message, open_game, press_all,
  resume_game, resume_in, tally, to_the_fork,
}
import ./rules/grid { Direction }
import ./rules/progress { Attempt }

with test_tabs

test "the first game in README.md plays as it's shown" {
  set_time_limit(120s)
  sealed = "The body has sealed off 2 empty cells. Go back to the fork."
  tab = open_game()
  for (keys, cells, said) in [
    ("up", 3, "This run hits the rock. Twist the elbow, or pick a golden ring."),
    ("left up right right up", 5, "This run fits. Settle it, or twist to try another way."),
    ("right up up", 7, sealed),
    ("f", 6, "Back 1 cube, to a twist that's still open."),
    ("up", 7, sealed),
    ("f", 8, "Back 2 cubes and on 3, to a twist that's still open."),
    ("up", 10, "Snug until spring! There's a cube in every cell."),
  ] {
    press_all(tab, keys)
    expect tally(tab) == "{cells} of 10 cells" and message(tab) == said
  }

  expect tab.is_visible("★ No hints, no rewinds")
}

test "a run settles only where it fits" {
  tab = open_game()
  expect tab.is_disabled("Step back") and tab.is_disabled("Rewind")
  tab.click("Settle")
  expect message(tab).starts_with("This run hits the rock.") and tab.is_disabled("Settle")
  tab.press("up")
  tab.click("Twist left")
  tab.click("Settle")
  tab.click("Twist right")
  expect message(tab).starts_with("This run hits the snake's own body.")
    and tab.is_disabled("Settle")
  tab.click("Twist left")
  expect message(tab).starts_with("This run hits the rock.")
}

test "filling the cleft wins, and a stray key doesn't spoil it" {
  tab = open_game()
  press_all(tab, "{to_the_fork} {fork_to_the_win} up left down r h")
  expect message(tab).starts_with("Snug until spring!")
}

test "sealing a pocket brings a warning, and stepping back lifts it" {
  tab = open_game()
  press_all(tab, "{to_the_fork} {fork_to_a_pocket}")
  expect message(tab) == "The body has sealed off 2 empty cells. Go back to the fork."
  tab.click("Step back")
  expect message(tab) == "This run is chalked: you've tried it. Twist to try another way."
}

test "asking for a hint doesn't take away the pocket warning" {
  tab = open_game()
  press_all(tab, "{to_the_fork} {fork_to_a_pocket} h")
  expect message(tab) == "The body has sealed off 2 empty cells. Go back to the fork."
}

test "a rewind goes back to the wrong twist, and a second one goes no further" {
  tab = open_game()
  press_all(tab, "{to_the_fork} {fork_to_a_pocket}")
  tab.click("Rewind")
  expect message(tab) == "Rewound 2 cubes, to the last twist on a solution. Settle it."
  tab.click("Rewind")
  expect message(tab) == "Nothing to rewind: every settled cube is on a solution."
}

test "a rewind offers a run that's on a solution, and not the same mistake" {
  set_time_limit(120s)
  tab = open_game()
  press_all(tab, "{to_the_fork} {fork_to_a_pocket}")
  expect tally(tab) == "7 of 10 cells"
  tab.press("r")
  expect tally(tab) == "5 of 10 cells"
  expect message(tab) == "Rewound 2 cubes, to the last twist on a solution. Settle it."
  press_all(tab, fork_to_the_win)
  expect message(tab).starts_with("Snug until spring!")
  expect tab.is_visible("Win without a hint or a rewind to earn a star.")
}

test "a rewind that loosens nothing twists nothing" {
  tab = open_game()
  press_all(tab, "{to_the_fork} right r")
  expect message(tab) == "Nothing to rewind: every settled cube is on a solution."
  press_all(tab, "up up")
  expect message(tab) == "The body has sealed off 2 empty cells. Go back to the fork."
}

test "a hint says when the snake has gone astray, and otherwise leads to a win" {
  tab = open_game()
  press_all(tab, "{to_the_fork} right up")
  tab.click("Hint")
  expect message(tab) == "No solution goes on from here. Step back, or rewind."
  press_all(tab, "down h up h up h up h up")
  expect message(tab).starts_with("Snug until spring!")
}

// This cleft's two solutions part at the second move, and going east at the fourth leaves either.
test "with two solutions, a rewind and hints keep to the one that the player was on" {
  set_time_limit(120s)
  (second, third) = each((Direction.south, Direction.up), (Direction.up, Direction.south))
  tab = resume_game(Attempt { cleft: :wild(:snug, 8), moves: [:east, second, third, :east] })
  tab.click("Hint")
  expect message(tab) == "No solution goes on from here. Step back, or rewind."
  tab.click("Rewind")
  expect message(tab) == "Rewound 1 cube, to the last twist on a solution. Settle it."
  expect tally(tab) == "5 of 14 cells"
  for _ in 0..8 {
    tab.click("Hint")
    expect message(tab) == "This twist is on a solution. Settle it."
    tab.click("Settle")
  }

  expect message(tab).starts_with("Snug until spring!")
}

test "a dead end brings a warning, and no twist lets the run settle" {
  tab = resume_game(at_a_dead_end)
  for _ in 0..4 {
    expect message(tab) == "Dead end: the next run fits nowhere. Go back to the fork."
    expect tab.is_disabled("Settle") and tab.count(css(".message.stuck")) == 1
    tab.click("Twist right")
  }

  tab.click("Step back")
  expect message(tab) == "Every way on from here is chalked. Go back to the fork."
  expect tab.count(css(".message.stuck")) == 0
}

test "whatever key is pressed, a warning stays just until the snake is loosened" {
  set_time_limit(240s)
  attempt = each(at_a_pocket, at_a_dead_end)
  tab = open_game()
  for command in controls.commands {
    resume_in(tab, attempt)
    (warning, settled) = (message(tab), tally(tab))
    expect tab.count(css(".message.stuck")) == 1
    tab.press(command.keys)
    expect (message(tab) == warning) == (tally(tab) == settled)
  }
}

test "the help lists every key, and explains chalk" {
  tab = open_game()
  tab.click("How to play")
  expect tab.count(css("dl.shortcuts dt")) == 11
  expect tab.has_text(css(".help ul"), "sealed off. Go back to the fork, or rewind to your last")
  expect tab.has_text(css(".help ul"), "A run is chalked once")
  expect tab.has_text(css(".help ul"), "Back to fork loosens the chalked runs, and then settles")
  tab.click("Close")
  expect tab.count(css("dialog")) == 0
  expect tab.attribute("Back to fork", "data-tip")
    == "Loosen the chalked runs, and go on while only one way is open (F)"
}

test "random clicks and reloads break nothing" {
  set_time_limit(120s)
  open_game().run_random_steps(40)
}
