// The page asks before it drops a game that's under way, and at no other time.
import test_tabs { BrowserTab, css }
import ./controls
import ./picture/camera { Point }
import ./player {
  choose, fork_to_a_pocket, fork_to_the_win, in_a_wild_cleft, message, open_game, press_all,
  question, resume_game, resume_in, save_elsewhere, saved_progress, tally, title, to_the_fork,
}
import ./pointing { Place, click_at }
import ./rules/clefts { Cleft }
import ./rules/progress { Attempt }

with test_tabs

test "starting over asks first, if the game is under way" {
  set_time_limit(120s)
  tab = open_game()
  choose(tab, "Troll's Cellar")
  press_all(tab, "h up h up h up")
  tab.click("Start over")
  expect question(tab).contains("Troll's Cellar has 7 of 36 cells filled.")
  press_all(tab, "down escape")
  expect question(tab) == "" and tally(tab) == "7 of 36 cells"
  tab.reload()
  expect tally(tab) == "7 of 36 cells"
  tab.click("Start over")
  tab.click("Yes, start over")
  expect tally(tab) == "2 of 36 cells"
  tab.click("Start over")
  expect question(tab) == ""
}

test "starting over asks nothing once the cleft is won" {
  set_time_limit(120s)
  tab = open_game()
  press_all(tab, "{to_the_fork} {fork_to_the_win}")
  tab.click("Start over")
  expect question(tab) == "" and tally(tab) == "2 of 10 cells"
}

test "carving asks first, if the wild cleft that's kept is under way" {
  set_time_limit(120s)
  tab = open_game()
  for size in ["Snug", "Tall"] {
    tab.click("Clefts")
    tab.click(size)
    expect tab.count(css("dialog")) == 0
  }

  press_all(tab, "h up")
  filled = tally(tab)
  choose(tab, "The Nook")
  tab.click("Clefts")
  tab.click("Roomy")
  expect question(tab).contains("A tall wild cleft has {filled} filled.")
  tab.click("Keep it")
  tab.click("Back to your wild cleft")
  expect title(tab) == "A tall wild cleft" and tally(tab) == filled and tab.is_enabled("Step back")
  tab.click("Clefts")
  tab.click("Roomy")
  tab.click("Yes, carve")
  expect title(tab) == "A roomy wild cleft" and tab.is_disabled("Step back")
  expect tab.count(css("dialog")) == 0
}

type Standing = untouched | under_way | only_chalk | won
type Choice = start_over | carve | next_cleft

fn attempt_at(cleft: Cleft, standing: Standing) -> Attempt {
  winning = cleft.new_game().solutions[0].moves()
  count = match standing {
    :untouched | :only_chalk => 0
    :under_way => 1
    :won => winning.size
  }

  chalk = if standing is :only_chalk | :won { a_mistake_in(cleft) } else { [] }
  Attempt { cleft, moves: winning[..count], chalk }
}

// The chalk that a player has after going wrong at each chance, until there's a warning.
fn a_mistake_in(cleft: Cleft) -> List<Text> {
  var game = cleft.new_game()
  while game.chalk.is_empty() {
    wrong = game.board.openings().first_where(way => way != game.hint())
    game.play(:point(wrong else game.hint() else panic("the cleft was won")))
    game.play(:settle)
  }

  game.chalk.trails()
}

fn make_choice(tab: BrowserTab, choice: Choice) {
  match choice {
    :start_over => tab.click("Start over")
    :next_cleft => tab.click("Next cleft")
    :carve => for label in ["Clefts", "Snug"] { tab.click(label) }
  }
}

test "the question names just the games under way that would be lost, and a no changes nothing" {
  set_time_limit(240s)
  (cleft, standing) = (each(Cleft.level(:nook), Cleft.wild(:snug, 8)), each(Standing.all))
  tab = open_game()
  for elsewhere in Standing.all {
    for choice in Choice.all.filter(it => it != :next_cleft or standing == :won) {
      resume_in(tab, attempt_at(cleft, standing))
      save_elsewhere(tab, attempt_at(:wild(:tall, 1), elsewhere))
      (saved, name, filled) = (tab.stored(:local, "progress"), title(tab), tally(tab))
      is_wild = cleft is :wild(_, _)
      loses_this = standing is :under_way | :only_chalk and (is_wild or choice == :start_over)
      loses_other = elsewhere is :under_way | :only_chalk and (is_wild or choice == :carve)

      make_choice(tab, choice)
      asked = question(tab)
      expect asked.contains("{name} has {filled} filled.") == loses_this
      expect asked.contains("A tall wild cleft") == loses_other
      expect asked.contains("Its chalk would go too.")
        == ((loses_this and standing == :only_chalk) or (loses_other and elsewhere == :only_chalk))
      if loses_this or loses_other {
        tab.press("escape")
        expect tab.stored(:local, "progress") == saved
          and (title(tab), tally(tab)) == (name, filled)
      } else {
        expect asked == "" and tab.is_disabled("Step back")
        expect saved_progress(tab).latest().chalk.is_empty()
      }
    }
  }
}

test "a carving drops the chalk of the wild cleft that it replaces, and no level's" {
  set_time_limit(120s)
  tab = open_game()
  press_all(tab, "{to_the_fork} {fork_to_a_pocket}")
  wild = attempt_at(:wild(:snug, 8), :only_chalk)
  save_elsewhere(tab, wild)
  make_choice(tab, :carve)
  tab.click("Yes, carve")
  progress = saved_progress(tab)
  expect progress.kept(wild.cleft) is none and progress.latest().chalk.is_empty()
  expect progress.attempt_at(:level(:nook)).chalk == ["seune"]
}

test "no key reaches the game while the question shows, and Enter keeps it" {
  set_time_limit(120s)
  tab = open_game()
  press_all(tab, to_the_fork)
  (saved, said) = (tab.stored(:local, "progress"), message(tab))
  tab.click("Start over")
  for command in controls.commands {
    tab.press(command.keys)
    expect tab.stored(:local, "progress") == saved and message(tab) == said
  }

  tab.press("enter")
  expect question(tab) == "" and tab.stored(:local, "progress") == saved

  // A click on the words, or outside the dialog, takes the focus off its buttons.
  tab.click("Start over")
  for (x, y) in [(8.0, 8.0), (-200.0, -200.0)] {
    click_at(tab, Place { target: css("dialog.confirm"), point: Point { x, y } })
    tab.press("down")
    expect question(tab) != "" and tally(tab) == "5 of 10 cells"
  }

  press_all(tab, "escape down")
  expect tally(tab) == "4 of 10 cells"
}

test "a yes doesn't cover a game that another tab has begun since the question" {
  set_time_limit(120s)
  tab = resume_game(in_a_wild_cleft)
  choose(tab, "The Nook")
  make_choice(tab, :carve)
  expect question(tab).contains("A snug wild cleft has 5 of 14 cells filled.")
  save_elsewhere(tab, attempt_at(:wild(:tall, 1), :under_way))
  tab.click("Yes, carve")
  expect question(tab).contains("A tall wild cleft")
  tab.press("escape")
  tab.click("Back to your wild cleft")
  expect title(tab) == "A tall wild cleft" and tab.is_enabled("Step back")
}

test "a tab that slept through another's moves still asks" {
  tab = open_game()
  save_elsewhere(tab, attempt_at(:level(:nook), :under_way), is_heard: false)
  tab.click("Start over")
  expect question(tab).contains("The Nook has 3 of 10 cells filled.")
}

test "with nowhere to save, a level outlasts a carving, and dropping a game still takes a yes" {
  set_time_limit(120s)
  tab = open_game()
  tab.set_storage_full(true)
  press_all(tab, to_the_fork)
  make_choice(tab, :carve)
  press_all(tab, "h up")
  choose(tab, "The Nook")
  tab.click("Start over")
  expect question(tab).contains("The Nook has 5 of 10 cells filled.")
  tab.press("escape")
  make_choice(tab, :carve)
  expect question(tab).contains("A snug wild cleft")
}
