// A tab keeps what it couldn't save, and its next save that has room makes it good.
import random
import test_tabs { BrowserTab }
import ./player {
  captions, choose, fork_to_a_pocket, fork_to_the_win, in_a_wild_cleft, message, open_game,
  press_all, question, resume_game, save_elsewhere, saved_progress, tally, title, to_the_fork,
}
import ./rules/clefts { Cleft, Level }
import ./rules/game { Game }
import ./rules/grid { Direction }
import ./rules/progress { Attempt }

with test_tabs

const notice = "Your changes couldn't be saved on this device."

fn with_no_room(tab: BrowserTab, steps: fn()) {
  tab.set_storage_full(true)
  steps()
  expect tab.is_visible(notice)
  tab.set_storage_full(false)
}

test "with nowhere to save, choosing the open cleft doesn't lose the game" {
  tab = open_game()
  tab.set_storage_full(true)
  press_all(tab, to_the_fork)
  choose(tab, "The Nook")
  expect tally(tab) == "5 of 10 cells"
}

test "with nowhere to save, chalk still lasts until Start over" {
  set_time_limit(120s)
  tab = open_game()
  tab.set_storage_full(true)
  press_all(tab, "{to_the_fork} {fork_to_a_pocket} down")
  choose(tab, "Dipper's Drop")
  choose(tab, "The Nook")
  while tab.is_disabled("Settle") or message(tab).starts_with("This run fits.") {
    tab.press("right")
  }

  expect message(tab).starts_with("This run is chalked")
  tab.click("Start over")
  tab.click("Yes, start over")
  press_all(tab, "{to_the_fork} right up")
  expect message(tab).starts_with("This run fits.")
}

test "a save in another cleft doesn't undo runs that couldn't be saved" {
  set_time_limit(120s)
  (unsaved, other) = (open_game(), open_game())
  choose(other, "Vole's Larder")
  unsaved.press("up")
  unsaved.set_storage_full(true)
  press_all(unsaved, "left up")
  expect unsaved.is_visible(notice)
  unsaved.set_storage_full(false)
  other.press("up")
  expect tally(unsaved) == "4 of 10 cells"
}

test "a tab saves again after a failure, though another has saved in between" {
  set_time_limit(120s)
  (first, second) = (open_game(), open_game())
  with_no_room(first, () => first.press("up"))
  expect tally(first) == "3 of 10 cells"
  choose(second, "The Dogleg")
  press_all(second, "left up")
  press_all(first, "left up right right up")
  expect not first.is_visible(notice)
  first.reload()
  expect title(first) == "The Nook" and tally(first) == "5 of 10 cells"
  choose(first, "The Dogleg")
  expect tally(first) == "3 of 18 cells"
}

test "a star that's won after the notice was dismissed is saved" {
  set_time_limit(120s)
  (first, second) = (open_game(), open_game())
  with_no_room(first, () => first.press("up"))
  choose(second, "The Dogleg")
  press_all(second, "left up")
  first.click("Dismiss")
  press_all(first, "left up right right up {fork_to_the_win}")
  first.reload()
  expect first.is_visible("★ No hints, no rewinds")
  expect saved_progress(first).medal(:nook) == :unaided
}

test "saving again keeps the star that another tab has won" {
  set_time_limit(120s)
  (first, second) = (open_game(), open_game())
  choose(first, "The Dogleg")
  with_no_room(first, () => press_all(first, "left up"))
  press_all(second, "{to_the_fork} {fork_to_the_win}")
  press_all(first, "right up")
  first.reload()
  expect title(first) == "The Dogleg" and tally(first) == "5 of 18 cells"
  expect message(first) == "The body has sealed off 2 empty cells. Go back to the fork."
  expect saved_progress(first).medal(:nook) == :unaided
}

test "a star that couldn't be saved outranks another tab's win with help" {
  set_time_limit(120s)
  (first, second) = (open_game(), open_game())
  with_no_room(first, () => press_all(first, "{to_the_fork} {fork_to_the_win}"))
  press_all(second, "{to_the_fork} h {fork_to_the_win}")
  expect captions(first)[0] == "★ Filled unaided" and captions(second)[0] == "Filled"
  first.click("Next cleft")
  expect captions(second)[0] == "★ Filled unaided"
  second.reload()
  expect captions(second)[0] == "★ Filled unaided"
}

test "a wild cleft that was only carved, and couldn't be saved, replaces another tab's" {
  set_time_limit(120s)
  (first, second) = (open_game(), open_game())
  with_no_room(first, () => for label in ["Clefts", "Snug"] { first.click(label) })
  for label in ["Clefts", "Tall"] { second.click(label) }
  choose(first, "The Dogleg")
  first.reload()
  for label in ["Clefts", "Back to your wild cleft"] { first.click(label) }
  expect title(first) == "A snug wild cleft"
}

test "where both played one cleft, the game of the tab that saves last is kept, with the chalk of both" {
  set_time_limit(120s)
  (first, second) = (open_game(), open_game())
  with_no_room(first, () => press_all(first, "up left up"))
  press_all(second, "{to_the_fork} {fork_to_a_pocket}")
  expect tally(first) == "4 of 10 cells"
  if each(true, false) { press_all(first, "down up") } else { choose(first, "The Dogleg") }
  expect tally(second) == "4 of 10 cells"
  expect saved_progress(first).attempt_at(:level(:nook)).chalk == ["seune"]
}

test "a tab that couldn't save takes up another's game in a cleft that it has only opened" {
  set_time_limit(120s)
  (first, second) = (open_game(), open_game())
  with_no_room(first, () => choose(first, "The Dogleg"))
  choose(second, "The Dogleg")
  press_all(second, "left up")
  expect tally(first) == "3 of 18 cells"
}

test "saving again keeps what another tab saved while this one slept" {
  set_time_limit(120s)
  tab = open_game()
  with_no_room(tab, () => tab.press("up"))
  save_elsewhere(tab, Attempt { cleft: :level(:dip), moves: [:west] }, is_heard: false)
  press_all(tab, "left up")
  expect saved_progress(tab).attempt_at(:level(:dip)).moves == [:west]
  expect saved_progress(tab).latest().moves == [:south, :east]
}

test "a wild game that couldn't be saved replaces another tab's, but a carving asks about both" {
  set_time_limit(120s)
  tab = resume_game(in_a_wild_cleft)
  with_no_room(tab, () => tab.press("down"))
  other = Cleft.wild(:tall, 1)
  save_elsewhere(tab, Attempt { cleft: other, moves: other.new_game().solutions[0].moves()[..1] })
  tab.click("Clefts")
  tab.click("Roomy")
  expect question(tab).contains("A snug wild cleft") and question(tab).contains("A tall wild cleft")
  press_all(tab, "escape escape down")
  expect saved_progress(tab).kept(other) is none
  expect saved_progress(tab).attempt_at(:wild(:snug, 8)).moves == [:east]
}

test "a move and the sound's button each save what the other couldn't" {
  set_time_limit(120s)
  tab = open_game()
  if each(true, false) {
    with_no_room(tab, () => tab.click("Sound"))
    tab.press("up")
  } else {
    with_no_room(tab, () => tab.press("up"))
    tab.click("Sound")
  }

  expect not tab.is_visible(notice)
  tab.reload()
  expect tally(tab) == "3 of 10 cells" and tab.attribute("Sound", "aria-pressed") == "false"
}

type Step = go_astray | hint | win | start_over | look_round_and_move_on
data Turn { tab: Int, step: Step, has_room: Bool }

// One tab's game in one level, as its player knows it.
data Played { level: Level, game: Game, was_helped: Bool = false, has_star: Bool = false }

fn Played.new(level: Level) -> Played {
  Played { level, game: Attempt { cleft: :level(level) }.resume() }
}

fn Played.attempt(self) -> Attempt { Attempt.of(:level(@level), @game, @was_helped) }

fn Played.settle(edit self, tab: BrowserTab, way: Direction) {
  while @game.board.heading() != way {
    tab.press("right")
    @game.play(:twist)
  }

  tab.press("up")
  @game.play(:settle)
}

fn Played.start_over(edit self, tab: BrowserTab) {
  tab.click("Start over")
  if @game.is_under_way() { tab.click("Yes, start over") }
  self = Played { ..Played(@level), has_star: @has_star }
}

fn Played.take_step(edit self, tab: BrowserTab, step: Step) {
  if step == :start_over or @game.hint() is none { @start_over(tab) }
  match step {
    :go_astray => while @game.board.openings().min_by(way => way == @game.hint()) is some(way) {
      @settle(tab, way)
    }
    :hint => {
      tab.press("h")
      @game.play(:hint)
      @was_helped = true
    }
    :win => while @game.hint() is some(way) { @settle(tab, way) }
    :start_over | :look_round_and_move_on => {}
  }

  if @game.board.is_won() and not @was_helped { @has_star = true }
}

// Each tab plays two levels of its own, and only looks at the other's.
test "whenever a tab has room, all that it has played is saved, and nothing else changes" {
  set_time_limit(240s)
  var rng = random.new(each(1, 2, 3))
  var turns = [0, 1].flat_map(tab => Step.all.flat_map(step => [true, false].map(has_room => Turn {
    tab,
    step,
    has_room,
  })))

  rng.shuffle(edit turns)

  tabs = [open_game(), open_game()]
  var played = [Level.nook, Level.dip, Level.larder, Level.dogleg].map(level => Played(level))
  var saved = copy played, showing = [0, 1]
  choose(tabs[1], "Dipper's Drop")
  for turn in turns {
    (tab, at) = (tabs[turn.tab], showing[turn.tab])
    tab.set_storage_full(not turn.has_room)
    if turn.step == :look_round_and_move_on {
      showing[turn.tab] = (at + 2) % 4
      for next in [at + 1, at + 3, at + 2] { choose(tab, played[next % 4].level.title) }
      played[at].game = played[at].attempt().resume()
    } else {
      played[at].take_step(tab, turn.step)
    }

    if turn.has_room {
      for own in [turn.tab, turn.tab + 2] { saved[own] = played[own] }
      expect not tab.is_visible(notice)
    }

    progress = saved_progress(tab)
    for it in saved {
      expect progress.attempt_at(:level(it.level)) == it.attempt()
      expect (progress.medal(it.level) == :unaided) == it.has_star
    }
  }
}
