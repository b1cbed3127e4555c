// The rest of a double click or tap does nothing, once its first half has closed a dialog.
import test_tabs { BrowserTab, css, wait }
import ./picture/camera { Point }
import ./player {
  choose, open_game, open_game_by_touch, press_all, question, resume_game, resume_in, ring_spots,
  save_elsewhere, tally, title,
}
import ./pointing { click_at, click_here, in_window, move_to }
import ./rules/progress { Attempt }

with test_tabs

// This is on Troll's Cellar's card in the list, and on one of its first rings once that has closed.
const card_over_a_ring = Point { x: 927.0, y: 571.0 }

fn click_twice(tab: BrowserTab, gap: Duration) {
  click_here(tab)
  wait(gap)
  click_here(tab)
}

test "a double click on Keep it settles nothing, but a later click there does" {
  set_time_limit(120s)
  tab = open_game()
  press_all(tab, "up left up")
  tab.click("Start over")
  wait(1s)
  tab.hover("Keep it")
  click_twice(tab, each(60ms, 150ms, 300ms))
  expect question(tab) == "" and tally(tab) == "4 of 10 cells"
  if each(true, false) { tab.reload() }
  expect tally(tab) == "4 of 10 cells"
  wait(1s)
  click_here(tab)
  expect tally(tab) == "5 of 10 cells"
}

test "a double click on Yes, start over, or on a level's card, settles nothing" {
  set_time_limit(120s)
  tab = open_game()
  choose(tab, "The Letterbox")
  tab.press("up")
  expect tally(tab) == "3 of 24 cells"
  tab.click("Start over")
  wait(1s)
  tab.hover("Yes, start over")
  click_twice(tab, 150ms)
  expect tally(tab) == "2 of 24 cells"
  tab.click("Clefts")
  wait(1s)
  move_to(tab, in_window(tab, card_over_a_ring))
  click_twice(tab, 150ms)
  expect title(tab) == "Troll's Cellar" and tally(tab) == "2 of 36 cells"
}

fn middles(tab: BrowserTab, selector: Str) -> List<Point> {
  tab.bounding_boxes(css(selector))
    .map(box => Point { x: box.x + box.width / 2.0, y: box.y + box.height / 2.0 })
}

// Opens a wild game that's under way, and clicks these buttons.
fn open_dialog(tab: BrowserTab, labels: Str) {
  resume_in(tab, Attempt { cleft: :wild(:snug, 8), moves: [:east] })
  for label in labels.split(',') { tab.click(label) }
  wait(1s)
}

test "however a click or a tap closes a dialog, a second one within half a second does nothing" {
  set_time_limit(240s)
  by_touch = each(false, true)
  labels = each("How to play", "Clefts", "Start over", "Clefts,Snug")
  tab = if by_touch { open_game_by_touch() } else { open_game() }
  open_dialog(tab, labels)
  places = if question(tab) != "" {
    middles(tab, "dialog.confirm button")
  } else {
    middles(tab, ".moves button:enabled, nav button") + ring_spots(tab)
  }

  var closings = 0
  for place in places {
    open_dialog(tab, labels)
    dialogs = tab.count(css("dialog"))
    click_at(tab, in_window(tab, place), by_touch)
    if tab.count(css("dialog")) == dialogs { continue }
    closings += 1
    before = (tab.screen(), tab.stored(:local, "progress"))
    wait(490ms)
    click_at(tab, in_window(tab, place + Point { x: 3.0, y: -2.0 }), by_touch)
    expect (tab.screen(), tab.stored(:local, "progress")) == before
  }

  expect closings >= 2
}

test "after a click has closed a dialog, keys work at once, and so does a click elsewhere or later" {
  set_time_limit(120s)
  tab = open_game()
  press_all(tab, "up left up")
  tab.click("Start over")
  wait(1s)
  tab.click("Keep it")
  match each("keys", "elsewhere", "later") {
    "keys" => {
      press_all(tab, "right right")
      tab.press_in("Settle", "enter")
    }
    "elsewhere" => for label in ["Hint", "Settle"] { tab.click(label) }
    else => for _ in 0..2 {
      wait(255ms)
      click_here(tab)
    }
  }

  expect tally(tab) == "5 of 10 cells"
}

test "a click elsewhere ends a double click, so the same question can be answered again at once" {
  tab = open_game()
  for _ in 0..2 {
    tab.press("up")
    tab.click("Start over")
    tab.click("Yes, start over")
    expect question(tab) == "" and tally(tab) == "2 of 10 cells"
  }
}

test "a double click on a yes doesn't also answer the question that's asked next" {
  set_time_limit(120s)
  tab = resume_game(Attempt { cleft: :level(:nook), moves: [:south] })
  tab.click("Start over")
  wait(1s)
  save_elsewhere(tab, Attempt { cleft: :level(:nook), moves: [:south, :east] })
  tab.hover("Yes, start over")
  click_twice(tab, 150ms)
  expect question(tab).contains("The Nook has 4 of 10 cells filled.")
  wait(1s)
  click_here(tab)
  expect question(tab) == "" and tally(tab) == "2 of 10 cells"
}

test "a click works at once if it was a key that closed the dialog" {
  tab = open_game()
  press_all(tab, "up left up")
  ring = ring_spots(tab)[0]
  tab.click("How to play")
  wait(1s)
  click_at(tab, in_window(tab, ring))
  tab.press("escape")
  click_here(tab)
  expect tally(tab) == "5 of 10 cells"
}
