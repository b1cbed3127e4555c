// The mouse and a finger do what the player aimed them at, and nothing more.
import test_tabs { BrowserTab, css, wait }
import ./picture/camera { Point }
import ./player {
  choose, message, open_game, open_game_by_touch, press_all, question, resume_in, ring_spots,
  save_elsewhere, tally, title, to_the_fork,
}
import ./pointing { click_at, click_here, in_window, move_off_the_rings, move_to, on_stage }
import ./rules/progress { Attempt }

with test_tabs

// At The Nook's fork, in a window of 1280 by 800, this is on the ring of the run that goes north,
// which is on no solution. One run earlier, there's no ring here.
const wrong_ring = Point { x: 716.0, y: 378.0 }
const a_nudge = Point { x: 1.0, y: 0.0 }
const bare_rock = Point { x: 900.0, y: 700.0 }

// This is on Troll's Cellar's card in the list, and on one of its first rings once that has closed.
const card_over_a_ring = Point { x: 927.0, y: 571.0 }

fn click_twice(tab: BrowserTab, gap: Duration) {
  click_here(tab)
  wait(gap)
  click_here(tab)
}

test "a double click on Keep it settles nothing, but a later click there does" {
  set_time_limit(120s)
  tab = open_game()
  press_all(tab, "up left up")
  tab.click("Start over")
  wait(1s)
  tab.hover("Keep it")
  click_twice(tab, each(60ms, 150ms, 300ms))
  expect question(tab) == "" and tally(tab) == "4 of 10 cells"
  if each(true, false) { tab.reload() }
  expect tally(tab) == "4 of 10 cells"
  wait(1s)
  click_here(tab)
  expect tally(tab) == "5 of 10 cells"
}

test "a double click on Yes, start over, or on a level's card, settles nothing" {
  set_time_limit(120s)
  tab = open_game()
  choose(tab, "The Letterbox")
  tab.press("up")
  expect tally(tab) == "3 of 24 cells"
  tab.click("Start over")
  wait(1s)
  tab.hover("Yes, start over")
  click_twice(tab, 150ms)
  expect tally(tab) == "2 of 24 cells"
  tab.click("Clefts")
  wait(1s)
  move_to(tab, in_window(tab, card_over_a_ring))
  click_twice(tab, 150ms)
  expect title(tab) == "Troll's Cellar" and tally(tab) == "2 of 36 cells"
}

fn middles(tab: BrowserTab, selector: Str) -> List<Point> {
  tab.bounding_boxes(css(selector))
    .map(box => Point { x: box.x + box.width / 2.0, y: box.y + box.height / 2.0 })
}

// Opens a wild game that's under way, and clicks these buttons.
fn open_dialog(tab: BrowserTab, labels: Str) {
  resume_in(tab, Attempt { cleft: :wild(:snug, 8), moves: [:east] })
  for label in labels.split(',') { tab.click(label) }
  wait(1s)
}

test "however a click or a tap closes a dialog, a second one within half a second does nothing" {
  set_time_limit(240s)
  by_touch = each(false, true)
  labels = each("How to play", "Clefts", "Start over", "Clefts,Snug")
  tab = if by_touch { open_game_by_touch() } else { open_game() }
  open_dialog(tab, labels)
  places = if question(tab) != "" {
    middles(tab, "dialog.confirm button")
  } else {
    middles(tab, ".moves button:enabled, nav button") + ring_spots(tab)
  }

  var closings = 0
  for place in places {
    open_dialog(tab, labels)
    dialogs = tab.count(css("dialog"))
    click_at(tab, in_window(tab, place), by_touch)
    if tab.count(css("dialog")) == dialogs { continue }
    closings += 1
    before = (tab.screen(), tab.stored(:local, "progress"))
    wait(490ms)
    click_at(tab, in_window(tab, place + Point { x: 3.0, y: -2.0 }), by_touch)
    expect (tab.screen(), tab.stored(:local, "progress")) == before
  }

  expect closings >= 2
}

test "after a click has closed a dialog, keys work at once, and so does a click elsewhere or later" {
  set_time_limit(120s)
  tab = open_game()
  press_all(tab, "up left up")
  tab.click("Start over")
  wait(1s)
  tab.click("Keep it")
  match each("keys", "elsewhere", "later") {
    "keys" => {
      press_all(tab, "right right")
      tab.press_in("Settle", "enter")
    }
    "elsewhere" => for label in ["Hint", "Settle"] { tab.click(label) }
    else => for _ in 0..2 {
      wait(255ms)
      click_here(tab)
    }
  }

  expect tally(tab) == "5 of 10 cells"
}

test "a click elsewhere ends a double click, so the same question can be answered again at once" {
  tab = open_game()
  for _ in 0..2 {
    tab.press("up")
    tab.click("Start over")
    tab.click("Yes, start over")
    expect question(tab) == "" and tally(tab) == "2 of 10 cells"
  }
}

test "a click works at once if it was a key that closed the dialog" {
  tab = open_game()
  press_all(tab, "up left up")
  ring = ring_spots(tab)[0]
  tab.click("How to play")
  wait(1s)
  click_at(tab, in_window(tab, ring))
  tab.press("escape")
  click_here(tab)
  expect tally(tab) == "5 of 10 cells"
}

test "a nudge of the mouse doesn't undo a rewind" {
  set_time_limit(120s)
  tab = open_game()
  press_all(tab, to_the_fork)
  click_at(tab, on_stage(wrong_ring))
  expect tally(tab) == "6 of 10 cells"
  press_all(tab, "up r")
  move_to(tab, on_stage(wrong_ring + a_nudge))
  expect message(tab) == "Rewound 2 cubes, to the last twist on a solution. Settle it."
  press_all(tab, "up right right up right right up up")
  expect message(tab).starts_with("Snug until spring!")
}

test "a ring that appears under the mouse waits until the mouse has left it and come back" {
  set_time_limit(120s)
  tab = open_game()
  press_all(tab, "up left up right right")
  move_to(tab, on_stage(wrong_ring))
  press_all(tab, "up h")
  move_to(tab, on_stage(wrong_ring + a_nudge))
  expect message(tab) == "This twist is on a solution. Settle it."
  if each(true, false) {
    move_to(tab, on_stage(bare_rock))
    move_to(tab, on_stage(wrong_ring + a_nudge))
    expect message(tab) == "This run fits. Settle it, or twist to try another way."
    tab.press("up")
  } else {
    click_here(tab)
  }

  tab.press("up")
  expect message(tab).starts_with("The body has sealed off 2") and tally(tab) == "7 of 10 cells"
}

type Arrival =
  | settle
  | step_back
  | rewind
  | other_tab
  | reload
  | other_cleft
  | dialog
  | keys_turn
  | drag
  | resize

// Leaves The Nook at its fork, with the mouse on the wrong ring, though it never moved onto it.
fn bring_a_ring_under_the_mouse(tab: BrowserTab, arrival: Arrival) -> Point {
  press_all(tab, to_the_fork)
  ring = ring_spots(tab).min_by(spot => spot.y) else never
  rest = ring + Point { x: 10.0, y: 0.0 }
  match arrival {
    :settle | :other_tab => tab.press("down")
    :step_back | :rewind => tab.press("right")
    :other_cleft => choose(tab, "Vole's Larder")
    :dialog => tab.click("How to play")
    :keys_turn | :drag => for _ in 0..12 { tab.press("a") }
    :resize => tab.resize(1000, 600)
    :reload => {}
  }

  if arrival is :step_back | :rewind { press_all(tab, "up up") }
  if arrival == :drag {
    // A drag from here turns the view back by as much as the twelve keys have turned it.
    move_to(tab, on_stage(rest + Point { x: 12.0 * 0.13 / 0.009, y: 0.0 }))
    tab.pointer_down()
  }

  move_to(tab, in_window(tab, rest))
  match arrival {
    :settle => press_all(tab, "h up")
    :step_back => press_all(tab, "down down")
    :rewind => tab.press("r")
    :other_tab => save_elsewhere(tab, Attempt { cleft: :level(:nook), moves: [:south, :east, :up] })
    :reload => tab.reload()
    :other_cleft => {
      tab.press_in("Clefts", "enter")
      tab.press_in(css(".level", showing: "The Nook"), "enter")
    }
    :dialog => tab.press("escape")
    :keys_turn => for _ in 0..12 { tab.press("d") }
    :drag => tab.pointer_up()
    :resize => tab.resize(1280, 800)
  }

  rest
}

test "however a ring comes under the mouse, it twists the run only when the mouse moves onto it" {
  set_time_limit(120s)
  tab = open_game()
  rest = bring_a_ring_under_the_mouse(tab, each(Arrival.all))
  tab.press("h")
  for (x, y) in [(1.0, 0.0), (0.0, 1.0), (-20.0, 0.0)] {
    move_to(tab, on_stage(rest + Point { x, y }))
    expect message(tab) == "This twist is on a solution. Settle it."
  }

  move_off_the_rings(tab)
  move_to(tab, on_stage(rest))
  expect message(tab).starts_with("This run fits.") and tally(tab) == "5 of 10 cells"
}

test "a ring that appears while the mouse's button is down hasn't been picked" {
  tab = open_game()
  press_all(tab, "up left up right right")
  move_to(tab, on_stage(wrong_ring))
  tab.pointer_down()
  tab.press("up")
  tab.pointer_up()
  expect tally(tab) == "5 of 10 cells"
}
