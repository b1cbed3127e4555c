// When the mouse or a finger twists a run to its ring, or settles it there.
import math { tau }
import test_tabs { BrowserTab, css }
import ./picture/camera { Angle, Room }
import ./picture/rings { ring_cell }
import ./player {
  choose, color_at, fork_to_a_pocket, message, nook_spot, open_game, opening_camera, press_all,
  resume_game, ring_spots, save_elsewhere, tally, to_the_fork,
}
import ./pointing { click_at, click_here, in_window, move_off_the_rings, move_to, on_stage }
import ./rules/clefts { Cleft, Level }
import ./rules/progress { Attempt }
import ./rules/samples { board_for, choices_on, wandered }

// At The Nook's fork, in a window of 1280 by 800, this is on the ring of the run that goes north,
// which is on no solution. One run earlier, there's no ring here.
const wrong_ring = Point { x: 716.0, y: 378.0 }
const a_nudge = Point { x: 1.0, y: 0.0 }
const bare_rock = Point { x: 900.0, y: 700.0 }

test "from any side, a tap on a ring picks it, and a tap on the last settled cube picks none" (
  level: Level,
  choices: List<u8>,
  turn: u8,
  is_phone: Bool,
) {
  board = wandered(board_for(level.route), choices)
  (width, depth) = if is_phone { (290.0, 250.0) } else { (670.0, 570.0) }
  angle = Angle { yaw: F64(turn) * tau / 256.0, pitch: each(0.25, 0.42, 0.65) }
  view = Camera.fit(board.cavity, angle, Room { left: 15.0, ground: 200.0, width, depth })
  next = choices_on(board)
  expect ring_near(view.project(center_of(board.tip())), board, next, view) is none
  for way in board.openings() {
    ring = view.project(ring_cell(board, way))

    // The ring is drawn wider than this.
    for offset in [
      ink.at(0.0, 0.0), ink.at(0.07, 0.0), ink.at(-0.07, 0.0), ink.at(0.0, 0.07),
      ink.at(0.0, -0.07),
    ] {
      expect ring_near(ring + offset * view.scale, board, next, view) == way
    }
  }
}

test "clicking the rings wins, even if each is clicked twice" with test_tabs {
  set_time_limit(120s)
  tab = open_game()
  for cell in Cleft.level(:nook).new_game().solutions[0].settled[2..] {
    for _ in 0..2 {
      click_at(tab, on_stage(nook_spot(F64(cell.x), F64(cell.y), F64(cell.z))))
    }
  }

  expect message(tab).starts_with("Snug until spring!")
}

test "a right click on a ring settles nothing, and a left one does" with test_tabs {
  tab = open_game()
  press_all(tab, to_the_fork)
  move_to(tab, on_stage(wrong_ring))
  tab.right_click(css(".stage"))
  expect tally(tab) == "5 of 10 cells"
  click_at(tab, on_stage(wrong_ring))
  expect tally(tab) == "6 of 10 cells"
}

test "a click on a chalked ring still settles its run" with test_tabs {
  set_time_limit(120s)
  tab = open_game()
  press_all(tab, "{to_the_fork} {fork_to_a_pocket} down right")
  click_at(tab, on_stage(nook_spot(1.0, 0.0, 1.0)))
  expect tally(tab) == "7 of 10 cells"
}

test "on a phone, a double tap on a ring settles just that run" with test_tabs {
  attempt = Attempt { cleft: :level(:flue), moves: [:east, :north, :west] }
  tab = resume_game(attempt)
  tab.resize(360, 740)
  expect tally(tab) == "6 of 32 cells"
  game = attempt.resume()
  way = game.hint() else panic("the game has gone astray")
  ring = opening_camera(tab, game.board.cavity).project(ring_cell(game.board, way))
  for _ in 0..2 {
    click_at(tab, on_stage(ring), by_touch: true)
    expect tally(tab) == "7 of 32 cells"
  }
}

test "an interrupted touch settles nothing, and the next tap works" with test_tabs {
  tab = open_game()
  ring = nook_spot(-1.0, -1.0, 0.0)
  tab.finger_down(css(".stage"), ring.x, ring.y)
  tab.cancel_touch()
  expect tab.is_disabled("Step back")
  click_at(tab, on_stage(ring), by_touch: true)
  expect not tab.is_disabled("Step back")
}

test "dragging turns the view, and settles nothing even if it ends on a ring" with test_tabs {
  tab = open_game()
  (ring, far_wall) = (nook_spot(-1.0, -1.0, 0.0), nook_spot(1.3, 0.5, 1.0))
  before = color_at(tab, ".walls", far_wall)
  move_to(tab, on_stage(ring))
  tab.pointer_down()
  move_to(tab, on_stage(ring + Point { x: 120.0, y: 0.0 }))
  expect color_at(tab, ".walls", far_wall) != before
  move_to(tab, on_stage(ring))
  tab.pointer_up()
  expect color_at(tab, ".walls", far_wall) == before and tab.is_disabled("Step back")
}

test "a ring that appears while the mouse's button is down hasn't been picked" with test_tabs {
  tab = open_game()
  press_all(tab, "up left up right right")
  move_to(tab, on_stage(wrong_ring))
  tab.pointer_down()
  tab.press("up")
  tab.pointer_up()
  expect tally(tab) == "5 of 10 cells"
}

test "hovering over a ring twists to it, but doesn't settle" with test_tabs {
  tab = open_game()
  move_off_the_rings(tab)
  tab.press("right")
  expect tab.is_disabled("Settle")
  move_to(tab, on_stage(nook_spot(-1.0, -1.0, 0.0)))
  expect not tab.is_disabled("Settle") and tab.is_disabled("Step back")
}

test "a hint's promise goes as soon as a key or a hover twists the run elsewhere" with test_tabs {
  tab = open_game()
  move_off_the_rings(tab)
  press_all(tab, "{to_the_fork} h")
  expect message(tab) == "This twist is on a solution. Settle it."
  if each(true, false) {
    tab.press("right")
  } else {
    move_to(tab, on_stage(nook_spot(0.0, 0.0, 1.0)))
  }

  expect message(tab).starts_with("This run fits.")
}

test "a nudge of the mouse doesn't undo a rewind" with test_tabs {
  set_time_limit(120s)
  tab = open_game()
  press_all(tab, to_the_fork)
  click_at(tab, on_stage(wrong_ring))
  expect tally(tab) == "6 of 10 cells"
  press_all(tab, "up r")
  move_to(tab, on_stage(wrong_ring + a_nudge))
  expect message(tab) == "Rewound 2 cubes, to the last twist on a solution. Settle it."
  press_all(tab, "up right right up right right up up")
  expect message(tab).starts_with("Snug until spring!")
}

test "a ring that appears under the mouse waits until the mouse has left it and come back"
    with test_tabs {
  set_time_limit(120s)
  tab = open_game()
  press_all(tab, "up left up right right")
  move_to(tab, on_stage(wrong_ring))
  press_all(tab, "up h")
  move_to(tab, on_stage(wrong_ring + a_nudge))
  expect message(tab) == "This twist is on a solution. Settle it."
  if each(true, false) {
    move_to(tab, on_stage(bare_rock))
    move_to(tab, on_stage(wrong_ring + a_nudge))
    expect message(tab) == "This run fits. Settle it, or twist to try another way."
    tab.press("up")
  } else {
    click_here(tab)
  }

  tab.press("up")
  expect message(tab).starts_with("The body has sealed off 2") and tally(tab) == "7 of 10 cells"
}

type Arrival =
  | settle
  | step_back
  | rewind
  | other_tab
  | reload
  | other_cleft
  | dialog
  | keys_turn
  | drag
  | resize

// Leaves The Nook at its fork, with the mouse on the wrong ring, though it never moved onto it.
fn bring_a_ring_under_the_mouse(tab: BrowserTab, arrival: Arrival) -> Point {
  press_all(tab, to_the_fork)
  ring = ring_spots(tab).min_by(spot => spot.y) else never
  rest = ring + Point { x: 10.0, y: 0.0 }
  match arrival {
    :settle | :other_tab => tab.press("down")
    :step_back | :rewind => tab.press("right")
    :other_cleft => choose(tab, "Vole's Larder")
    :dialog => tab.click("How to play")
    :keys_turn | :drag => for _ in 0..12 { tab.press("a") }
    :resize => tab.resize(1000, 600)
    :reload => {}
  }

  if arrival is :step_back | :rewind { press_all(tab, "up up") }
  if arrival == :drag {
    // A drag from here turns the view back by as much as the twelve keys have turned it.
    move_to(tab, on_stage(rest + Point { x: 12.0 * 0.13 / 0.009, y: 0.0 }))
    tab.pointer_down()
  }

  move_to(tab, in_window(tab, rest))
  match arrival {
    :settle => press_all(tab, "h up")
    :step_back => press_all(tab, "down down")
    :rewind => tab.press("r")
    :other_tab => save_elsewhere(tab, Attempt { cleft: :level(:nook), moves: [:south, :east, :up] })
    :reload => tab.reload()
    :other_cleft => {
      tab.press_in("Clefts", "enter")
      tab.press_in(css(".level", showing: "The Nook"), "enter")
    }
    :dialog => tab.press("escape")
    :keys_turn => for _ in 0..12 { tab.press("d") }
    :drag => tab.pointer_up()
    :resize => tab.resize(1280, 800)
  }

  rest
}

test "however a ring comes under the mouse, it twists the run only when the mouse moves onto it"
    with test_tabs {
  set_time_limit(120s)
  tab = open_game()
  rest = bring_a_ring_under_the_mouse(tab, each(Arrival.all))
  tab.press("h")
  for (x, y) in [(1.0, 0.0), (0.0, 1.0), (-20.0, 0.0)] {
    move_to(tab, on_stage(rest + Point { x, y }))
    expect message(tab) == "This twist is on a solution. Settle it."
  }

  move_off_the_rings(tab)
  move_to(tab, on_stage(rest))
  expect message(tab).starts_with("This run fits.") and tally(tab) == "5 of 10 cells"
}
