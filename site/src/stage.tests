import test_tabs { BrowserTab, TestColor, css, wait }
import ./picture/rings { ring_cell }
import ./picture/space { Vector }
import ./player {
  chalk_white, fork_to_a_pocket, message, open_game, opening_camera, press_all, resume_game, tally,
  to_the_fork,
}
import ./pointing { click_at, move_off_the_rings, move_to, on_stage }
import ./rules/clefts { Cleft }
import ./rules/progress { Attempt }

with test_tabs

// Where a point of The Nook is drawn at first, at 1280 by 800. Its tail is at (0, 0, 0).
fn spot(x: F64, y: F64, z: F64) -> camera.Point {
  hollow = Cleft.level(:nook).new_game().board.cavity
  room = Room { left: 345.0, ground: 200.0, width: 670.0, depth: 570.0 }
  Camera.fit(hollow, first_angle(hollow), room).project(Vector { x, y, z })
}

fn color_at(tab: BrowserTab, layer: Str, point: camera.Point) -> TestColor {
  wait(1s)
  tab.color_at(css(layer), point.x, point.y)
}

test "the cavity is cut into the rock, under the snow" {
  tab = open_game()
  expect color_at(tab, ".backdrop", ink.at(100.0, 197.0)).r > 230
  expect color_at(tab, ".walls", spot(0.0, -1.0, -0.5)).a == 255
  expect color_at(tab, ".walls", spot(0.0, -1.0, -1.7)).a == 0
}

test "the run being twisted is green where it fits, red in the rock, and wooden once it settles" {
  tab = open_game()
  fitting = color_at(tab, ".snake", spot(-1.0, -1.0, -0.25))
  expect fitting.g > fitting.r + 20
  press_all(tab, "right")
  blocked = color_at(tab, ".snake", spot(-1.2, -0.2, 0.8))
  expect blocked.r > 2 * blocked.g
  press_all(tab, "left up")
  settled = color_at(tab, ".snake", spot(-1.2, -1.0, -0.25))
  expect settled.r > settled.g > settled.b
}

test "just the sealed cells are marked" {
  tab = open_game()
  pink = TestColor { r: 255, g: 95, b: 184, a: 255 }
  press_all(tab, "{to_the_fork} {fork_to_a_pocket}")
  expect color_at(tab, ".snake", spot(0.0, 0.0, 2.12)) == pink
  expect color_at(tab, ".snake", spot(0.0, 0.0, 3.12)) == pink
  expect color_at(tab, ".snake", spot(1.0, -1.0, 1.12)) != pink
  tab.press("down")
  expect color_at(tab, ".snake", spot(0.0, 0.0, 3.12)) != pink
}

test "clicking the rings wins, even if each is clicked twice" {
  set_time_limit(120s)
  tab = open_game()
  for cell in Cleft.level(:nook).new_game().solutions[0].settled[2..] {
    for _ in 0..2 {
      click_at(tab, on_stage(spot(F64(cell.x), F64(cell.y), F64(cell.z))))
    }
  }

  expect message(tab).starts_with("Snug until spring!")
}

test "a chalked run is white and its ring has a cross, and a click on the ring still settles it" {
  set_time_limit(120s)
  tab = open_game()
  press_all(tab, "{to_the_fork} {fork_to_a_pocket} down")
  ring = spot(1.0, 0.0, 1.0)
  side = color_at(tab, ".snake", spot(1.0, 0.0, 1.3))
  expect side.a == 255 and side.b >= side.g >= side.r > 200

  // The cross has its arms on the slants, with slate between them.
  for (x, y) in [(1.0, 1.0), (1.0, -1.0), (-1.0, 1.0), (-1.0, -1.0)] {
    expect color_at(tab, ".snake", ring + ink.at(x, y) * 6.0) == chalk_white
    expect color_at(tab, ".snake", ring + ink.at(x + y, x - y) * 5.0).r < 60
  }

  tab.press("right")
  click_at(tab, on_stage(ring))
  expect tally(tab) == "7 of 10 cells"
}

test "on a phone, a double tap on a ring settles just that run" {
  attempt = Attempt { cleft: :level(:flue), moves: [:east, :north, :west] }
  tab = resume_game(attempt)
  tab.resize(360, 740)
  expect tally(tab) == "6 of 32 cells"
  game = attempt.resume()
  way = game.hint() else panic("the game has gone astray")
  ring = opening_camera(tab, game.board.cavity).project(ring_cell(game.board, way))
  for _ in 0..2 {
    click_at(tab, on_stage(ring), by_touch: true)
    expect tally(tab) == "7 of 32 cells"
  }
}

test "hovering over a ring twists to it, but doesn't settle" {
  tab = open_game()
  move_off_the_rings(tab)
  tab.press("right")
  expect tab.is_disabled("Settle")
  move_to(tab, on_stage(spot(-1.0, -1.0, 0.0)))
  expect not tab.is_disabled("Settle") and tab.is_disabled("Step back")
}

test "a hint's promise goes as soon as a key or a hover twists the run elsewhere" {
  tab = open_game()
  move_off_the_rings(tab)
  press_all(tab, "{to_the_fork} h")
  expect message(tab) == "This twist is on a solution. Settle it."
  if each(true, false) { tab.press("right") } else { move_to(tab, on_stage(spot(0.0, 0.0, 1.0))) }
  expect message(tab).starts_with("This run fits.")
}

test "dragging turns the view, and settles nothing even if it ends on a ring" {
  tab = open_game()
  (ring, far_wall) = (spot(-1.0, -1.0, 0.0), spot(1.3, 0.5, 1.0))
  before = color_at(tab, ".walls", far_wall)
  move_to(tab, on_stage(ring))
  tab.pointer_down()
  move_to(tab, on_stage(ring + ink.at(120.0, 0.0)))
  expect color_at(tab, ".walls", far_wall) != before
  move_to(tab, on_stage(ring))
  tab.pointer_up()
  expect color_at(tab, ".walls", far_wall) == before and tab.is_disabled("Step back")
}

// The colors down a line that crosses both floors of The Nook.
fn wall_colors(tab: BrowserTab) -> List<TestColor> {
  wait(1s)
  List.filled_by(8, i => tab.color_at(css(".walls"), 640.0, 300.0 + 50.0 * F64(i)))
}

test "the keys tilt the view as far as a drag does, both ways" {
  set_time_limit(120s)
  (drag, key) = each((150.0, "w"), (-150.0, "s"))
  tab = open_game()
  before = wall_colors(tab)
  move_to(tab, on_stage(ink.at(1000.0, 400.0)))
  tab.pointer_down()
  move_to(tab, on_stage(ink.at(1000.0, 400.0 + drag)))
  tab.pointer_up()
  dragged = wall_colors(tab)
  expect dragged != before
  tab.reload()
  for _ in 0..5 { tab.press(key) }
  expect wall_colors(tab) == dragged
}

test "an interrupted touch settles nothing, and the next tap works" {
  tab = open_game()
  ring = spot(-1.0, -1.0, 0.0)
  tab.finger_down(css(".stage"), ring.x, ring.y)
  tab.cancel_touch()
  expect tab.is_disabled("Step back")
  click_at(tab, on_stage(ring), by_touch: true)
  expect not tab.is_disabled("Step back")
}

test "the near rock is cut away to show the lit floor, and an empty cell has a speck" {
  tab = open_game()
  floor = color_at(tab, ".walls", spot(-1.0, -1.0, -0.5))
  expect floor.g > color_at(tab, ".walls", spot(0.0, 0.5, 2.0)).g + 25
  expect color_at(tab, ".snake", spot(1.0, 0.0, 1.0))
    == TestColor { r: 223, g: 243, b: 255, a: 255 }
}
