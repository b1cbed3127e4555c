import test_tabs { BrowserTab, TestColor, css, wait }
import ./picture/space { Vector }
import ./player { fork_to_a_pocket, message, open_game, press_all, to_the_fork }
import ./rules/clefts { Cleft }

with test_tabs

// Where a point of The Nook is drawn at first. Its tail is at (0, 0, 0).
fn spot(x: F64, y: F64, z: F64) -> camera.Point {
  hollow = Cleft.level(:nook).new_game().board.cavity
  Camera.fit(hollow, first_angle(hollow), 1280.0, 800.0).project(Vector { x, y, z })
}

fn color_at(tab: BrowserTab, layer: Str, point: camera.Point) -> TestColor {
  wait(1s)
  tab.color_at(css(layer), point.x, point.y)
}

test "the cavity is cut into the rock, under the snow" {
  tab = open_game()
  expect color_at(tab, ".backdrop", ink.at(100.0, 197.0)).r > 230
  expect color_at(tab, ".walls", spot(0.0, -1.0, -0.5)).a == 255
  expect color_at(tab, ".walls", spot(0.0, -1.0, -1.7)).a == 0
}

test "the run being twisted is green where it fits, red in the rock, and wooden once it settles" {
  tab = open_game()
  fitting = color_at(tab, ".snake", spot(-1.0, -1.0, -0.25))
  expect fitting.g > fitting.r + 20
  press_all(tab, "right")
  blocked = color_at(tab, ".snake", spot(-1.2, -0.2, 0.8))
  expect blocked.r > 2 * blocked.g
  press_all(tab, "left up")
  settled = color_at(tab, ".snake", spot(-1.2, -1.0, -0.25))
  expect settled.r > settled.g > settled.b
}

test "just the sealed cells are marked" {
  tab = open_game()
  pink = TestColor { r: 255, g: 95, b: 184, a: 255 }
  press_all(tab, "{to_the_fork} {fork_to_a_pocket}")
  expect color_at(tab, ".snake", spot(0.0, 0.0, 2.12)) == pink
  expect color_at(tab, ".snake", spot(0.0, 0.0, 3.12)) == pink
  expect color_at(tab, ".snake", spot(1.0, -1.0, 1.12)) != pink
  tab.press("down")
  expect color_at(tab, ".snake", spot(0.0, 0.0, 3.12)) != pink
}
