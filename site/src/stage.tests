// What the canvases show, and turning the view.
import test_tabs { BrowserTab, TestColor, css, wait }
import ./picture/head { on_the_face }
import ./picture/sight { at_rest }
import ./player {
  chalk_white, choose, color_at, fork_to_a_pocket, message, nook_spot, open_game, opening_camera,
  press_all, saved_progress, tally, to_the_fork,
}
import ./pointing { move_to, on_stage }

with test_tabs

test "the cavity is cut into the rock, under the snow" {
  tab = open_game()
  expect color_at(tab, ".backdrop", ink.at(100.0, 197.0)).r > 230
  expect color_at(tab, ".walls", nook_spot(0.0, -1.0, -0.5)).a == 255
  expect color_at(tab, ".walls", nook_spot(0.0, -1.0, -1.7)).a == 0
}

test "the run being twisted is green where it fits, red in the rock, and wooden once it settles" {
  tab = open_game()
  fitting = color_at(tab, ".snake", nook_spot(-1.0, -1.0, -0.25))
  expect fitting.g > fitting.r + 20
  press_all(tab, "right")
  blocked = color_at(tab, ".snake", nook_spot(-1.2, -0.2, 0.8))
  expect blocked.r > 2 * blocked.g
  press_all(tab, "left up")
  settled = color_at(tab, ".snake", nook_spot(-1.2, -1.0, -0.25))
  expect settled.r > settled.g > settled.b
}

test "just the sealed cells are marked" {
  tab = open_game()
  pink = TestColor { r: 255, g: 95, b: 184, a: 255 }
  press_all(tab, "{to_the_fork} {fork_to_a_pocket}")
  expect color_at(tab, ".snake", nook_spot(0.0, 0.0, 2.12)) == pink
  expect color_at(tab, ".snake", nook_spot(0.0, 0.0, 3.12)) == pink
  expect color_at(tab, ".snake", nook_spot(1.0, -1.0, 1.12)) != pink
  tab.press("down")
  expect color_at(tab, ".snake", nook_spot(0.0, 0.0, 3.12)) != pink
}

test "a chalked run is white and its ring has a cross" {
  set_time_limit(120s)
  tab = open_game()
  press_all(tab, "{to_the_fork} {fork_to_a_pocket} down")
  ring = nook_spot(1.0, 0.0, 1.0)
  side = color_at(tab, ".snake", nook_spot(1.0, 0.0, 1.3))
  expect side.a == 255 and side.b >= side.g >= side.r > 200

  // The cross has its arms on the slants, with slate between them.
  for (x, y) in [(1.0, 1.0), (1.0, -1.0), (-1.0, 1.0), (-1.0, -1.0)] {
    expect color_at(tab, ".snake", ring + ink.at(x, y) * 6.0) == chalk_white
    expect color_at(tab, ".snake", ring + ink.at(x + y, x - y) * 5.0).r < 60
  }
}

// The colors down a line that crosses both floors of The Nook.
fn wall_colors(tab: BrowserTab) -> List<TestColor> {
  wait(1s)
  List.filled_by(8, i => tab.color_at(css(".walls"), 640.0, 300.0 + 50.0 * F64(i)))
}

test "the keys tilt the view as far as a drag does, both ways" {
  set_time_limit(120s)
  (drag, key) = each((150.0, "w"), (-150.0, "s"))
  tab = open_game()
  before = wall_colors(tab)
  move_to(tab, on_stage(ink.at(1000.0, 400.0)))
  tab.pointer_down()
  move_to(tab, on_stage(ink.at(1000.0, 400.0 + drag)))
  tab.pointer_up()
  dragged = wall_colors(tab)
  expect dragged != before
  tab.reload()
  for _ in 0..5 { tab.press(key) }
  expect wall_colors(tab) == dragged
}

test "the near rock is cut away to show the lit floor, and an empty cell has a speck" {
  tab = open_game()
  floor = color_at(tab, ".walls", nook_spot(-1.0, -1.0, -0.5))
  expect floor.g > color_at(tab, ".walls", nook_spot(0.0, 0.5, 2.0)).g + 25
  expect color_at(tab, ".snake", nook_spot(1.0, 0.0, 1.0))
    == TestColor { r: 223, g: 243, b: 255, a: 255 }
}

test "Start over keeps the view, and another cleft brings back the first one" {
  set_time_limit(120s)
  tab = open_game()
  at_first = wall_colors(tab)
  press_all(tab, "d d d")
  turned = wall_colors(tab)
  expect turned != at_first
  tab.press("up")
  for label in ["Start over", "Yes, start over"] { tab.click(label) }
  expect wall_colors(tab) == turned
  for level in ["Vole's Larder", "The Nook"] { choose(tab, level) }
  expect wall_colors(tab) == at_first
}

// Whether the snake frowns, whether it smiles, and whether its tongue is out.
fn expression(tab: BrowserTab) -> (Bool, Bool, Bool) {
  board = saved_progress(tab).latest().resume().board
  (view, block) = (opening_camera(tab, board.cavity), at_rest(board).last() else never)
  wait(1s)
  [high, low, chin] = [0.28, 0.53, 0.75].map(
    y => color_at(tab, ".snake", on_the_face(view, block, 0.0, y))
  ) else never
  (high.r < 100, low.r < 100, chin.r > 2 * chin.g)
}

test "the snake frowns at a warning, but not when every way on is only chalked" {
  set_time_limit(120s)
  tab = open_game()
  choose(tab, "Dipper's Drop")
  press_all(tab, "right up left up up")
  expect tally(tab) == "5 of 14 cells" and message(tab).starts_with("Dead end")
  expect expression(tab) == (true, false, false)
  tab.press("down")
  expect tally(tab) == "4 of 14 cells"
  expect message(tab) == "Every way on from here is chalked. Go back to the fork."
  expect expression(tab) == (false, true, true)
}

// The colors along a line of the snake's canvas, from one side of the window to the other.
fn colors_across(tab: BrowserTab, y: F64) -> List<TestColor> {
  List.filled_by(320, i => tab.color_at(css(".snake"), 4.0 * F64(i), y))
}

test "the snow falls, but with reduced motion the picture is still, even just after a twist" {
  set_time_limit(120s)
  (in_the_sky, through_the_snake) = (40.0, 520.0)
  tab = open_game()
  wait(2s)
  sky = colors_across(tab, in_the_sky)
  wait(1s)
  expect colors_across(tab, in_the_sky) != sky

  before = colors_across(tab, through_the_snake)
  tab.set_reduced_motion(true)
  tab.press("right")
  wait(300ms)
  still = [in_the_sky, through_the_snake].map(y => colors_across(tab, y))
  expect still[1] != before
  wait(1s)
  expect [in_the_sky, through_the_snake].map(y => colors_across(tab, y)) == still
}
