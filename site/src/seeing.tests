// The last settled cube stands out, and nothing solid is painted over it or over a ring's cell.
import test_tabs { BrowserTab, TestColor, css, wait }
import ./picture/camera { Angle, Camera, first_angle }
import ./picture/rings { ring_cells }
import ./picture/sight { at_rest, meets, points_in }
import ./picture/space { Vector, center_of }
import ./player {
  camera_at, choose, fork_to_the_win, open_game, opening_camera, press_all, saved_progress,
  to_the_fork,
}

with test_tabs

const bright_blue = TestColor { r: 60, g: 225, b: 255, a: 255 }

fn color_of(tab: BrowserTab, view: Camera, point: Vector) -> TestColor {
  spot = view.project(point)
  tab.color_at(css(".snake"), spot.x.floor(), spot.y.floor())
}

// A cube's corners, for one that's this far across.
fn corners_of(center: Vector, size: F64) -> List<Vector> {
  points_in(center, size / 2.0).filter(point => (point - center).length() > size * 0.8)
}

test "in Troll's Cellar, the working elbow and the rings' cells show from every side" {
  set_time_limit(240s)
  (width, height) = each((640, 360), (844, 390), (1280, 800), (390, 800))
  tab = open_game()
  tab.resize(width, height)
  choose(tab, "Troll's Cellar")
  for _ in 0..11 { press_all(tab, "h up") }
  board = saved_progress(tab).latest().resume().board
  (blocks, tip) = (at_rest(board), center_of(board.tip()))
  var angle = first_angle(board.cavity), covered = 0
  for _ in 0..4 {
    wait(2s)
    view = camera_at(tab, board.cavity, angle)
    edges = corners_of(tip, 0.66).map(corner => color_of(tab, view, corner))
    expect edges.count(color => color.b > 200 and color.g > 200 and color.r < 130) >= 4

    // The last settled cube is maple, which is paler than the walnut that would cover it.
    top = color_of(tab, view, tip + Vector { z: 0.33 })
    expect top.a == 255 and top.r > 170 and top.g > 140

    // With no cube behind a ring's cell, the rock shows through those in front. The ring is opaque.
    for cell in ring_cells(board) {
      for point in corners_of(cell, 0.5) {
        is_off_the_ring = view.offset(point - cell).distance_to(camera.Point { x: 0.0, y: 0.0 })
          > view.scale * 0.14 + 5.0
        is_bare = not blocks.any(block => meets(point, -view.toward_viewer, block, margin: 0.12))
        if is_off_the_ring and is_bare and blocks.any(it => meets(point, view.toward_viewer, it)) {
          covered += 1
          expect color_of(tab, view, point).a < 250
        }
      }
    }

    for _ in 0..12 { tab.press("d") }
    angle = Angle { ..angle, yaw: angle.yaw + 12.0 * 0.13 }
  }

  expect covered >= 8
}

test "the bright edges move on with each run, and a won snake is solid and has none" {
  set_time_limit(120s)
  tab = open_game()
  for (keys, is_won) in [(to_the_fork, false), (fork_to_the_win, true)] {
    press_all(tab, keys)
    wait(2s)
    board = saved_progress(tab).latest().resume().board
    view = opening_camera(tab, board.cavity)
    for cube, block in at_rest(board)[..board.settled.size] {
      edges = corners_of(block.center, block.size).map(corner => color_of(tab, view, corner))
      expect (edges.count(it => it == bright_blue) >= 4) == (cube == board.pivot() and not is_won)
      if is_won {
        expect color_of(tab, view, block.center + Vector { z: 0.2 }).a == 255
      }
    }
  }
}
