// What's in sight without scrolling, in a window of at least 640 by 360 or 360 by 640.
import test_tabs { BoundingBox, BrowserTab, css, wait }
import ./picture/camera { Camera }
import ./picture/rings { ring_cell }
import ./picture/space { face_of }
import ./player {
  choose, fork_to_a_pocket, message, open_game, open_game_by_touch, opening_camera, press_all,
  saved_progress, tally, to_the_fork,
}
import ./pointing { click_at, on_stage }
import ./rules/cavity { Cavity }
import ./rules/clefts { Cleft, Level, Roominess }
import ./rules/grid { Cell }
import ./rules/puzzle

with test_tabs

fn box_around(cell: Cell, view: Camera) -> BoundingBox {
  corners =
    (face_of(cell, :up).corners() + face_of(cell, :down).corners()).map(it => view.project(it))
  (xs, ys) = (corners.map(it => it.x).sorted(), corners.map(it => it.y).sorted())
  BoundingBox { x: xs[0], y: ys[0], width: xs[7] - xs[0], height: ys[7] - ys[0] }
}

fn is_within(box: BoundingBox, width: Int, height: Int) -> Bool {
  0.0 <= box.x
    and box.x + box.width <= F64(width)
    and 0.0 <= box.y
    and box.y + box.height <= F64(height)
}

fn expect_in_sight(tab: BrowserTab, hollows: [Cavity], width: Int, height: Int) {
  stage = tab.bounding_box(css(".stage"))
  expect stage.x == 0.0 and not tab.overflows_horizontally(css("html"))
  controls = tab.bounding_boxes(css(".message, .moves button"))
  expect controls.size == 8
  for box in controls { expect is_within(box, width, height) }
  for button in controls[1..] {
    expect button.width >= 44.0 and button.height >= (if height < 400 { 50.0 } else { 56.0 })
  }

  expect not tab.overflows_horizontally(css(".moves"))

  covers = tab.bounding_boxes(css(".panel, .nudge, .masthead hgroup, .masthead nav"))
  for hollow in hollows {
    view = opening_camera(tab, hollow)
    for box in hollow.cells.keys()
        .map(cell => box_around(cell, view))
        .map(box => BoundingBox { ..box, y: box.y + stage.y }) {
      expect is_within(box, width, height)
        and is_within(box, width, stage.height.to_int_clamped(0, height))
      expect covers.filter(cover => cover.overlaps(box)) == []
    }
  }
}

test "in a short window, the cavity and the moves are in sight, and a ring can be clicked" {
  set_time_limit(240s)
  (width, height) = each((640, 360), (844, 390), (990, 700), (1024, 600), (1280, 800))
  tab = open_game()
  tab.resize(width, height)
  expect tab.count(css(".nudge")) == 1
  for level in [Level.chimney, Level.cellar] {
    choose(tab, level.title)
    board = Cleft.level(level).new_game().board
    expect_in_sight(tab, [board.cavity], width, height)

    way = board.openings().last() else never
    ring = opening_camera(tab, board.cavity).project(ring_cell(board, way))
    wait(1s)
    expect tab.color_at(css(".snake"), ring.x, ring.y).b == 130
    click_at(tab, on_stage(ring))
    expect tally(tab)
      == "{board.settled.size + board.run_size()} of {board.cavity.cells.size} cells"
    expect saved_progress(tab).latest().moves == [way]
    expect tab.count(css(".nudge")) == 0
  }
}

test "halfway through Troll's Cellar, the cavity and the moves are in sight, even on a phone" {
  set_time_limit(240s)
  tab = open_game()
  choose(tab, "Troll's Cellar")
  for _ in 0..11 { press_all(tab, "h up") }
  expect tally(tab) == "18 of 36 cells"
  hollow = Cleft.level(:cellar).new_game().board.cavity
  for (width, height) in [(640, 360), (844, 390), (1280, 800), (390, 800)] {
    tab.resize(width, height)
    expect_in_sight(tab, [hollow], width, height)
  }
}

test "on an upright touch screen, the cavity, a warning and all the moves are in sight" {
  set_time_limit(240s)
  level = each(Level.nook, Level.chimney)
  tab = open_game_by_touch()
  press_all(tab, "{to_the_fork} {fork_to_a_pocket}")
  expect message(tab).ends_with("Go back to the fork.")
  choose(tab, level.title)
  for (width, height) in [(768, 1024), (640, 854), (390, 664), (360, 640)] {
    tab.resize(width, height)
    expect_in_sight(tab, [Cleft.level(level).new_game().board.cavity], width, height)
  }
}

test "on a phone, the moves are in sight and nothing sticks out" {
  tab = open_game()
  tab.resize(360, 740)
  choose(tab, "The Great Chimney")
  expect not tab.overflows_horizontally(css("html"))
  box = tab.bounding_box("Hint")
  expect box.y + box.height <= 740.0
}

// These go from the smallest window up, and are close together where the layout changes.
const widths = [360, 390, 480, 481, 560, 639, 640, 800, 959, 960, 1000, 1280, 2560]
const heights = [360, 480, 599, 600, 640, 750, 853, 854, 1067, 1278, 1279]

test "in any window that's large enough, no cavity is cut off or covered, and the moves are in sight" {
  set_time_limit(240s)
  clefts = Level.all.map(level => Cleft.level(level)) + Roominess.all.flat_map(
    roominess => List.filled_by(5, seed => Cleft.wild(roominess, u32(seed)))
  )
  hollows = clefts.map(cleft => puzzle.cavity_of(cleft.solved()) else never)
  width = each(widths)
  tab = if each(true, false) { open_game_by_touch() } else { open_game() }

  // This cleft has the tallest panels.
  choose(tab, "The Great Chimney")
  for height in heights.filter(height => width >= 640 or height >= 640) {
    tab.resize(width, height)
    expect_in_sight(tab, hollows, width, height)
  }
}

test "the page starts at the top of any window, and only a phone has its sky cropped" {
  set_time_limit(240s)
  tab = if each(true, false) { open_game_by_touch() } else { open_game() }
  for width in widths {
    for height in heights.filter(height => width >= 640 or height >= 640) {
      tab.resize(width, height)
      expect tab.bounding_box(css(".masthead")).y == 0.0
      expect tab.bounding_box(css(".stage")).y == if width <= 480 { -30.0 } else { 0.0 }
    }
  }
}

test "the line about rings stays until a run is settled, and doesn't come back after a step back" {
  tab = open_game()
  line = "Click a golden ring to settle there. Drag to look round."
  press_all(tab, "right left")
  expect tab.is_visible(line)
  press_all(tab, "up down")
  expect not tab.is_visible(line)
  tab.press("up")
  tab.reload()
  expect not tab.is_visible(line)
}
