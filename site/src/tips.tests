// A tip may lie over a button, but never takes its click.
import test_tabs { BoundingBox, css, role, wait }
import ./picture/camera { Point }
import ./player { fork_to_a_pocket, message, open_game, press_all, tally, to_the_fork }
import ./pointing { click_at, in_window }

with test_tabs

test "a click on Back to fork reaches it through Settle's tip" {
  set_time_limit(120s)
  tab = open_game()
  press_all(tab, "{to_the_fork} {fork_to_a_pocket}")
  tab.hover("Settle")
  wait(1s)
  expect tab.texts(role(:tooltip)) == ["Lay this run in the cleft (↑)"]
  (settle, fork) = (tab.bounding_box("Settle"), tab.bounding_box("Back to fork"))
  click_at(tab, in_window(tab, Point { x: settle.x + settle.width / 2.0, y: fork.y + 18.0 }))
  expect tally(tab) == "6 of 10 cells"
  expect message(tab) == "Back 1 cube, to a twist that's still open."
}

// The middle of what two boxes share, measured from the first one's corner.
fn middle_of_overlap(box: BoundingBox, other: BoundingBox) -> (F64, F64) {
  (left, right) = (max(box.x, other.x), min(box.x + box.width, other.x + other.width))
  (top, bottom) = (max(box.y, other.y), min(box.y + box.height, other.y + other.height))
  ((left + right) / 2.0 - box.x, (top + bottom) / 2.0 - box.y)
}

test "wherever any tip lies over a button, the mouse reaches the button" {
  set_time_limit(240s)

  // A scroll hides a tip, so these windows have every button in sight.
  (width, height) = each((1280, 800), (640, 480))
  tab = open_game()
  tab.resize(width, height)

  // Both ways on have failed and the last run is loosened again, so every move is on.
  press_all(tab, "{to_the_fork} {fork_to_a_pocket} f up down")
  buttons = [
    "Twist left", "Settle", "Twist right", "Step back", "Back to fork", "Rewind", "Hint",
    "Clefts", "How to play", "Sound", "Start over",
  ].map(label => role(:button, label)) + List.filled_by(8, i => css(".run:nth-child({i + 1})"))
  var overlaps = 0
  for owner in buttons.filter(it => tab.attribute(it, "data-tip") is not none) {
    tab.hover(owner)
    wait(1s)
    tip = tab.bounding_box(role(:tooltip))
    for other in buttons.filter(it => tab.is_enabled(it) and tab.bounding_box(it).overlaps(tip)) {
      overlaps += 1
      tab.hover(owner)
      wait(1s)

      // This step fails if anything else is at that point.
      (x, y) = middle_of_overlap(tab.bounding_box(other), tip)
      tab.point_at(other, x, y)
    }
  }

  expect overlaps >= 3
}
