// A tip may lie over a button, but never takes its click.
import test_tabs { css, role, wait }
import ./player { fork_to_a_pocket, message, open_game, press_all, tally, to_the_fork }

with test_tabs

test "a click on Back to fork reaches it through Settle's tip" {
  set_time_limit(120s)
  tab = open_game()
  press_all(tab, "{to_the_fork} {fork_to_a_pocket}")
  tab.hover("Settle")
  wait(1s)
  expect tab.texts(role(:tooltip)) == ["Lay this run in the cleft (↑)"]
  (settle, fork) = (tab.bounding_box("Settle"), tab.bounding_box("Back to fork"))
  tab.point_at(css("html"), settle.x + settle.width / 2.0, fork.y + 18.0)
  tab.pointer_down()
  tab.pointer_up()
  expect tally(tab) == "6 of 10 cells"
  expect message(tab) == "Back 1 cube, to a twist that's still open."
}
