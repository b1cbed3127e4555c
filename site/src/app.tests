import test_tabs { css, open_tab, wait }

with test_tabs

test "the cavity is cut into the rock, under the snow" {
  tab = open_tab("/")
  wait(100ms)
  expect tab.color_at(css(".backdrop"), 100.0, 167.0).r > 230
  expect tab.color_at(css(".walls"), 640.0, 400.0).a == 255
}
