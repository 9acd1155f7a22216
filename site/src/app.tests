import test_tabs { css, open_tab, wait }

with test_tabs

test "the chart shows sea in the west and land in the east" {
  tab = open_tab("/")
  wait(100ms)
  box = tab.bounding_box(css("#paper"))
  sea = tab.color_at(css("#paper"), box.width * 0.03, box.height * 0.49)
  land = tab.color_at(css("#paper"), box.width * 0.975, box.height * 0.04)
  expect sea.g > sea.r and land.r > land.g
}
