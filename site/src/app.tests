import test_tabs { css, open_tab, wait }

with test_tabs

test "the first screen has a muddy river in it" {
  tab = open_tab("/")
  tab.resize(1280, 800)
  wait(100ms)
  color = tab.color_at(css(".scene"), 1150.0, 400.0)
  expect color.r > color.g > color.b
}
