import test_tabs { css, open_tab, wait }

with test_tabs

test "the stage opens with its plates up" {
  tab = open_tab("/")
  wait(100ms)
  size = tab.bounding_box(css("#scene")).width
  expect tab.color_at(css("#scene"), size * (0.5 + 0.83 / 2.16), size / 2.0).r > 200
  expect tab.color_at(css("#scene"), size * (0.5 + 0.72 / 2.16), size / 2.0).a == 0
}
