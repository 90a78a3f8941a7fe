import test_tabs { css, open_tab }

with test_tabs

test "a phone on its side has room for the floor" {
  set_time_limit(8m)
  tab = open_tab("/?seed=7")
  tab.resize(667, 330)
  expect tab.bounding_box(css("canvas")).height >= 250.0
}
