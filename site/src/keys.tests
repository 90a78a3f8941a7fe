import test_tabs { css, open_tab, wait }

with test_tabs

test "the arrows draw while Space is held, and the drawing is answered" {
  set_time_limit(8m)
  tab = open_tab("/?seed=7")
  tab.key_down("space")
  tab.press("right")
  wait(2s)
  tab.press("down")
  tab.key_up("space")
  wait(2s)
  expect tab.count(css(".scrap")) == 2
}
