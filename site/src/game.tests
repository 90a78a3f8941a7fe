import test_tabs { BrowserTab, css, open_tab, wait }

with test_tabs

test "a reload keeps the correspondence, and doesn't refill the roll" {
  set_time_limit(8m)
  tab = open_tab("/?seed=7")
  tab.click("Doodle for me")
  wait(5s)
  paper = tab.texts(css(".paper-left"))
  tab.reload()
  expect tab.count(css(".scrap")) == 2 and tab.texts(css(".paper-left")) == paper
}
