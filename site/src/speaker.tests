import test_tabs { css, open_tab, wait }

with test_tabs

// The tested claim in speaker.stet does the checking here, and the scripts in test/ listen.
test "a game can be played with Sound off from the middle of a call" {
  set_time_limit(8m)
  tab = open_tab("/?seed=42")
  for key in ["right", "enter"] { tab.press(key) }
  tab.click("Dare to dial")
  wait(1s)
  tab.click("Sound")
  wait(2s)
  tab.click("Doodle for me")
  wait(5s)
  expect tab.count(css(".dish")) == 4 and tab.count(css(".scrap")) == 2
}
