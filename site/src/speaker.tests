import test_tabs { open_tab, wait }
import ./floor_42 { beside_home }
import ./tabs { dish_count, pick, picture_count }

with test_tabs

// The tested claim in speaker.stet does the checking here, and the scripts in test/ listen.
test "a game can be played with Sound off from the middle of a call" {
  set_time_limit(8m)
  tab = open_tab("/?seed=42")
  pick(tab, beside_home)
  tab.click("Dare to dial")
  wait(1s)
  tab.click("Sound")
  wait(2s)
  tab.click("Doodle for me")
  wait(5s)
  expect dish_count(tab) == 4 and picture_count(tab) == 2
}
