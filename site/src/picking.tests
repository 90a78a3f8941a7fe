import test_tabs { wait }
import ./tabs { canvas }
import ./visits { open_office }

with test_tabs

test "a tap from afar zooms in, and the next one picks" {
  set_time_limit(8m)
  visit = open_office()
  visit.tap(visit.game.home)
  wait(2s)
  expect not visit.tab.is_visible("That's you.")
  visit.tab.press_in(canvas, "enter")
  expect visit.tab.is_visible("That's you.")
}
