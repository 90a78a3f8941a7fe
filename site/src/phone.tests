import test_tabs { css, wait }
import ./tabs { dish_count, picture_count, roll }
import ./visits { is_pink, open_office }

with test_tabs

test "a wrong number sends a menu and uses paper, and can't be dialed twice" {
  set_time_limit(8m)
  var visit = open_office()
  (tab, first_desk) = (visit.tab, Spot { x: 2, y: 2 })
  visit.zoom_in_on(first_desk, width: 30)
  visit.tap(first_desk)
  expect tab.is_visible("Ext. 00001")
  tab.click("Dare to dial")
  expect tab.is_disabled("Ringing…")
  wait(3s)
  expect tab.is_visible(css("span", text: "From: ext. 00001")) and dish_count(tab) == 4
  expect roll(tab) == "28.50 m"

  visit.tap(first_desk)
  expect tab.is_visible("You have their menu.") and not tab.is_visible("Dare to dial")
}

test "hanging up costs nothing, and a stroke made while it rings is paid for first" {
  set_time_limit(8m)
  var visit = open_office()
  (tab, stranger) = (visit.tab, Spot { x: 60, y: 100 })
  visit.zoom_in_on(stranger, width: 30)
  visit.tap(stranger)
  tab.click("Dare to dial")
  tab.click("Hang up")
  wait(3s)
  expect roll(tab) == "30.00 m"

  visit.tap(stranger)
  tab.click("Dare to dial")
  wait(2s)
  visit.send_line(100, 58, 62)
  expect tab.count(css("li:first-child .dish")) == 4 and picture_count(tab) == 2
}

test "a frame shows what the picked machine sees, and a wrong number turns amber" {
  set_time_limit(8m)
  var visit = open_office()
  stranger = Spot { x: 60, y: 100 }
  visit.zoom_in_on(stranger, width: 30)
  visit.tap(stranger)
  visit.look()
  for (x, y) in [(-3.5, 0.0), (3.5, 2.0), (1.0, -3.5), (0.0, 3.5)] {
    expect is_pink(visit.color_of(stranger, F32(x), F32(y)))
  }

  expect not is_pink(visit.color_of(stranger, x: 2.5))

  visit.tab.click("Dare to dial")
  wait(3s)
  visit.zoom_out()
  visit.look()
  sulking = visit.color_of(stranger)
  expect sulking.r > sulking.g + 30 and sulking.g > sulking.b
}
