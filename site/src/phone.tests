import test_tabs { css, open_tab, wait }
import ./floor_42 { beside_home }
import ./tabs { canvas, dish_count, pick, picture_count, roll }
import ./visits { is_pink, open_office }

with test_tabs

test "a wrong number sends a menu and uses paper, and can't be dialed twice" {
  set_time_limit(8m)
  var visit = open_office()
  (tab, first_desk) = (visit.tab, Spot { x: 2, y: 2 })
  visit.zoom_in_on(first_desk, width: 30)
  visit.tap(first_desk)
  expect tab.is_visible("Ext. 00001")
  tab.click("Dare to dial")
  expect tab.is_disabled("Ringing…")
  wait(3s)
  expect tab.is_visible(css("span", text: "From: ext. 00001")) and dish_count(tab) == 4
  expect roll(tab) == "28.50 m"

  visit.tap(first_desk)
  expect tab.is_visible("You have their menu.") and not tab.is_visible("Dare to dial")
}

test "a tap from afar zooms in, and the next one picks" {
  set_time_limit(8m)
  visit = open_office()
  visit.tap(visit.game.home)
  wait(2s)
  expect not visit.tab.is_visible("That's you.")
  visit.tab.press_in(canvas, "enter")
  expect visit.tab.is_visible("That's you.")
}

test "hanging up costs nothing, and a stroke made while it rings is paid for first" {
  set_time_limit(8m)
  var visit = open_office()
  (tab, stranger) = (visit.tab, Spot { x: 60, y: 100 })
  visit.zoom_in_on(stranger, width: 30)
  visit.tap(stranger)
  tab.click("Dare to dial")
  tab.click("Hang up")
  wait(3s)
  expect roll(tab) == "30.00 m"

  visit.tap(stranger)
  tab.click("Dare to dial")
  wait(2s)
  visit.send_line(100, 58, 62)
  expect tab.count(css("li:first-child .dish")) == 4 and picture_count(tab) == 2
}

test "Escape hangs up a call that has just been dialed" {
  set_time_limit(8m)
  tab = open_tab("/?seed=42")
  pick(tab, beside_home)
  tab.click("Dare to dial")
  wait(1s)
  tab.press("escape")
  wait(2s)
  expect roll(tab) == "30.00 m"
}

test "Escape hangs up, wherever Tab has taken the focus" {
  set_time_limit(8m)
  tab = open_tab("/?seed=42")
  tab.press("right")
  for tabs in 0..10 {
    tab.press_in(canvas, "enter")
    tab.press_in("Dare to dial", "enter")
    for _ in 0..tabs { tab.press("shift+tab") }
    expect tab.is_visible("Ringing…")
    tab.press("escape")
    wait(3s)
    expect roll(tab) == "30.00 m" and not tab.is_visible("Hang up")
  }
}

test "a frame shows what the picked machine sees, and a wrong number turns amber" {
  set_time_limit(8m)
  var visit = open_office()
  stranger = Spot { x: 60, y: 100 }
  visit.zoom_in_on(stranger, width: 30)
  visit.tap(stranger)
  visit.look()
  for (x, y) in [(-3.5, 0.0), (3.5, 2.0), (1.0, -3.5), (0.0, 3.5)] {
    expect is_pink(visit.color_of(stranger, F32(x), F32(y)))
  }

  expect not is_pink(visit.color_of(stranger, x: 2.5))

  visit.tab.click("Dare to dial")
  wait(3s)
  visit.zoom_out()
  visit.look()
  sulking = visit.color_of(stranger)
  expect sulking.r > sulking.g + 30 and sulking.g > sulking.b
}
