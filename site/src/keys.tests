import test_tabs { css, open_tab, wait }
import ./rules/grid { Spot }
import ./tabs { canvas, picture_count, press_arrows }
import ./visits { Visit, open_office }
import ./words/directory

with test_tabs

test "the arrows draw while Space is held, and the drawing is answered" {
  set_time_limit(8m)
  tab = open_tab("/?seed=7")
  tab.key_down("space")
  tab.press("right")
  wait(2s)
  tab.press("down")
  tab.key_up("space")
  wait(2s)
  expect picture_count(tab) == 2
}

test "a stroke is answered if the focus leaves while Space is held" {
  set_time_limit(8m)
  tab = open_tab("/?seed=7")
  tab.key_down("space")
  tab.press("right")
  tab.press("tab")
  wait(2s)
  expect picture_count(tab) == 2 and tab.count(css(".crosshair")) == 0
}

test "the crosshair shows when Tab brings the focus to the floor" {
  set_time_limit(8m)
  tab = open_tab("/?seed=7")
  tab.press("tab")
  tab.press("shift+tab")
  expect tab.is_focused(canvas) and tab.count(css(".crosshair")) == 1
}

// In a test's window, an arrow goes this many squares while the whole floor shows.
const long_step = 14

const middle = Spot { x: 144, y: 90 }

// Takes long steps across the whole floor, zooms in, and goes the rest of the way desk by desk.
fn Visit.walk(self, from: Spot, to: Spot) {
  (across, down) = (to.x - from.x, to.y - from.y)
  @tab.press("0")
  press_arrows(@tab, across / long_step, down / long_step)
  @tab.press("enter")
  wait(1200ms)
  press_arrows(@tab, across % long_step, down % long_step)
}

test "the keys can pick the machine in each corner, and then each of its neighbors" {
  set_time_limit(32m)
  visit = open_office()
  var aim = middle
  for (x, y, inward) in [(2, 2, 1), (285, 2, -1), (285, 177, -1), (2, 177, 1)] {
    visit.walk(aim, Spot { x, y })
    aim = Spot { x, y }
    for _ in 0..3 {
      visit.tab.press("enter")
      expect visit.tab.is_visible("Ext. {directory.number(visit.game.floor, aim)}")
        == visit.game.floor.has_machine(aim)
      press_arrows(visit.tab, inward, 0)
      aim.x += inward
    }
  }
}

test "the keys alone can draw on chosen desks, and win" {
  set_time_limit(8m)
  visit = open_office()
  (tab, admirer) = (visit.tab, visit.admirer())
  tab.press_in("Fine", "enter")
  tab.focus(canvas)
  visit.walk(middle, Spot { x: admirer.x - 2, y: admirer.y + 1 })
  tab.key_down("space")
  press_arrows(tab, 2, -1)
  tab.key_up("space")
  wait(2s)
  expect tab.count(css(".desk.lit")) == 4 and tab.count(css(".desk.lit .viewer")) == 1

  (mark, room) = (tab.bounding_box(css(".crosshair")), tab.bounding_box(canvas))
  expect (2.0 * mark.x + mark.width - room.width).abs() < 2.0
  expect (2.0 * mark.y + mark.height - room.height).abs() < 2.0

  tab.press("enter")
  tab.press_in("Dare to dial", "enter")
  wait(3s)
  expect tab.is_visible("It was ext. 10303, in Accounts Receivable.")
}
