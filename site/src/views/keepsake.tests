import test_tabs { css, wait }
import ../visits { open_office }

with test_tabs

test "the keepsake has the whole correspondence, in order, and leads to a fresh floor" {
  set_time_limit(8m)
  var visit = open_office()
  (tab, admirer) = (visit.tab, visit.admirer())
  visit.zoom_in_on(admirer, width: 20)
  visit.send_line(admirer.y, admirer.x - 5, admirer.x + 4)
  visit.dial(Spot { ..admirer, x: admirer.x - 1 })
  visit.dial(admirer)
  wait(11s)
  expect tab.is_visible("Our Correspondence")
  expect tab.is_visible("1 drawing, 1 lunch menu, 1.83 m of paper")
  expect tab.texts(css("dialog .sender span:first-child"))
    == ["From: withheld", "From: withheld", "From: ext. 10302"]
  expect tab.count(css("dialog .carbon-copy")) == 1 and tab.count(css("dialog .desk.lit")) == 45
  expect tab.is_visible("Ever yours, ext. 10303, in Accounts Receivable")

  tab.set_printing(true)
  expect tab.is_visible("Our Correspondence") and not tab.is_visible("Play again")
  tab.set_printing(false)

  tab.click("Play again")
  expect tab.address() == "/?seed=8" and tab.is_visible("Floor 8")
  expect tab.texts(css(".paper-left")) == ["30.00 m"] and tab.count(css(".scrap")) == 1
}

test "scribbling uses up the roll, and a wrong last call ends the game" {
  set_time_limit(8m)
  var visit = open_office()
  visit.stroke(List.filled_by(40, k => Spot { x: 2 + k % 2 * 280, y: 100 }))
  wait(2s)
  expect visit.tab.texts(css(".paper-left")) == ["0.00 m"]
  expect visit.tab.is_visible("Too little paper to draw. You have one last call.")

  visit.dial(Spot { x: 60, y: 100 })
  wait(5s)
  expect visit.tab.is_visible("The One That Got Away")
  expect visit.tab.is_visible("1 drawing, 1 lunch menu, 30.00 m of paper")
}
