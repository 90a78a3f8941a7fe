// These are on floor 42.
import test_tabs { BrowserTab, becomes_true, css, open_tab, wait }
import ./camera { Shot, middle_of }
import ./floor_42 {
  admirer, beside_home, column_ends, ext_01492, ext_29698, home, the_line, to_and_fro,
}
import ./rules/grid { Spot }
import ./rules/session { Session }
import ./tabs {
  canvas, card, dish_count, gossip, on_page, open_game, pick, press_arrows, roll_and_pages,
}
import ./visits { Visit, is_red, open_close_to_the_line }

with test_tabs

const open_card = "Ext. 29698 | Dare to dial | Cross off"
const crossed_card = "Ext. 29698 | Crossed off. | Rub out"

test "before any drawing, a cross lasts through a reload, and so does rubbing it out" {
  set_time_limit(8m)
  tab = open_tab("/?seed=42")
  pick(tab, ext_29698)
  for (label, afterward) in [("Cross off", crossed_card), ("Rub out", open_card)] {
    tab.click(label)
    expect card(tab) == afterward
      and gossip(tab) == "40,000 fax machines. One is in love with yours."
    tab.reload()
    pick(tab, ext_29698)
    expect card(tab) == afterward and roll_and_pages(tab) == ("30.00 m", 1)
  }

  pick(tab, home, from: ext_29698)
  expect card(tab) == "Ext. 37419 | That's you."
}

test "a machine can't be crossed off while it rings, or once it has sent a menu" {
  set_time_limit(8m)
  tab = open_game([the_line()])
  pick(tab, ext_29698)
  tab.click("Dare to dial")
  expect tab.is_disabled("Cross off")
  wait(3s)
  expect roll_and_pages(tab) == ("28.05 m", 3)
    and gossip(tab) == "1,154 machines are still blushing."
  tab.press_in(canvas, "enter")
  expect card(tab) == "Ext. 29698 | You have their menu."
}

test "the button keeps the focus and its place, so a second press only undoes the first" {
  set_time_limit(8m)
  tab = open_game([the_line()])
  tab.resize(each(320, 1280), 568)
  pick(tab, ext_29698)
  place = tab.bounding_box("Cross off")
  tab.press_in("Cross off", "enter")
  expect tab.is_focused("Rub out") and tab.bounding_box("Rub out") == place
  tab.press("enter")
  expect card(tab) == open_card
}

// These points are on the two strokes, clear of any mark of a tracing.
fn Visit.wears_cross(self, spot: Spot) -> Bool {
  is_crossed = is_red(@color_of(spot, -0.13, -0.1))
  expect is_red(@color_of(spot, -0.165, 0.3)) == is_crossed
  is_crossed
}

// Which of these columns have a cross, in the admirer's row.
fn Visit.crosses_among(self, columns: [Int]) -> List<Int> {
  columns.filter(x => @wears_cross(Spot { x, y: 133 }))
}

fn Visit.cross_off(self, spot: Spot) {
  @tap(spot)
  @tab.click("Cross off")
}

test "a machine that's crossed off wears a cross and can't be dialed, until it's rubbed out" {
  set_time_limit(32m)
  visit = open_close_to_the_line()
  tab = visit.tab
  visit.cross_off(ext_29698)
  visit.look()
  expect visit.crosses_among([224, 225, 226]) == [225] and card(tab) == crossed_card
  expect gossip(tab) == "1,155 machines are still blushing. 1,154 left to try."
  wait(2s)
  expect roll_and_pages(tab) == ("29.55 m", 2)

  tab.click("Rub out")
  visit.look()
  expect not visit.wears_cross(ext_29698) and card(tab) == open_card
  expect gossip(tab) == "1,155 machines are still blushing."
    and roll_and_pages(tab) == ("29.55 m", 2)
}

test "X crosses off the machine under a tracing, and the crosses show through each of its marks" {
  set_time_limit(32m)
  var visit = open_close_to_the_line()
  (tab, ext_29700) = (visit.tab, Spot { x: 227, y: 133 })
  visit.tap(ext_29698)
  tab.click(on_page(2, "Trace"))
  for key in ["x", "right", "x", "right"] { tab.press(key) }
  visit.lens.cut_to(Shot { ..visit.lens.shot, center: middle_of(ext_29700) })
  visit.look()
  expect card(tab) == "Ext. 29700 | Dare to dial | Cross off"
  expect visit.crosses_among([224, 225, 226, 227]) == [225, 226]
  expect visit.traced(ext_29698) == "." and visit.traced(Spot { x: 226, y: 133 }) == "/"
  expect gossip(tab) == "1,155 machines are still blushing. 1,153 left to try."

  visit.tap(Spot { x: 223, y: 133 })
  tab.press("x")
  visit.look()
  expect visit.crosses_among([223, 224, 225, 226, 227]) == [225, 226]
  expect gossip(tab) == "1,155 machines are still blushing. 1,153 left to try."

  // This machine is lit, and goes under the heart and a ring.
  lit = Spot { x: 225, y: 131 }
  visit.cross_off(lit)
  visit.look()
  expect visit.wears_cross(lit) and tab.is_visible("Put away")
  visit.tap(ext_29698)
  visit.look()
  expect visit.wears_cross(lit) and visit.traced(lit) == "O" and visit.beneath(lit) == "O"
  expect roll_and_pages(tab) == ("29.55 m", 2)
}

test "the arrows and X go on working after a click on Cross off, and after a menu" {
  set_time_limit(32m)
  visit = open_close_to_the_line()
  tab = visit.tab
  visit.tap(ext_29698)
  tab.click(on_page(2, "Trace"))
  tab.click("Cross off")
  for key in ["right", "x", "right"] { tab.press(key) }
  expect card(tab) == "Ext. 29700 | Dare to dial | Cross off"
  expect gossip(tab) == "1,155 machines are still blushing. 1,153 left to try."

  tab.click("Dare to dial")
  wait(3s)
  tab.press("left")
  expect roll_and_pages(tab) == ("28.05 m", 3)
    and card(tab) == "Ext. 29699 | Crossed off. | Rub out"
  tab.press("left")
  expect card(tab) == crossed_card
}

test "crosses last through a drawing and a reload, and only those that blush are counted" {
  set_time_limit(32m)
  var visit = open_close_to_the_line()
  tab = visit.tab
  crosses = [Spot { x: 228, y: 133 }, Spot { x: 230, y: 133 }, Spot { x: 228, y: 136 }]
  for spot in crosses { visit.cross_off(spot) }
  expect gossip(tab) == "1,155 machines are still blushing. 1,153 left to try."
  visit.zoom_out()
  tab.click("Fine")
  visit.stroke(column_ends)
  for is_reloaded in [false, true] {
    if is_reloaded { tab.reload() }
    tab.set_gpu_drawing(false)
    wait(6s)
    visit.move_in_on(ext_29698)
    visit.look()
    expect crosses.all(spot => visit.wears_cross(spot)) and not visit.wears_cross(ext_29698)
    expect gossip(tab) == "112 machines are still blushing. 111 left to try."
    expect roll_and_pages(tab) == ("29.22 m", 3)
    visit.zoom_out()
  }
}

test "the crosses go when the game is won, and the next floor has none" {
  set_time_limit(32m)
  var visit = open_close_to_the_line()
  tab = visit.tab
  visit.cross_off(ext_29698)
  visit.look()
  expect visit.wears_cross(ext_29698)
  visit.dial(admirer)
  wait(11s)
  expect tab.is_visible("Our Correspondence")
    and gossip(tab) == "It was ext. 29697, in Lost Property."
  expect tab.texts(css(".tally")) == ["1 drawing, 0 lunch menus, 0.45 m of paper"]
  tab.click("Roll it up")
  for is_upstairs in [false, true] {
    if is_upstairs { tab.click("Next floor") }
    wait(6s)
    visit.zoom_out()
    visit.move_in_on(ext_29698)
    visit.look()
    expect visit.crosses_among([224, 225, 226]).is_empty()
  }

  expect tab.is_visible("Floor 43") and roll_and_pages(tab) == ("30.00 m", 1)
}

fn is_crossed_off(tab: BrowserTab) -> Bool {
  expect tab.is_visible("Cross off") != tab.is_visible("Rub out")
  tab.is_visible("Rub out")
}

test "X counts once however long it's held, in either case, and only while the floor has the keys" {
  set_time_limit(8m)
  tab = open_game([the_line()])
  pick(tab, beside_home)
  tab.key_down("x")
  tab.key_repeat("x")
  tab.key_up("x")
  expect is_crossed_off(tab)
  for key in ["ctrl+x", "meta+x", "alt+x"] {
    tab.press(key)
    expect is_crossed_off(tab)
  }

  tab.press_in("Sound", "x")
  expect is_crossed_off(tab)
  tab.press_in(canvas, "shift+X")
  expect not is_crossed_off(tab)
}

test "X does nothing while a call rings, or on your own machine, or on one that has sent a menu" {
  set_time_limit(8m)
  tab = open_game([the_line()])
  pick(tab, home)
  tab.press("x")
  expect card(tab) == "Ext. 37419 | That's you."
  pick(tab, beside_home)
  tab.click("Dare to dial")
  tab.press_in(canvas, "x")
  expect card(tab) == "Ext. 37420 | Ringing… | Cross off"
  wait(3s)
  for key in ["enter", "x"] { tab.press(key) }
  expect card(tab) == "Ext. 37420 | You have their menu." and roll_and_pages(tab) == ("28.05 m", 3)
}

const connected = "Connected. Neither of you is going to hang up."

test "Cupid gets a menu from ext. 01492 before it wins, unless that machine is crossed off" {
  set_time_limit(8m)
  is_crossed = each(false, true)
  tab = open_game([to_and_fro()], crosses: if is_crossed { [ext_01492] } else { [] })
  expect roll_and_pages(tab) == ("3.94 m", 2)
  tab.click("Watch Cupid")
  expect becomes_true(1m, () => tab.is_visible(connected))
  expect roll_and_pages(tab) == (if is_crossed { ("3.94 m", 2) } else { ("2.44 m", 3) })
  expect tab.is_visible("From: ext. 01492") != is_crossed
}

test "Cupid trusts a cross on the admirer while other machines fit, even if it loses by that" {
  set_time_limit(8m)
  tab = open_game([to_and_fro()], crosses: [admirer])
  tab.click("Watch Cupid")
  expect becomes_true(1m, () => tab.is_visible("Out of paper. They were here all along."))
  expect roll_and_pages(tab) == ("0.00 m", 5)
}

test "Cupid still wins if the only machine that fits its doodles is crossed off" {
  set_time_limit(8m)
  tab = open_game([the_line()], crosses: [admirer])
  tab.click("Watch Cupid")
  expect becomes_true(3m, () => tab.is_visible(connected))
  expect dish_count(tab) == 0
}

test "with every machine crossed off, Cupid dials one anyway, which keeps its cross" {
  set_time_limit(32m)
  tab = open_game([to_and_fro()], crosses: Session(42).courtship.suspects)
  tab.click("Watch Cupid")
  wait(2s)
  expect card(tab) == "Ext. 01492 | Ringing… | Rub out" and tab.is_disabled("Rub out")
  wait(1800ms)
  tab.reload()
  pick(tab, ext_01492)
  expect gossip(tab) == "35,163 machines are still blushing. 0 left to try."
  expect card(tab) == "Ext. 01492 | You have their menu. | Rub out"
  tab.click("Rub out")
  expect card(tab) == "Ext. 01492 | You have their menu."
}

test "Cupid doesn't call a machine that's crossed off while it's on its way there" {
  set_time_limit(8m)
  tab = open_game([to_and_fro()])
  press_arrows(tab, ext_01492.x - home.x, ext_01492.y - home.y)

  // A tap that began before Cupid did picks a machine without stopping it.
  mark = tab.bounding_box(css(".crosshair"))
  tab.point_at(canvas, mark.x + mark.width / 2.0, mark.y + mark.height / 2.0)
  tab.pointer_down()
  tab.press_in("Watch Cupid", "enter")
  tab.pointer_up()
  tab.click("Cross off")
  expect card(tab) == "Ext. 01492 | Crossed off. | Rub out"
  expect becomes_true(1m, () => tab.is_visible(connected))
  expect roll_and_pages(tab) == ("3.94 m", 2)
}

test "a cross is never printed" {
  set_time_limit(8m)
  tab = open_game([the_line()])
  pick(tab, beside_home)
  tab.click("Cross off")
  for is_printing in [false, true] {
    tab.set_printing(is_printing)
    expect tab.is_visible(css(".scrap"))
    expect tab.is_visible(css("canvas, .dialer, .gossip")) != is_printing
  }
}
