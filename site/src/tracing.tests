// These are on floor 42. Those with no GPU aim beside home, so that a tracing lands on a stranger.
import shading
import test_tabs { BrowserTab, becomes_true, css, wait }
import ./camera { Shot, middle_of, whole_floor }
import ./floor_42 {
  admirer, beside_home, column_ends, ext_29698, ext_29701, line_ends, long_scribble, the_line,
}
import ./rules/grid { Spot }
import ./tabs {
  aim_at, blushing, canvas, card_number, dial_picked, is_tracing, name_tag, on_page, open_game,
  page_count, pick, press_arrows, roll, roll_and_pages,
}
import ./visits {
  Visit, brightness, is_blue, is_green, is_pink, is_white, is_yellow, open_close_to_the_line,
  open_office,
}

with test_tabs

// Here "O" is a lit desk, "." a dark one and "/" no desk.
const line_reply = "OOOOOOO OOOOOOO OOOOOOO ../.... ....../ ....... ......."
const first_page = "....... ....... ....... ../.... ....../ ....... ......."

// Tracing is free, so the roll, the pages and the gossip stay as the line left them.
fn has_only_the_line(tab: BrowserTab) -> Bool {
  roll_and_pages(tab) == ("29.55 m", 2) and blushing(tab) == "1,155"
}

fn seven_by_seven(middle: Spot, seen: fn(Spot) -> Text) -> Text {
  List
    .filled_by(7, row => {
      List
        .filled_by(7, column => seen(Spot { x: middle.x + column - 3, y: middle.y + row - 3 }))
        .join("")
    })
    .join(" ")
}

fn Visit.tracing_around(self, middle: Spot) -> Text {
  seven_by_seven(middle, spot => @traced(spot))
}

fn Visit.floor_around(self, middle: Spot) -> Text { seven_by_seven(middle, spot => @beneath(spot)) }

fn line_traced_on(spot: Spot) -> Visit {
  visit = open_close_to_the_line()
  expect visit.tab.is_visible("They saw an edge! Trace the reply, and slide it along your drawing.")
  visit.tap(spot)
  visit.tab.click(on_page(2, "Trace"))
  visit
}

test "a tracing lands on the picked machine, with its heart, and the machines show through it" {
  set_time_limit(32m)
  visit = line_traced_on(ext_29701)
  visit.look()
  expect visit.tracing_around(ext_29701) == line_reply
  expect is_tracing(visit.tab) and card_number(visit.tab) == "Ext. 29701"

  // The heart's lobes are at the top.
  expect is_pink(visit.color_of(ext_29701, 0.27, -0.1))
    and not is_pink(visit.color_of(ext_29701, 0.27, 0.2))
    and not is_pink(visit.color_of(ext_29701, 1.27, -0.1))

  // A ring cuts the corner that a box goes into, and a slash rises to the right.
  (lit, dark, gap) = (Spot { x: 227, y: 132 }, Spot { x: 226, y: 133 }, Spot { x: 227, y: 133 })
  expect is_yellow(visit.color_of(lit, -0.29, -0.29))
    and is_blue(visit.color_of(dark, -0.41, -0.34))
  expect not is_yellow(visit.color_of(lit, -0.41, -0.34))
  expect is_white(visit.color_of(gap, 0.3, -0.3)) and not is_white(visit.color_of(gap, 0.3, 0.3))

  // Under either gap, a sheet of paper stands out from the carpet.
  for spot in [gap, Spot { x: 231, y: 134 }] {
    (sheet, carpet) = (visit.color_of(spot, 0, -0.3), visit.color_of(spot, -0.35, -0.3))
    expect brightness(sheet) > brightness(carpet) + 25
  }
}

test "another page swaps the picture and the drawing without moving it, until a reload" {
  set_time_limit(32m)
  var visit = open_office(seed: 42)
  tab = visit.tab
  visit.send(line_ends)
  tab.click("Fine")
  visit.send(column_ends)
  expect roll_and_pages(tab) == ("29.22 m", 3) and blushing(tab) == "112"
  expect tab.has_text(css(".display"), "They saw an edge!")

  visit.move_in_on(ext_29698)
  visit.tap(ext_29701)
  fine_reply = ".....O. .....O. .....O. ../..O. .....O/ .....O. .....O."
  for (page, label, picture) in [
    (3, "Trace", fine_reply),
    (2, "Show this drawing again", line_reply),
    (1, "Trace", first_page),
  ] {
    tab.click(on_page(page, label))
    visit.look_again()
    expect visit.tracing_around(ext_29701) == picture and visit.floor_around(admirer) == picture
    expect card_number(tab) == "Ext. 29701"
      and tab.is_visible(on_page(page, "Put away"))
      and is_tracing(tab)
  }

  tab.reload()
  expect not is_tracing(tab) and card_number(tab) is none
  expect roll_and_pages(tab) == ("29.22 m", 3) and blushing(tab) == "112"
}

test "a tracing lands in the middle of the view, if the picked machine is out of it" {
  set_time_limit(8m)
  tab = open_game([the_line()])
  pick(tab, beside_home)
  expect card_number(tab) == "Ext. 37420"

  // The view is ten squares wide.
  for (steps, landing) in [(4, "Ext. 37420"), (6, "Ext. 37426")] {
    press_arrows(tab, steps, 0)
    tab.click(on_page(2, "Trace"))
    expect card_number(tab) == landing
    tab.click("Put away")
    tab.focus(canvas)
    press_arrows(tab, -steps, 0)
    tab.press("enter")
  }
}

test "its button, a nib and Cupid each put it away and leave the drawing lit, but the hand doesn't" {
  set_time_limit(8m)
  tab = open_game([the_line()])
  aim_at(tab, beside_home)
  for label in ["Put away", "Broad", "Felt", "Fine", "Doodle for me", "Watch Cupid"] {
    tab.click(on_page(2, "Trace"))
    tab.click("Move")
    expect is_tracing(tab) and card_number(tab) == "Ext. 37420"
    tab.click(label)
    expect not is_tracing(tab)
      and card_number(tab) is none
      and tab.is_visible("Put this drawing to sleep")
  }

  expect has_only_the_line(tab)
}

test "tracing wakes a drawing that was put to sleep, and sleep puts the tracing away" {
  set_time_limit(8m)
  tab = open_game([the_line()])
  aim_at(tab, beside_home)
  tab.click("Put this drawing to sleep")
  tab.click(on_page(2, "Trace"))
  expect is_tracing(tab)
  tab.click("Put this drawing to sleep")
  expect not is_tracing(tab)
    and card_number(tab) is none
    and tab.is_visible("Show this drawing again")
  expect has_only_the_line(tab)
}

test "tracing stops Cupid, sends what it has drawn, and hangs up its call" {
  set_time_limit(8m)
  tab = open_game([the_line()])
  aim_at(tab, beside_home)
  for moment in ["Show this drawing again", "Ringing…"] {
    tab.click("Watch Cupid")
    expect becomes_true(3m, () => tab.is_visible(moment))
    (paper, pages) = roll_and_pages(tab)
    tab.click(on_page(2, "Trace"))
    wait(10s)
    expect is_tracing(tab) and tab.is_visible(on_page(2, "Put this drawing to sleep"))
    expect roll_and_pages(tab) == (paper, pages + (if moment == "Ringing…" { 0 } else { 1 }))
  }
}

fn Visit.drag(self, from: Spot, to: Spot, is_finger: Bool = false) {
  if not is_finger { return @stroke([from, to]) }
  @touch(from)
  @slide_to(to)
  @tab.finger_up()
}

test "dragged onto the admirer by its corner, a tracing agrees with the floor, and wins" {
  set_time_limit(32m)
  visit = line_traced_on(ext_29701)
  (tab, view_before) = (visit.tab, name_tag(visit.tab))
  (corner, goal) = (Spot { x: 225, y: 130 }, Spot { x: 221, y: 130 })
  visit.drag(corner, goal, is_finger: true)
  expect card_number(tab) == "Ext. 29697"
  visit.drag(goal, corner)
  expect card_number(tab) == "Ext. 29701"
  visit.drag(corner, goal)
  expect card_number(tab) == "Ext. 29697" and name_tag(tab) == view_before

  visit.look_again()
  expect visit.tracing_around(admirer) == line_reply and visit.floor_around(admirer) == line_reply
  expect has_only_the_line(tab)

  dial_picked(tab)
  expect tab.is_visible("Connected. Neither of you is going to hang up.")
  expect not is_tracing(tab) and not tab.is_visible("Trace") and card_number(tab) is none
}

test "any other drag, the wheel and a pinch move the view, and a tap brings the tracing" {
  set_time_limit(32m)
  var visit = line_traced_on(ext_29701)
  tab = visit.tab
  for (from, to) in [
    (Spot { x: 219, y: 133 }, Spot { x: 221, y: 135 }),
    (Spot { x: 224, y: 133 }, Spot { x: 222, y: 132 }),
    (Spot { x: 228, y: 129 }, Spot { x: 228, y: 128 }),
  ] {
    view_before = name_tag(tab)
    visit.drag(from, to)
    expect name_tag(tab) != view_before and card_number(tab) == "Ext. 29701"
  }

  // Those three drags have brought the view back. The first finger of this pinch is on the tracing.
  for first_finger in [Spot { x: 228, y: 131 }, Spot { x: 222, y: 131 }] {
    visit.touch(first_finger)
    visit.touch(Spot { x: 220, y: 131 }, finger: 2)
    view_before = name_tag(tab)
    visit.slide_to(Spot { x: 224, y: 131 })
    expect name_tag(tab) != view_before and card_number(tab) == "Ext. 29701"
    visit.slide_to(first_finger)
    tab.finger_up()
    tab.finger_up(finger: 2)
  }

  for turn in [100.0, -100.0] { tab.scroll_by(canvas, 0.0, turn) }

  // This is a drag with Shift, which starts on the tracing.
  visit.pan(shading.vec2(50, 0))
  wait(2s)
  expect card_number(tab) == "Ext. 29701" and has_only_the_line(tab)

  plant = Spot { x: 223, y: 133 }
  visit.tap(plant)
  visit.look()
  expect visit.tracing_around(plant) == line_reply and card_number(tab) is none

  tab.click("Felt")
  visit.look_again()
  expect visit.traced(plant) == "?" and visit.beneath(Spot { x: 223, y: 131 }) == "O"
  visit.send_line(134, 221, 225)
  expect roll_and_pages(tab) == ("29.24 m", 3)
}

test "a tracing stays on the number that's ringing, and is still out afterward" {
  set_time_limit(8m)
  visit = line_traced_on(ext_29698)
  tab = visit.tab
  tab.click("Dare to dial")
  wait(1s)
  tab.press("escape")
  wait(3s)
  expect is_tracing(tab) and card_number(tab) == "Ext. 29698" and has_only_the_line(tab)

  tab.click("Dare to dial")
  visit.drag(ext_29698, admirer)
  visit.tap(admirer)
  expect card_number(tab) == "Ext. 29698"
  wait(3s)
  expect tab.is_visible("From: ext. 29698")
  expect roll_and_pages(tab) == ("28.05 m", 3) and blushing(tab) == "1,154"
  expect is_tracing(tab) and tab.is_visible("You have their menu.")

  visit.drag(ext_29698, admirer)
  expect card_number(tab) == "Ext. 29697"
}

test "from afar, tracing sends the line, a drag stops at the corner, and a tap zooms in" {
  set_time_limit(32m)
  var visit = open_office(seed: 42)
  tab = visit.tab
  visit.stroke(line_ends)
  tab.click("Trace")
  for _ in 0..2 {
    expect has_only_the_line(tab) and tab.is_visible("Show this drawing again")
    visit.look_again()
    expect not is_green(visit.color_of(Spot { x: 225, y: 131 }))
  }

  visit.point_at(Spot { x: 144, y: 90 })
  tab.pointer_down()
  tab.point_at(canvas, 1.0, 60.0)
  tab.pointer_up()
  visit.zoom_in_on(Spot { x: 0, y: 0 }, width: 40)
  visit.look()
  for row in 0..7 {
    for column in 0..7 {
      side = visit.color_of(Spot { x: 0, y: 0 }, F32(column - 3) - 0.41, F32(row - 3))
      expect is_blue(side) == (first_page[row * 8 + column] == '.')
    }
  }

  visit.zoom_out()
  visit.tap(ext_29701)
  expect card_number(tab) == "Ext. 29701"
  wait(1s)
  visit.lens.cut_to(visit.lens.close_up(middle_of(ext_29701), 15))
  visit.tap(admirer)
  expect card_number(tab) == "Ext. 29697"

  tab.click("Doodle for me")
  expect not tab.is_visible("Put away") and card_number(tab) is none
  wait(5s)
  expect page_count(tab) == 3
}

test "a tracing laid during a call lands on its number, and the call outlasts it" {
  set_time_limit(8m)
  tab = open_game([the_line()])
  pick(tab, beside_home)
  press_arrows(tab, 8, 0)
  tab.click("Dare to dial")
  tab.click(on_page(2, "Trace"))
  expect card_number(tab) == "Ext. 37420"
  tab.click(each("Put away", "Fine", "Put this drawing to sleep"))
  expect not is_tracing(tab) and tab.is_visible("Ringing…")
  wait(3s)
  expect card_number(tab) is none and tab.is_visible("From: ext. 37420")
}

test "a tracing's card warns of the last call, and losing puts it away" {
  set_time_limit(8m)
  tab = open_game([long_scribble()])
  aim_at(tab, beside_home)
  tab.click(on_page(2, "Trace"))
  expect tab.is_visible("Last call: a wrong number ends the game.") and is_tracing(tab)
  dial_picked(tab)
  expect not is_tracing(tab) and not tab.is_visible("Trace") and card_number(tab) is none
}

fn Visit.has_crosshair_on(self, spot: Spot) -> Bool {
  (mark, pixel) = (@tab.bounding_box(css(".crosshair")), @lens.to_window(middle_of(spot)).to_f64())
  (mark.x + mark.width / 2.0 - pixel.x).abs() < 1.0
    and (mark.y + mark.height / 2.0 - pixel.y).abs() < 1.0
}

test "the keys alone can lay a tracing, slide it and put it away, and leave no ink" {
  set_time_limit(8m)
  var visit = open_office(seed: 42)
  tab = visit.tab
  visit.send(line_ends)

  // This is only just close enough to pick.
  visit.zoom_in_on(ext_29701, width: 14)
  visit.tap(ext_29698)
  while not tab.is_focused(on_page(2, "Trace")) { tab.press("tab") }
  tab.press("enter")
  expect tab.is_focused(canvas) and visit.has_crosshair_on(ext_29698)

  tab.press("left")
  expect card_number(tab) == "Ext. 29697"
  tab.press("up")
  expect card_number(tab) == "Ext. 29478"
  tab.key_down("space")
  tab.press("down")
  tab.key_up("space")
  visit.lens.cut_to(Shot { ..visit.lens.shot, center: middle_of(admirer) })
  expect card_number(tab) == "Ext. 29697" and visit.has_crosshair_on(admirer)

  for key in ["enter", "+", "0"] { tab.press(key) }
  visit.lens.cut_to(whole_floor)
  expect card_number(tab) == "Ext. 29697" and visit.has_crosshair_on(admirer)

  // From afar, an arrow takes its usual long step.
  tab.press("left")
  expect visit.has_crosshair_on(Spot { x: 210, y: 133 })

  tab.press("escape")
  wait(2s)
  expect not is_tracing(tab) and card_number(tab) is none and has_only_the_line(tab)
}

test "the arrows leave a tracing on the number that's ringing, and stop it at the wall" {
  set_time_limit(8m)
  tab = open_game([the_line()])
  aim_at(tab, beside_home)
  tab.click(on_page(2, "Trace"))
  tab.click("Dare to dial")
  tab.press_in(canvas, "right")
  tab.press("escape")
  expect card_number(tab) == "Ext. 37420"

  // The wall is twelve rows down.
  press_arrows(tab, 0, 20)
  expect tab.is_visible("The arrows slide the tracing. Escape puts it away.")
  press_arrows(tab, 0, -12)
  expect card_number(tab) == "Ext. 37420"
}

test "tracing another page brings the view back to a tracing that's out of sight" {
  set_time_limit(8m)
  tab = open_game([the_line()])
  aim_at(tab, beside_home)
  tab.click(on_page(2, "Trace"))
  view_before = name_tag(tab)
  tab.point_at(canvas, 900.0, 100.0)
  tab.pointer_down()
  tab.point_at(canvas, 100.0, 100.0)
  tab.pointer_up()
  expect name_tag(tab) != view_before
  tab.click(on_page(1, "Trace"))
  expect name_tag(tab) == view_before and card_number(tab) == "Ext. 37420"
}

test "a stroke that's under way ends at Trace, and leaves no more ink" {
  set_time_limit(8m)
  tab = open_game([the_line()])
  aim_at(tab, beside_home)
  tab.finger_down(canvas, 100.0, 400.0)
  tab.finger_move(canvas, 500.0, 400.0)
  paper = roll(tab)
  tab.press_in(on_page(2, "Trace"), "enter")
  tab.finger_move(canvas, 700.0, 400.0)
  tab.press("escape")
  tab.finger_move(canvas, 900.0, 400.0)
  tab.cancel_touch()
  wait(2s)
  expect paper != "29.55 m" and roll_and_pages(tab) == (paper, 3)
  expect tab.is_visible(on_page(2, "Put this drawing to sleep"))
}

test "a tracing is never printed" {
  set_time_limit(8m)
  tab = open_game([the_line()])
  aim_at(tab, beside_home)
  tab.click(on_page(2, "Trace"))
  tab.set_printing(true)
  expect tab.is_visible(css(".scrap")) and not tab.is_visible(css("canvas, .crosshair, button"))
}
