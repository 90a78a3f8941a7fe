// These are on floor 42. "The line" is a broad stroke whose lower edge the admirer can see.
import shading
import test_tabs { BrowserTab, TestColor, becomes_true, css, in_row, open_tab, wait }
import ./camera { middle_of }
import ./rules/drawing { Dab }
import ./rules/grid { Spot }
import ./rules/journal { Journal }
import ./visits { Visit, brightness, canvas, is_green, is_pink, open_office, restore }

with test_tabs

const admirer = Spot { x: 224, y: 133 }
const ext_29701 = Spot { x: 228, y: 133 }

// Here "O" is a lit desk, "." a dark one and "/" no desk.
const line_reply = "OOOOOOO OOOOOOO OOOOOOO ../.... ....../ ....... ......."
const first_page = "....... ....... ....... ../.... ....../ ....... ......."

fn on_page(page: Int, label: Str) -> Text { in_row("P.{page.zero_pad(2)}", label) }

fn is_tracing(tab: BrowserTab) -> Bool {
  is_out = tab.is_visible("Slide the tracing until it fits. Choose a nib to draw.")
  expect tab.count(css("button", text: "Put away")) == (if is_out { 1 } else { 0 })
  is_out
}

fn card(tab: BrowserTab) -> Text? { tab.texts(css(".dialer strong")).first() }

// The roll, the gossip's count and the number of pages.
fn tally(tab: BrowserTab) -> (Text, Text, Int) {
  blushing = tab.texts(css(".gossip"))[0]
  (tab.texts(css(".paper-left"))[0], blushing.cut(' ').0, tab.count(css("#pages li")))
}

fn is_yellow(color: TestColor) -> Bool { color.r > 200 and color.g > 180 and color.b < 130 }

fn is_blue(color: TestColor) -> Bool { color.b > 200 and color.r < 130 }

fn is_white(color: TestColor) -> Bool { brightness(color) > 215 }

// What's traced on a square. A ring and a box both pass through the middle of its left side.
fn Visit.traced(self, spot: Spot) -> Text {
  side = @color_of(spot, x: -0.41)
  if is_yellow(side) { return "O" }
  if is_blue(side) { return "." }
  if is_white(@color_of(spot)) { "/" } else { "?" }
}

// What's really on a square. The sheet in a waking machine's feeder glows too.
fn Visit.beneath(self, spot: Spot) -> Text {
  if not @game.floor.has_machine(spot) { return "/" }
  if is_green(@color_of(spot, 0.03, -0.28)) { "O" } else { "." }
}

fn seven_by_seven(middle: Spot, seen: fn(Spot) -> Text) -> Text {
  List
    .filled_by(7, row => {
      List
        .filled_by(7, column => seen(Spot { x: middle.x + column - 3, y: middle.y + row - 3 }))
        .join("")
    })
    .join(" ")
}

fn Visit.tracing_around(self, middle: Spot) -> Text {
  seven_by_seven(middle, spot => @traced(spot))
}

fn Visit.floor_around(self, middle: Spot) -> Text { seven_by_seven(middle, spot => @beneath(spot)) }

// Gives the machines time to wake or nod off first.
fn Visit.look_again(self) {
  wait(1s)
  @look()
}

// The view then has columns 218 to 232.
fn Visit.move_in(edit self) {
  middle = Spot { x: 225, y: 133 }
  @zoom_in_on(middle, width: 40)
  @pan((@lens.window / 2 - @lens.to_window(middle_of(middle))).map(shading.round) + 9)
}

fn line_traced_on(spot: Spot) -> Visit {
  var visit = open_office(seed: 42)
  visit.send_line(125, 200, 249)
  expect visit.tab.is_visible("They saw an edge! Trace the reply, and slide it along your drawing.")
  visit.move_in()
  visit.tap(spot)
  visit.tab.click(on_page(2, "Trace"))
  visit
}

// With no GPU, the camera stays close to the player's own desk. The aim is on the desk beside it.
fn line_without_gpu() -> BrowserTab {
  tab = open_tab("/?seed=42")
  dabs = List.filled_by(50, k => Dab { at: Spot { x: 200 + k, y: 125 }, nib: :broad })
  restore(tab, Journal { seed: 42, moves: [:drawing(dabs)] })
  tab.press("right")
  tab
}

const beside_home = "Ext. 37420"

test "a tracing lands on the picked machine, with its heart, and the machines show through it" {
  set_time_limit(8m)
  visit = line_traced_on(ext_29701)
  visit.look()
  expect visit.tracing_around(ext_29701) == line_reply
  expect is_tracing(visit.tab) and card(visit.tab) == "Ext. 29701"

  // The heart's lobes are at the top.
  expect is_pink(visit.color_of(ext_29701, 0.27, -0.1))
    and not is_pink(visit.color_of(ext_29701, 0.27, 0.2))
    and not is_pink(visit.color_of(ext_29701, 1.27, -0.1))

  // A ring cuts the corner that a box goes into, and a slash rises to the right.
  (lit, dark, gap) = (Spot { x: 227, y: 132 }, Spot { x: 226, y: 133 }, Spot { x: 227, y: 133 })
  expect is_yellow(visit.color_of(lit, -0.29, -0.29))
    and is_blue(visit.color_of(dark, -0.41, -0.34))
  expect not is_yellow(visit.color_of(lit, -0.41, -0.34))
  expect is_white(visit.color_of(gap, 0.3, -0.3)) and not is_white(visit.color_of(gap, 0.3, 0.3))

  // Under either gap, a sheet of paper stands out from the carpet.
  for spot in [gap, Spot { x: 231, y: 134 }] {
    (sheet, carpet) = (visit.color_of(spot, 0, -0.3), visit.color_of(spot, -0.35, -0.3))
    expect brightness(sheet) > brightness(carpet) + 25
  }
}

test "another page swaps the picture and the drawing without moving it, until a reload" {
  set_time_limit(8m)
  var visit = open_office(seed: 42)
  tab = visit.tab
  visit.send_line(125, 200, 249)
  tab.click("Fine")
  visit.stroke([Spot { x: 226, y: 120 }, Spot { x: 226, y: 149 }])
  wait(2s)
  expect tally(tab) == ("29.22 m", "112", 3) and tab.has_text(css(".display"), "They saw an edge!")

  visit.move_in()
  visit.tap(ext_29701)
  fine_reply = ".....O. .....O. .....O. ../..O. .....O/ .....O. .....O."
  for (page, label, picture) in [
    (3, "Trace", fine_reply),
    (2, "Show this drawing again", line_reply),
    (1, "Trace", first_page),
  ] {
    tab.click(on_page(page, label))
    visit.look_again()
    expect visit.tracing_around(ext_29701) == picture and visit.floor_around(admirer) == picture
    expect card(tab) == "Ext. 29701"
      and tab.is_visible(on_page(page, "Put away"))
      and is_tracing(tab)
  }

  tab.reload()
  expect not is_tracing(tab) and card(tab) is none and tally(tab) == ("29.22 m", "112", 3)
}

test "a tracing lands in the middle of the view, if the picked machine is out of it" {
  set_time_limit(8m)
  tab = line_without_gpu()
  tab.press("enter")
  expect card(tab) == beside_home

  // The view is ten squares wide.
  for (steps, landing) in [(4, beside_home), (6, "Ext. 37426")] {
    visits.press_arrows(tab, steps, 0)
    tab.click(on_page(2, "Trace"))
    expect card(tab) == landing
    tab.click("Put away")
    tab.focus(canvas)
    visits.press_arrows(tab, -steps, 0)
    tab.press("enter")
  }
}

test "its button, a nib and Cupid each put it away and leave the drawing lit, but the hand doesn't" {
  set_time_limit(8m)
  tab = line_without_gpu()
  for label in ["Put away", "Broad", "Felt", "Fine", "Doodle for me", "Watch Cupid"] {
    tab.click(on_page(2, "Trace"))
    tab.click("Move")
    expect is_tracing(tab) and card(tab) == beside_home
    tab.click(label)
    expect not is_tracing(tab) and card(tab) is none and tab.is_visible("Put this drawing to sleep")
  }

  expect tally(tab) == ("29.55 m", "1,155", 2)
}

test "tracing wakes a drawing that was put to sleep, and sleep puts the tracing away" {
  set_time_limit(8m)
  tab = line_without_gpu()
  tab.click("Put this drawing to sleep")
  tab.click(on_page(2, "Trace"))
  expect is_tracing(tab)
  tab.click("Put this drawing to sleep")
  expect not is_tracing(tab) and card(tab) is none and tab.is_visible("Show this drawing again")
  expect tally(tab) == ("29.55 m", "1,155", 2)
}

test "tracing stops Cupid, sends what it has drawn, and hangs up its call" {
  set_time_limit(8m)
  tab = line_without_gpu()
  for moment in ["Show this drawing again", "Ringing…"] {
    tab.click("Watch Cupid")
    expect becomes_true(3m, () => tab.is_visible(moment))
    (paper, _, pages) = tally(tab)
    tab.click(on_page(2, "Trace"))
    wait(10s)
    expect is_tracing(tab) and tab.is_visible(on_page(2, "Put this drawing to sleep"))
    expect tally(tab).0 == paper
      and tally(tab).2 == pages + (if moment == "Ringing…" { 0 } else { 1 })
  }
}
