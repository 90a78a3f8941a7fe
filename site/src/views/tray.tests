import test_tabs { BrowserTab, css, open_tab, wait }
import ../floor_42 { column_ends, home, line_ends }
import ../rules/grid { Spot }
import ../tabs { aim_at, gossip, on_page, page_count, picture_count, roll }
import ../visits { is_green, is_pink, open_office }

with test_tabs

// Where the desks of one kind are laid out in the newest picture, as (column, row).
fn desks_shown(tab: BrowserTab, kind: Str) -> List<(Int, Int)> {
  picture = tab.bounding_box(css("li:first-child .scrap"))
  tab.bounding_boxes(css("li:first-child .desk.{kind}")).map(
    desk => (
      ((desk.x + desk.width / 2.0 - picture.x) / picture.width * 7.0).floor().to_int_clamped(0, 9),
      ((desk.y + desk.height / 2.0 - picture.y) / picture.height * 7.0).floor()
        .to_int_clamped(0, 9),
    )
  )
}

test "a reply shows the end of a stroke where it is, and the roll pays for it" {
  set_time_limit(8m)
  var visit = open_office()
  (tab, admirer) = (visit.tab, visit.admirer())
  expect roll(tab) == "30.00 m" and tab.count(css(".desk.lit")) == 0

  visit.zoom_in_on(admirer, width: 20)
  tab.click("Fine")
  visit.send_line(admirer.y - 2, admirer.x + 1, admirer.x + 10)
  expect desks_shown(tab, "lit") == [(4, 1), (5, 1), (6, 1)]
  expect tab.texts(css(".note"))[0].starts_with("A light, up to the right!")
  expect roll(tab) == "29.69 m"

  pictured = desks_shown(tab, "dark") + desks_shown(tab, "lit")
  for k in 0..49 {
    spot = Spot { x: admirer.x + k % 7 - 3, y: admirer.y + k / 7 - 3 }
    expect pictured.has((k % 7, k / 7)) == visit.game.floor.has_machine(spot)
  }
}

test "quick strokes are one drawing, which can be shown again for free" {
  set_time_limit(8m)
  visit = open_office()
  visit.stroke([Spot { x: 30, y: 40 }, Spot { x: 90, y: 40 }])
  wait(500ms)
  visit.send_line(100, 30, 90)
  visit.send_line(120, 180, 220)
  expect picture_count(visit.tab) == 3

  paper = roll(visit.tab)
  visit.tab.click("Show this drawing again")
  wait(1s)
  visit.look()
  spots = [Spot { x: 50, y: 44 }, Spot { x: 60, y: 100 }, Spot { x: 200, y: 120 }]
  expect spots.map(spot => is_green(visit.color_of(spot))) == [true, true, false]
  expect roll(visit.tab) == paper
}

test "putting a drawing to sleep is free, and shows the blushes until it's shown again" {
  set_time_limit(8m)
  visit = open_office(seed: 42)
  (tab, under_line) = (visit.tab, List.filled_by(7, k => Spot { x: 225 + k, y: 131 }))
  visit.send(line_ends)
  visit.look()
  expect under_line.all(spot => is_green(visit.color_of(spot)))

  tab.click("Put this drawing to sleep")
  wait(2s)
  visit.look()
  expect under_line.all(spot => is_pink(visit.color_of(spot)))
  expect gossip(tab) == "1,155 machines are still blushing." and roll(tab) == "29.55 m"

  tab.click("Show this drawing again")
  wait(1s)
  visit.look()
  expect under_line.all(spot => is_green(visit.color_of(spot)))
}

// Draws by the keys, and waits for the reply. `from` is where their aim is.
fn send_by_keys(tab: BrowserTab, ends: [Spot], from: Spot) {
  aim_at(tab, ends[0], from: from)
  tab.key_down("space")
  aim_at(tab, ends[1], from: ends[0])
  tab.key_up("space")
  wait(2s)
}

// What each page offers, from the newest to the first.
fn offers(tab: BrowserTab) -> List<Text> {
  List.filled_by(page_count(tab), k => {
    tab.texts(css("#pages li:nth-child({k + 1}) button")).join(" | ")
  })
}

test "a sleeping drawing isn't a tracing of the first page, and a reload lights the newest" {
  set_time_limit(8m)
  (lit, unlit) = ("Trace | Put this drawing to sleep", "Trace | Show this drawing again")
  tab = open_tab("/?seed=42")
  send_by_keys(tab, line_ends, home)
  tab.click("Fine")
  send_by_keys(tab, column_ends, line_ends[1])

  tab.click(on_page(2, "Show this drawing again"))
  expect offers(tab) == [unlit, lit, "Trace"]
  tab.click("Put this drawing to sleep")
  expect offers(tab) == [unlit, unlit, "Trace"]
  tab.click(on_page(1, "Trace"))
  expect offers(tab) == [unlit, unlit, "Put away"]
  tab.reload()
  expect offers(tab) == [lit, unlit, "Trace"] and roll(tab) == "29.22 m"
}

test "the display gives no advice while you're drawing, or while Cupid has the pen" {
  set_time_limit(8m)
  tab = open_tab("/?seed=42")
  expect tab.texts(css(".display")) == ["Drag across the office to draw something big."]
  tab.key_down("space")
  tab.press("right")
  expect tab.texts(css(".display")) == ["Lift the pen a moment to send."]
  tab.click("Doodle for me")
  expect tab.texts(css(".display")) == ["Cupid has the pen. Touch the floor to take it back."]
}
