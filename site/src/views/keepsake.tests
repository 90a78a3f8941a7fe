import test_tabs { BrowserTab, becomes_true, css, open_tab, wait }
import ../rules/journal { Move }
import ../tabs { open_game, page_count, picture_count, roll }
import ../visits { open_office }

with test_tabs

test "the keepsake has the whole correspondence, in order, and leads to a fresh floor" {
  set_time_limit(8m)
  var visit = open_office()
  (tab, admirer) = (visit.tab, visit.admirer())
  visit.zoom_in_on(admirer, width: 20)
  visit.send_line(admirer.y, admirer.x - 5, admirer.x + 4)
  visit.dial(Spot { ..admirer, x: admirer.x - 1 })
  visit.dial(admirer)
  wait(11s)
  expect tab.is_visible("Our Correspondence")
  expect tab.is_visible("1 drawing, 1 lunch menu, 1.83 m of paper")
  expect tab.texts(css("dialog .sender span:first-child"))
    == ["From: withheld", "From: withheld", "From: ext. 10302"]
  expect tab.count(css("dialog .carbon-copy")) == 1 and tab.count(css("dialog .desk.lit")) == 45
  expect tab.is_visible("Ever yours, ext. 10303, in Accounts Receivable")

  tab.set_printing(true)
  expect tab.is_visible("Our Correspondence") and not tab.is_visible("Play again")
  tab.set_printing(false)

  tab.click("Play again")
  expect tab.address() == "/?seed=8" and tab.is_visible("Floor 8")
  expect roll(tab) == "30.00 m" and picture_count(tab) == 1
}

// Where the browser has laid out these shapes of the carbon copy: the middle of each, in half
// squares from the floor's top left corner.
fn middles_shown(tab: BrowserTab, shapes: Str) -> List<(F64, F64)> {
  picture = tab.bounding_box(css(".carbon-copy"))
  view_box = tab.attribute(css(".carbon-copy"), "viewBox") else panic("it has no viewBox")
  [left, top, width, height] = view_box.words().list().filter_map(word => word.to_float())
    else panic("a viewBox has four numbers")
  tab.bounding_boxes(css(".carbon-copy {shapes}")).map(
    box => (
      (2.0 * (left + (box.x + box.width / 2.0 - picture.x) / picture.width * width)).round(),
      (2.0 * (top + (box.y + box.height / 2.0 - picture.y) / picture.height * height)).round(),
    )
  )
}

fn in_halves(x: Int, y: Int) -> (F64, F64) { (F64(2 * x + 1), F64(2 * y + 1)) }

test "a carbon copy has the ring on the admirer, and the drawing and the rooms where they were" {
  set_time_limit(8m)
  var visit = open_office()
  (tab, admirer) = (visit.tab, visit.admirer())
  visit.zoom_in_on(admirer, width: 20)
  tab.click("Felt")
  visit.stroke([
    Spot { x: admirer.x - 9, y: admirer.y + 1 },
    Spot { x: admirer.x - 1, y: admirer.y + 3 },
  ])
  visit.dial(admirer)
  tab.click("Keepsake")
  wait(4s)

  expect admirer.x != admirer.y
  expect middles_shown(tab, "circle") == [in_halves(admirer.x, admirer.y)]
  expect middles_shown(tab, "path[stroke-width='5']") == [in_halves(admirer.x - 5, admirer.y + 2)]
  expect middles_shown(tab, "rect") == visit.game.floor.rooms.map(
    room => (F64(room.left + room.right), F64(room.top + room.bottom))
  )
}

test "scribbling uses up the roll, and a wrong last call ends the game" {
  set_time_limit(8m)
  var visit = open_office()
  visit.stroke(List.filled_by(40, k => Spot { x: 2 + k % 2 * 280, y: 100 }))
  wait(2s)
  expect roll(visit.tab) == "0.00 m"
  expect visit.tab.is_visible("Too little paper to draw. You have one last call.")

  visit.dial(Spot { x: 60, y: 100 })
  wait(5s)
  expect visit.tab.is_visible("The One That Got Away")
  expect visit.tab.is_visible("1 drawing, 1 lunch menu, 30.00 m of paper")
}

// A game that's saved with these moves ends as it opens, on floor 7.
fn last_moves(is_won: Bool) -> List<Move> {
  if is_won { return [:call(Spot { x: 266, y: 46 })] }
  List.filled(20, Move.call(Spot { x: 60, y: 100 }))
}

test "a keepsake that's been read and rolled up stays so" {
  set_time_limit(8m)
  tab = open_game(last_moves(is_won: true), seed: 7)
  tab.click("Keepsake")
  tab.click("Roll it up")
  wait(11s)
  expect not tab.is_visible("Our Correspondence")
}

test "a keepsake unrolls just once, whoever opens it and however it's closed" {
  set_time_limit(8m)
  tab = open_game(last_moves(is_won: each(true, false)), seed: 7)
  if each(true, false) { tab.click("Keepsake") } else { wait(11s) }
  expect tab.is_visible("Roll it up")
  if each(true, false) { tab.click("Roll it up") } else { tab.press("escape") }
  wait(1m)
  expect not tab.is_visible("Roll it up")
}

const reminder = "Print this to keep it. It won't follow you upstairs."

test "the way upstairs is through the keepsake, which asks to be printed" {
  set_time_limit(8m)
  var visit = open_office(seed: 42)
  tab = visit.tab
  visit.dial(visit.admirer())
  wait(3s)
  expect tab.is_visible("Keepsake") and not tab.is_visible("Next floor")

  tab.click("Keepsake")
  expect tab.is_visible(reminder)
  tab.set_printing(true)
  expect tab.is_visible("Our Correspondence") and not tab.is_visible(reminder)
  tab.set_printing(false)

  tab.click("Roll it up")
  tab.click("Next floor")
  expect tab.is_visible("Floor 43") and roll(tab) == "30.00 m"
}

test "after either ending, and on each floor, Next floor waits for the keepsake to unroll" {
  set_time_limit(8m)
  tab = open_game(last_moves(is_won: each(true, false)), seed: 7)
  for floor in [7, 8] {
    if floor == 8 { tab.click("Watch Cupid") }
    expect becomes_true(3m, () => tab.is_visible("Keepsake"))
    while not tab.is_visible("Roll it up") {
      expect not tab.is_visible("Next floor")
      wait(1s)
    }

    tab.click("Roll it up")
    tab.click("Next floor")
    expect tab.is_visible("Floor {floor + 1}")
  }
}

test "the browser's own Print isn't blank once the keepsake is rolled up" {
  set_time_limit(8m)
  tab = open_game(last_moves(is_won: true), seed: 7)
  wait(11s)
  tab.click("Roll it up")
  tab.set_printing(true)
  expect tab.is_visible(css(".scrap"))
}

test "Print has every page once, down the sheet and with no buttons, at any time" {
  set_time_limit(8m)
  tab = open_tab("/?seed=7")
  for _ in 0..2 {
    tab.click("Doodle for me")
    wait(5s)
  }

  expect_all_printed(tab)
  tab.click("Watch Cupid")
  wait(2m)
  expect_all_printed(tab)
  tab.click("Roll it up")
  expect_all_printed(tab)
}

fn expect_all_printed(tab: BrowserTab) {
  page_numbers = List.filled_by(page_count(tab), k => "P.{(k + 1).zero_pad(2)}")
  tab.set_printing(true)

  // These are about the widths of A5 and A4.
  for width in [480, 720] {
    tab.resize(width, 1000)
    expect tab.texts(css(".sender span:last-child")).sorted() == page_numbers
    expect not tab.is_visible(css("button"))

    sheet = tab.bounding_box(css(if tab.count(css("dialog")) > 0 { "dialog" } else { "body" }))
    expect tab.bounding_boxes(css(".love-note")).all(
      page => page.x + page.width <= F64(width) and page.y + page.height <= sheet.y + sheet.height
    )
  }

  tab.set_printing(false)
}
