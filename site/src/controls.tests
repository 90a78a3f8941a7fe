import test_tabs { BrowserTab, css, open_tab, wait }
import ./camera { middle_of }
import ./rules/grid { Spot }
import ./tabs { canvas, picture_count, roll, roll_and_pages }
import ./visits { open_office }

with test_tabs

test "one finger draws, and a second takes that stroke back and pinches" {
  set_time_limit(8m)
  tab = open_office(seed: 42).tab
  tab.finger_down(canvas, 300.0, 300.0)
  tab.finger_move(canvas, 250.0, 300.0)
  expect roll(tab) != "30.00 m" and tab.is_disabled("Zoom out")

  wait(200ms)
  tab.finger_down(canvas, 350.0, 300.0, finger: 2)
  tab.finger_move(canvas, 500.0, 300.0, finger: 2)
  tab.finger_up()
  tab.finger_up(finger: 2)
  wait(2s)
  expect roll(tab) == "30.00 m" and tab.is_enabled("Zoom out")
  expect picture_count(tab) == 1
}

test "a stroke that took two seconds outlasts a second finger, or an interrupted touch" {
  set_time_limit(8m)
  visit = open_office(seed: 42)
  tab = visit.tab
  visit.touch(Spot { x: 20, y: 60 })
  for x in [40, 60, 80, 100, 119] {
    visit.slide_to(Spot { x, y: 60 })
    wait(400ms)
  }

  if each(true, false) {
    visit.touch(Spot { x: 200, y: 100 }, finger: 2)
    tab.finger_up()
    tab.finger_up(finger: 2)
  } else {
    tab.cancel_touch()
  }

  wait(2s)
  expect picture_count(tab) == 2 and roll(tab) == "29.40 m"
}

test "a stroke that a second finger has ended is answered, while both go on to move the view" {
  set_time_limit(8m)
  tab = open_tab("/?seed=42")
  tab.finger_down(canvas, 100.0, 400.0)
  tab.finger_move(canvas, 900.0, 400.0)
  wait(1s)
  (paper, tag) = (roll(tab), tab.bounding_box(css(".name-tag")))
  tab.finger_down(canvas, 300.0, 300.0, finger: 2)
  tab.finger_move(canvas, 600.0, 500.0)
  wait(1s)
  expect picture_count(tab) == 2 and roll(tab) == paper
  expect tab.bounding_box(css(".name-tag")) != tag
}

type Prelude = nothing | resting_finger | unsent_stroke | doodle | reload

// Ends with a finger down, which has left no ink yet.
fn lead_in(tab: BrowserTab, prelude: Prelude) {
  if prelude is :unsent_stroke | :reload {
    tab.finger_down(canvas, 100.0, 200.0)
    tab.finger_move(canvas, 900.0, 200.0)
    wait(1s)
    tab.finger_up()
  }

  if prelude == :reload { tab.reload() }
  if prelude == :doodle {
    tab.click("Doodle for me")
    wait(4s)
  }

  tab.finger_down(canvas, 100.0, 400.0)
  if prelude == :resting_finger { wait(1s) }
}

test "a touch takes a stroke back just when its first ink is under half a second old" {
  set_time_limit(8m)
  tab = open_tab("/?seed=42")
  (prelude, is_second_finger) = (each(Prelude.all), each(true, false))
  for age in [3s, 0ms, 500ms, 499ms] {
    lead_in(tab, prelude)
    without_stroke = roll(tab)
    tab.finger_move(canvas, 500.0, 400.0)
    wait(age)
    tab.finger_move(canvas, 900.0, 400.0)
    with_stroke = roll(tab)
    expect with_stroke != without_stroke

    replies = picture_count(tab)
    if is_second_finger {
      tab.finger_down(canvas, 300.0, 300.0, finger: 2)
      tab.finger_up(finger: 2)
      tab.finger_up()
    } else {
      tab.cancel_touch()
    }

    wait(1s)
    is_kept = age >= 500ms
    expect roll(tab) == (if is_kept { with_stroke } else { without_stroke })
    expect (picture_count(tab) == replies + 1) == (is_kept or prelude == :unsent_stroke)
  }
}

test "an interrupted touch doesn't take back the keys' stroke, however new that is" {
  set_time_limit(8m)
  tab = open_tab("/?seed=42")
  wait(1s)
  tab.finger_down(canvas, 100.0, 400.0)
  tab.key_down("space")
  tab.press("right")
  tab.cancel_touch()
  wait(2s)
  expect roll_and_pages(tab) == ("29.69 m", 2)
}

test "two fingers don't take back Cupid's stroke, however new that is" {
  set_time_limit(8m)
  tab = open_tab("/?seed=42")
  tab.click("Doodle for me")
  wait(1100ms)
  paper = roll(tab)
  tab.finger_down(canvas, 100.0, 400.0)
  tab.finger_down(canvas, 300.0, 300.0, finger: 2)
  tab.finger_up()
  tab.finger_up(finger: 2)
  wait(2s)
  expect paper != "30.00 m" and roll_and_pages(tab) == (paper, 2)
}

test "your name tag stands over your desk, and the hand drags both for free" {
  set_time_limit(8m)
  var visit = open_office()
  home = visit.game.home
  visit.zoom_in_on(home, width: 30)
  before = visit.tab.bounding_box(css(".name-tag"))
  desk = visit.lens.to_window(middle_of(home)).to_f64()
  expect (before.x + before.width / 2.0 - desk.x).abs() < 2.0 and desk.y - 60.0 < before.y < desk.y

  visit.tab.click("Move")
  visit.send_line(home.y, home.x, home.x + 3)
  moved = visit.tab.bounding_box(css(".name-tag")).x - before.x
  expect (moved - F64(visit.lens.square()) * 3.0).abs() < 2.0
  expect roll(visit.tab) == "30.00 m"
}

test "a stroke that ends over the tray is still answered" {
  set_time_limit(8m)
  visit = open_office()
  visit.point_at(Spot { x: 250, y: 100 })
  visit.tab.pointer_down()
  visit.tab.point_at(canvas, 900.0, 400.0)
  visit.tab.pointer_up()
  wait(2s)
  expect picture_count(visit.tab) == 2
}

test "an interrupted touch loses only its own new stroke, and the rest is answered" {
  set_time_limit(8m)
  visit = open_office()
  tab = visit.tab
  visit.stroke([Spot { x: 30, y: 40 }, Spot { x: 129, y: 40 }])
  tab.finger_down(canvas, 300.0, 300.0)
  wait(2s)
  tab.finger_move(canvas, 250.0, 300.0)
  expect picture_count(tab) == 1 and roll(tab) != "29.40 m"

  tab.cancel_touch()
  wait(2s)
  expect picture_count(tab) == 2 and roll(tab) == "29.40 m"
}

test "no tool, key or lost GPU refills the roll or changes the admirer" {
  set_time_limit(8m)
  var visit = open_office()
  tab = visit.tab
  visit.send_line(40, 30, 129)
  visit.send_line(90, 30, 129)
  for label in ["Show this drawing again", "Sound", "Move", "Fine", "Felt", "Broad", "Zoom in"] {
    tab.click(label)
  }

  for key in ["enter", "escape", "left", "-"] { tab.press_in(canvas, key) }
  tab.lose_gpu(missing_for: 1s)
  wait(6s)
  expect picture_count(tab) == 3 and roll(tab) == "28.80 m"
  expect not tab.is_visible("Keepsake") and not tab.is_visible("Next floor")

  visit.zoom_out()
  visit.dial(visit.admirer())
  tab.click("Keepsake")
  tab.click("Roll it up")
  expect tab.is_visible("Next floor") and roll(tab) == "28.80 m"
}

test "a stroke wakes the desks that an arrow key slides under the pen" {
  set_time_limit(8m)
  var visit = open_office()
  (tab, admirer) = (visit.tab, visit.admirer())
  visit.zoom_in_on(admirer, width: 20)
  tab.click("Fine")
  visit.point_at(Spot { ..admirer, x: admirer.x - 5 })
  tab.pointer_down()
  visit.point_at(Spot { ..admirer, x: admirer.x - 2 })
  tab.press("right")
  visit.point_at(Spot { ..admirer, x: admirer.x + 2 })
  tab.pointer_up()
  wait(2s)
  expect tab.count(css(".desk.lit")) == 7
}

test "a stroke is in one piece, however the view moves under it" {
  set_time_limit(32m)
  var visit = open_office()
  tab = visit.tab
  changes = ["left", "right", "up", "down", "+", "-", "0", "wheel in", "wheel out"]
  for change in changes {
    for key in ["0", "+", "+", "+", "left", "left"] { tab.press_in(canvas, key) }
    tab.point_at(canvas, 250.0, 250.0)
    tab.pointer_down()
    tab.point_at(canvas, 280.0, 250.0)
    match change {
      "wheel in" => tab.scroll_by(canvas, 0.0, -300.0)
      "wheel out" => tab.scroll_by(canvas, 0.0, 900.0)
      else => tab.press(change)
    }

    tab.point_at(canvas, 280.0, 280.0)
    tab.pointer_up()
    wait(1s)
  }

  // A carbon copy's path has an M wherever the ink starts again.
  visit.zoom_out()
  visit.dial(visit.admirer())
  tab.click("Keepsake")
  pieces = List.filled_by(changes.size, k => {
    ink = css("dialog section:nth-of-type({k + 2}) path[stroke-width='15']")
    tab.attribute(ink, "d").map(path => path.bytes.count(letter => letter == 'M'))
  })

  expect pieces == changes.map(_ => some(1))
}
