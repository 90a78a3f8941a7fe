import test_tabs { open_tab, wait }
import ./rules/grid { Spot }
import ./tabs { blushing }
import ./visits { brightness, is_green, is_pink, open_office }

with test_tabs

test "the whole floor shows dim desks between darker aisles" {
  set_time_limit(8m)
  visit = open_office()
  visit.look()
  for room in visit.game.floor.rooms[..8] {
    desks = brightness(visit.color_of(Spot { x: room.left + 2, y: room.top + 2 }))
    aisle = brightness(visit.color_of(Spot { x: room.left - 1, y: room.top + 2 }, x: -0.5))
    expect aisle < desks < 150
  }
}

test "a browser with no GPU is told so" {
  expect open_tab("/").is_visible("This page needs WebGPU.")
}

test "up close, a machine sleeps on a wooden desk, with paper in its feeder and a dark display" {
  set_time_limit(8m)
  var visit = open_office()
  spot = Spot { x: 60, y: 100 }
  expect visit.game.floor.has_machine(spot)
  visit.zoom_in_on(spot)
  visit.look()
  (sheet, display) = (visit.color_of(spot, 0.05, -0.3), visit.color_of(spot, 0.05, -0.15))
  expect brightness(sheet) > brightness(display) + 25
  wood = visit.color_of(spot, -0.39, 0.2)
  expect wood.r > wood.g
}

test "your own desk has a warm lamp, and the ponds glow blue" {
  set_time_limit(8m)
  visit = open_office()
  visit.look()
  lamplit = visit.color_of(visit.game.home, x: 1)
  expect lamplit.r > 150 and lamplit.r > lamplit.b + 30
  water = visit.color_of(visit.find(:pond))
  expect water.b > water.r + 50
}

test "a stroke wakes the machines under it, until the next drawing" {
  set_time_limit(8m)
  visit = open_office()
  (first, second, beside) = (Spot { x: 50, y: 44 }, Spot { x: 200, y: 120 }, Spot { x: 50, y: 50 })
  visit.send_line(40, 30, 90)
  visit.look()
  expect [first, second, beside].map(spot => is_green(visit.color_of(spot))) == [true, false, false]

  visit.send_line(120, 180, 220)
  visit.look()
  expect [first, second, beside].map(spot => is_green(visit.color_of(spot))) == [false, true, false]
}

test "a waking machine glows and sticks out its tongue, and its neighbor doesn't" {
  set_time_limit(8m)
  var visit = open_office()
  (woken, neighbor) = (Spot { x: 60, y: 100 }, Spot { x: 60, y: 101 })
  visit.zoom_in_on(woken)
  visit.tab.click("Fine")
  visit.send_line(100, 59, 61)
  visit.look()
  expect is_green(visit.color_of(woken, 0.03, -0.155))
    and not is_green(visit.color_of(neighbor, 0.03, -0.155))

  // One of two points that are this far apart lies between the lines of print.
  expect max(visit.color_of(woken, 0.03, 0.28).r, visit.color_of(woken, 0.03, 0.31).r) > 200
  expect visit.color_of(neighbor, 0.03, 0.28).r < 100
}

test "machines blush until a reply rules them out" {
  set_time_limit(8m)
  visit = open_office()
  admirer = visit.admirer()
  expect visit.tab.is_visible("40,000 fax machines. One is in love with yours.")

  visit.send_line(admirer.y, 200, 280)
  expect visit.tab.is_visible("They saw it! But which part? Draw something more telling.")
  visit.send_line(150, 20, 40)
  expect visit.tab.is_visible("They saw none of that. Draw over the machines that blush.")
  visit.look()
  expect is_pink(visit.color_of(admirer)) and not is_pink(visit.color_of(admirer, y: 20))

  // The stroke and all that can see it make a band of about 100 by 21 squares, less the aisles.
  count = blushing(visit.tab).replace(",", "").to_int()
  expect count is some(1200..=2100)
}

test "a ring shows the nib's size, and the drawing outlives the GPU" {
  set_time_limit(8m)
  var visit = open_office()
  spot = Spot { x: 60, y: 100 }
  visit.send_line(40, 30, 90)
  visit.tab.lose_gpu(missing_for: 1s)
  wait(6s)
  visit.look()
  expect is_green(visit.color_of(Spot { x: 50, y: 44 }))

  visit.zoom_in_on(spot, width: 20)
  visit.point_at(spot)
  visit.look()
  across_ring = List.filled_by(9, k => visit.color_of(spot, y: 7.4 + F32(k) / 40).g)
  expect across_ring.max() is some(140..=255) and across_ring.min() is some(0..=90)
}
