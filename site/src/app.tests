import test_tabs { css, open_tab, wait }
import ./rules/grid { Spot }
import ./visits { brightness, open_office }

with test_tabs

test "the whole floor shows dim desks between darker aisles" {
  set_time_limit(2m)
  visit = open_office()
  visit.look()
  for room in visit.game.floor.rooms[..8] {
    desks = brightness(visit.color_of(Spot { x: room.left + 2, y: room.top + 2 }))
    aisle = brightness(visit.color_of(Spot { x: room.left - 1, y: room.top + 2 }, x: -0.5))
    expect aisle < desks < 150
  }
}

test "a browser with no GPU is told so" {
  expect open_tab("/").is_visible("This page needs WebGPU.")
}

test "up close, a machine sleeps on a wooden desk, with paper in its feeder and a dark display" {
  set_time_limit(2m)
  var visit = open_office()
  spot = Spot { x: 60, y: 100 }
  expect visit.game.floor.has_machine(spot)
  visit.zoom_in_on(spot)
  visit.look()
  (sheet, display) = (visit.color_of(spot, 0.05, -0.3), visit.color_of(spot, 0.05, -0.15))
  expect brightness(sheet) > brightness(display) + 25
  wood = visit.color_of(spot, -0.39, 0.2)
  expect wood.r > wood.g
}

test "your own desk has a warm lamp, and the ponds glow blue" {
  set_time_limit(2m)
  visit = open_office()
  visit.look()
  lamplit = visit.color_of(visit.game.home, x: 1)
  expect lamplit.r > 150 and lamplit.r > lamplit.b + 30
  water = visit.color_of(visit.find(:pond))
  expect water.b > water.r + 50
}

test "a plant has a clay pot, and a water cooler a blue bottle" {
  set_time_limit(2m)
  var visit = open_office()
  visit.zoom_in_on(visit.find(:plant))
  visit.look()
  pot = visit.color_of(visit.find(:plant), y: 0.17)
  expect pot.r > pot.g + 15

  visit.zoom_out()
  visit.zoom_in_on(visit.find(:cooler))
  visit.look()
  bottle = visit.color_of(visit.find(:cooler), -0.09, -0.22)
  expect bottle.b > bottle.r + 100
}
