import test_tabs { css, open_tab, wait }
import ./rules/grid { Spot }
import ./visits { brightness, open_office }

with test_tabs

test "the whole floor shows dim desks between darker aisles" {
  set_time_limit(2m)
  visit = open_office()
  visit.look()
  for room in visit.game.floor.rooms[..8] {
    desks = brightness(visit.color_of(Spot { x: room.left + 2, y: room.top + 2 }))
    aisle = brightness(visit.color_of(Spot { x: room.left - 1, y: room.top + 2 }, x: -0.5))
    expect aisle < desks < 150
  }
}

test "a browser with no GPU is told so" {
  expect open_tab("/").is_visible("This page needs WebGPU.")
}
