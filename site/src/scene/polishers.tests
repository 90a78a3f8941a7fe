import test_tabs
import ../camera { spot_at }
import ../rules/helpers { floor_of }
import ../visits { open_office }

test "the polishers keep to the aisles" {
  floor = floor_of(each(1, 2, 3))
  for tick in 0..500 {
    for polisher in on_patrol(floor.rooms, F32(tick) * 0.31) {
      expect spot_at(polisher.at) is some(spot) and floor.fixtures[spot.index()] == :aisle
    }
  }
}

test "each polisher shines a warm light ahead of it" with test_tabs {
  set_time_limit(8m)
  visit = open_office()
  visit.look()
  for polisher in on_patrol(visit.game.floor.rooms, 6.2) {
    ahead = visit.color_at(polisher.at + polisher.heading * 2)
    expect ahead.r > 60 and ahead.r > ahead.b
  }
}
