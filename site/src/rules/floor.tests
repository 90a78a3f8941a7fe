import ./helpers { floor_of }

test "the seed sets the floor plan" {
  expect floor_of(7) == floor_of(7)
  expect floor_of(7).rooms != floor_of(8).rooms
}

test "the extensions run from 1 to 40,000" {
  floor = floor_of(1)
  machines = floor.machines()
  expect machines.size == 40_000
  expect floor.extension(machines[0]) == 1 and floor.extension(machines[39_999]) == 40_000
}

test "a sketch has desks to spare, so none is put in an aisle, and not too many" {
  for seed in 0..100 {
    var rng = random.new(seed)
    expect 40_300 < Sketch.new(edit rng).fixtures.count(is_desk) < 43_500
  }
}

test "even an empty sketch is made up to forty thousand" {
  var rng = random.new(1)
  expect settle_desks(List.filled(grid.squares, Fixture.aisle), edit rng).count(is_desk) == 40_000
}
