fn at(x: Int, y: Int) -> Point { Point { x, y } }

test "a quick stroke has no gaps, and a resting pen costs nothing" {
  var drawing = Drawing()
  add_line(edit drawing, at(10, 10), at(60, 60), :fine, 9999)
  add_line(edit drawing, at(60, 60), at(60, 60), :fine, 9999)
  for k in 10..=60 { expect drawing.covers(Spot { x: k, y: k }) }
  expect drawing.price == 351
}

// With floats, a stroke from 0 to 22 skipped a desk.
test "a stroke along a row has a dab on every square, as the thoughtful player's do" {
  end = each(0..288)
  var drawing = Drawing()
  add_line(edit drawing, at(0, 10), at(end, 10), :fine, 9999)
  expect drawing.dabs == List.filled_by(end + 1, x => Dab { at: Spot { x, y: 10 }, nib: :fine })
}

test "a slanting line keeps to the nearest squares" {
  expect line(at(0, 0), at(5, 2)).map(point => point.y) == [0, 0, 1, 1, 2, 2]
  expect line(at(0, 0), at(-2, -5)).map(point => point.x) == [0, 0, -1, -1, -2, -2]
}

test "the part of a stroke that's beyond the walls is free" {
  var drawing = Drawing()
  add_line(edit drawing, at(-51, 5), at(2, 5), :felt, 9999)
  expect drawing.dabs.map(dab => dab.at.x) == [0, 1, 2]
}

test "the pen runs dry with the roll" {
  var drawing = Drawing()
  add_line(edit drawing, at(0, 5), at(200, 5), :broad, 331)
  expect drawing.dabs.size == 10
}
