import shading { vec2 }
import ./rules/grid { Spot }

test "a quick stroke has no gaps, and a resting pen costs nothing" {
  var drawing = Drawing()
  add_line(edit drawing, vec2(10.5, 10.5), vec2(60.5, 60.5), :fine, 9999)
  add_line(edit drawing, vec2(60.5, 60.5), vec2(60.6, 60.6), :fine, 9999)
  for k in 10..=60 { expect drawing.covers(Spot { x: k, y: k }) }
  expect drawing.price == 351
}

test "the part of a stroke that's beyond the walls is free" {
  var drawing = Drawing()
  add_line(edit drawing, vec2(-50.5, 5.5), vec2(2.5, 5.5), :felt, 9999)
  expect drawing.dabs.map(dab => dab.at.x) == [0, 1, 2]
}

test "the pen runs dry with the roll" {
  var drawing = Drawing()
  add_line(edit drawing, vec2(0.5, 5.5), vec2(200.5, 5.5), :broad, 331)
  expect drawing.dabs.size == 10
}
