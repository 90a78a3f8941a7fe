import ./helpers { dot }

fn area(drawing: Drawing) -> Int { grid.all_spots().count(spot => drawing.covers(spot)) }

test "each nib makes a round dot of its own size" {
  expect area(dot(50, 50, :fine)) == 1
  expect area(dot(50, 50, :felt)) == 21
  expect area(dot(50, 50, :broad)) == 177
}

test "a dot in a corner stops at the walls" {
  expect area(dot(0, 0, :felt)) == 8 and area(dot(287, 179, :felt)) == 8
}

test "a drawing costs a cover sheet, and more for a broader nib" {
  expect Nib.all.map(nib => dot(9, 9, nib).price) == [303, 302, 301]
}
