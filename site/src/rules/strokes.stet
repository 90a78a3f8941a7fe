// Turns the movements of a pen into dabs. It counts in whole squares, since a float that's rounded
// at each step can skip one.
import ./drawing { Dab, Drawing, Nib }
import ./grid { Spot }

// A square, which may be beyond the walls.
pub data Point { x: Int, y: Int }

// Leaves no gap however fast the pen moved, and stops before the price would pass `paper`.
pub fn add_line(edit drawing: Drawing, from: Point, to: Point, nib: Nib, paper: Int) {
  claim drawing.price <= paper
    or drawing.dabs == old drawing.dabs and drawing.price == old drawing.price
  claim drawing.dabs.starts_with(old drawing.dabs)

  // Unless the pen has run dry, every square of the floor that it crossed has a dab.
  claim drawing.price + nib.price > paper or every point in line(from, to) {
    if Spot.inside(point.x, point.y) is some(at) { drawing.dabs.has(Dab { at, nib }) }
  }

  // No ink lands anywhere else.
  claim every k in (old drawing.dabs.size)..drawing.dabs.size {
    dab = drawing.dabs[k]
    dab.nib == nib and line(from, to).has(Point { x: dab.at.x, y: dab.at.y })
  }

  for point in line(from, to) {
    at = Spot.inside(point.x, point.y) else continue
    if drawing.price + nib.price > paper { return }
    dab = Dab { at, nib }
    if drawing.dabs.last() != dab { drawing.add(dab) }
  }
}

pub fn line(from: Point, to: Point) -> List<Point> {
  claim result.first() == from and result.last() == to

  // Each square touches the one before, and no such path is shorter.
  claim every k in 1..result.size {
    (result[k].x - result[k - 1].x).abs() <= 1 and (result[k].y - result[k - 1].y).abs() <= 1
  }

  claim result.size == max((to.x - from.x).abs(), (to.y - from.y).abs()) + 1

  (across, down) = (to.x - from.x, to.y - from.y)
  steps = max(across.abs(), down.abs())
  if steps == 0 { return [from] }
  prove every step in 1..=steps {
    is_short_step(across, step, steps) and is_short_step(down, step, steps)
  } by {
    steps_are_short(across, step, steps)
    steps_are_short(down, step, steps)
  }

  List.filled_by(steps + 1, step => Point {
    x: from.x + share(across, step, steps),
    y: from.y + share(down, step, steps),
  })
}

// How much of a distance is covered after this many steps, to the nearest square.
fn share(distance: Int, step: Int, steps: Int) -> Int {
  (2 * distance * step + steps).floor_div(2 * steps)
}

spec fn is_short_step(distance: Int, step: Int, steps: Int) -> Bool {
  -1 <= share(distance, step, steps) - share(distance, step - 1, steps) <= 1
}

proof fn steps_are_short(distance: Int, step: Int, steps: Int) {
  require distance.abs() <= steps and 1 <= step <= steps
  claim is_short_step(distance, step, steps)
}
