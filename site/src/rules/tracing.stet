// A see-through copy of a page's picture, which lies on the floor. It's given nothing but the
// picture and its place, so it can't know whether it fits.
import ./glimpse { Glimpse, Sight, reach, side }
import ./grid { Spot }
import ./strokes { Point }

pub data Tracing { picture: Glimpse, middle: Spot }

// One square of the picture, and the square that it lies on, which may be beyond the walls.
pub data Traced { at: Point, sight: Sight }

pub fn Tracing.squares(self) -> List<Traced> {
  // It's the whole picture, the right way up.
  claim result.size == 49
  claim every row in 0..7 {
    every column in 0..7 {
      square = result[row * 7 + column]
      square.sight == @picture.sights[row * 7 + column]
        and square.at.x == @middle.x + column - 3
        and square.at.y == @middle.y + row - 3
    }
  }

  List.filled_by(side * side, k => Traced {
    at: Point { x: @middle.x + k % side - reach, y: @middle.y + k / side - reach },
    sight: @picture.sights[k],
  })
}

pub fn Tracing.covers(self, point: Point) -> Bool {
  (point.x - @middle.x).abs() <= reach and (point.y - @middle.y).abs() <= reach
}

// The square of the floor that's nearest to this one.
pub fn nearest_spot(point: Point) -> Spot {
  claim every spot: Spot {
    (result.x - point.x).abs() <= (spot.x - point.x).abs()
      and (result.y - point.y).abs() <= (spot.y - point.y).abs()
  }

  Spot { x: point.x.clamp(0, grid.columns - 1), y: point.y.clamp(0, grid.rows - 1) }
}
