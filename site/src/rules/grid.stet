// The office is a grid of squares, each of which has room for one desk.
import json { Json }

pub const columns = 288
pub const rows = 180
pub const squares = columns * rows

pub type Column = Int where 0 <= it < columns
pub type Row = Int where 0 <= it < rows

// A square's place in a list that runs row by row from the top left.
pub type Index = Int where 0 <= it < squares

// x runs to the right, and y runs down.
pub data Spot { x: Column, y: Row }
Spot is Json

pub fn Spot.index(self) -> Index { @y * columns + @x }

pub fn Spot.at(index: Index) -> Spot {
  claim result.index() == index

  Spot { x: index % columns, y: index / columns }
}

// Returns none beyond the walls.
pub fn Spot.inside(x: Int, y: Int) -> Spot? {
  claim (result is not none) == (0 <= x < columns and 0 <= y < rows)
  claim if result is some(spot) { spot.x == x and spot.y == y }

  Spot { x: try Column.of(x), y: try Row.of(y) }
}

pub spec fn is_in_reading_order(spots: [Spot]) -> Bool {
  every later in 0..spots.size {
    every earlier in 0..later { spots[earlier].index() < spots[later].index() }
  }
}

pub fn all_spots() -> List<Spot> { List.filled_by(squares, index => Spot.at(index)) }
