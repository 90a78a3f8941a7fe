// A drawing, the squares that lie under it, and the paper that it takes to send.
import json { Json }
import ./grid { Spot }

// Paper is measured in millimeters.
pub const cover_sheet = 300

// `price` is the paper for each square that the nib travels.
pub table Nib | label: Str | radius: Radius | price: Int {
  broad       | "Broad"    | 7              | 3
  felt        | "Felt"     | 2              | 2
  fine        | "Fine"     | 0              | 1
}

pub Nib is Json

pub type Radius = Int where 0 <= it <= 7

// A stroke is a run of round dabs, one on each square that the pen crosses.
pub data Dab { at: Spot, nib: Nib }
Dab is Json

pub fn Dab.covers(self, spot: Spot) -> Bool {
  // A dab is a disc as wide as its nib, and covers the squares whose middles are inside it.
  spec width = match @nib {
    :broad => 15
    :felt => 5
    :fine => 1
  }

  spec squared_distance = (spot.x - @at.x) * (spot.x - @at.x) + (spot.y - @at.y) * (spot.y - @at.y)
  claim result == (4 * squared_distance < width * width)

  (across, down, radius) = ((spot.x - @at.x).abs(), (spot.y - @at.y).abs(), @nib.radius)
  across <= radius and down <= radius and across * across + down * down <= radius * radius + radius
}

// `inked` saves going through the dabs for each square that's asked about.
pub type Drawing {
  pub readonly dabs: List<Dab>,
  pub readonly price: Size,
  pub readonly inked: List<Bool>,
} where inked.size == grid.squares
  claim every spot: Spot { @inked[spot.index()] == @dabs.any(dab => dab.covers(spot)) }
  claim @price == cover_sheet + @dabs.sum(dab => dab.nib.price)

pub fn Drawing.new() -> Drawing {
  Drawing { dabs: [], price: cover_sheet, inked: List.filled(grid.squares, false) }
}

pub fn Drawing.of(dabs: [Dab]) -> Drawing {
  claim result.dabs == dabs

  var drawing = Drawing.new()
  for dab in dabs { drawing.add(dab) }
  drawing
}

pub fn Drawing.add(edit self, dab: Dab) {
  claim @dabs == old @dabs + [dab]

  stamp(edit @inked, dab)
  @dabs.push(dab)
  @price += dab.nib.price
}

fn stamp(edit inked: List<Bool>, dab: Dab) {
  require inked.size == grid.squares
  claim inked.size == grid.squares
  claim every spot: Spot {
    inked[spot.index()] == ((old inked)[spot.index()] or dab.covers(spot))
  }

  (at, radius) = (dab.at, dab.nib.radius)
  for y in max(at.y - radius, 0)..min(at.y + radius + 1, grid.rows) {
    for x in max(at.x - radius, 0)..min(at.x + radius + 1, grid.columns) {
      here = Spot { x, y }
      if dab.covers(here) { inked[here.index()] = true }
    }
  }
}

pub fn Drawing.covers(self, spot: Spot) -> Bool {
  claim result == @dabs.any(dab => dab.covers(spot))

  @inked[spot.index()]
}
