import random
import ./drawing { Dab, Drawing, Nib }
import ./floor { Floor }
import ./grid { Spot }

pub fn floor_of(seed: Int) -> Floor {
  var rng = random.new(seed)
  Floor.new(edit rng)
}

pub fn dot(x: Int, y: Int, nib: Nib) -> Drawing { Drawing.of([Dab { at: Spot { x, y }, nib }]) }

// A scribble that travels this many squares.
pub fn fine_dabs(count: Size) -> List<Dab> {
  List.filled_by(count, k => Dab { at: Spot { x: k % 2, y: 0 }, nib: :fine })
}
