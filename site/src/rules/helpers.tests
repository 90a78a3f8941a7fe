import random
import ./drawing { Dab, Drawing, Nib }
import ./floor { Floor }
import ./grid { Spot }

pub fn floor_of(seed: Int) -> Floor {
  var rng = random.new(seed)
  Floor.new(edit rng)
}

pub fn dot(x: Int, y: Int, nib: Nib) -> Drawing { Drawing.of([Dab { at: Spot { x, y }, nib }]) }
