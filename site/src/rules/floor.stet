// The floor plan, which has exactly forty thousand desks whatever the seed.
import random { Rng }
import ./grid { Spot }
import ./layout { Fixture, Room, Sketch }

pub const machine_count = 40_000

// Every desk has one fax machine on it.
pub type Floor { pub readonly rooms: List<Room>, pub readonly fixtures: List<Fixture> }
  where fixtures.size == grid.squares
  claim @fixtures.count(is_desk) == machine_count

fn is_desk(fixture: Fixture) -> Bool { fixture == :desk }

pub fn Floor.new(edit rng: Rng) -> Floor {
  sketch = Sketch.new(edit rng)
  Floor { rooms: sketch.rooms, fixtures: settle_desks(sketch.fixtures, edit rng) }
}

const spare_furniture: [Fixture; _] = [:plant, :plant, :plant, :cabinet, :cabinet, :cooler, :sofa]

// Swaps spare desks for furniture, evenly across the floor. If a sketch ever had too few desks, its
// last squares would make up the number.
fn settle_desks(sketched: [Fixture], edit rng: Rng) -> List<Fixture> {
  require sketched.size == grid.squares
  claim result.size == grid.squares and result.count(is_desk) == machine_count

  var settled = List<Fixture>(), wanted = machine_count, offered = sketched.count(is_desk)
  for index, fixture in sketched {
    invariant settled.size == index and settled.count(is_desk) + wanted == machine_count
    invariant 0 <= wanted <= grid.squares - index

    is_kept = is_desk(fixture) and rng.below(offered) < wanted
    if is_kept or wanted == grid.squares - index {
      settled.push(:desk)
      wanted -= 1
    } else if is_desk(fixture) {
      settled.push(spare_furniture[rng.below(spare_furniture.size)])
    } else {
      settled.push(fixture)
    }

    if is_desk(fixture) { offered -= 1 }
  }

  settled
}

pub fn Floor.has_machine(self, spot: Spot) -> Bool { is_desk(@fixtures[spot.index()]) }

pub fn Floor.machines(self) -> List<Spot> {
  claim result.size == 40_000 and grid.is_in_reading_order(result)
  claim every spot: Spot { result.has(spot) == (@fixtures[spot.index()] == :desk) }

  grid.all_spots().filter(spot => @has_machine(spot))
}

// The machines are numbered from 1, in reading order.
pub fn Floor.extension(self, spot: Spot) -> Int { @fixtures[..spot.index()].count(is_desk) + 1 }

pub proof fn no_number_is_shared(floor: Floor, one: Spot, other: Spot) {
  require floor.has_machine(one) and floor.has_machine(other) and one != other
  claim 1 <= floor.extension(one) <= 40_000 and floor.extension(one) != floor.extension(other)
}
