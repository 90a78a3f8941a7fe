// All that a fax machine can see: the seven by seven squares that it's in the middle of.
import ./drawing { Drawing }
import ./floor { Floor }
import ./grid { Spot }

pub const reach = 3
pub const side = 2 * reach + 1

pub type Sight = no_desk | dark | lit

// `sights` runs row by row from the top left, as the floor does.
pub data Glimpse { sights: List<Sight> } where sights.size == side * side

pub fn Glimpse.from(viewer: Spot, floor: Floor, drawing: Drawing) -> Glimpse {
  claim is_truthful(result, viewer, floor, drawing)
  claim result.desk_count() == desks_around(viewer, floor)

  Glimpse { sights: List.filled_by(side * side, k => sight(k, viewer, floor, drawing)) }
}

// This makes no picture, so it's quick enough to ask of every machine.
pub fn sees_light(viewer: Spot, floor: Floor, drawing: Drawing) -> Bool {
  claim result == Glimpse.from(viewer, floor, drawing).has_light()

  for k in 0..side * side {
    if sight(k, viewer, floor, drawing) == :lit { return true }
  }

  false
}

fn sight(position: Size, viewer: Spot, floor: Floor, drawing: Drawing) -> Sight {
  (across, down) = (position % side - reach, position / side - reach)
  spot = Spot.inside(viewer.x + across, viewer.y + down) else return :no_desk
  if not floor.has_machine(spot) { return :no_desk }
  if drawing.covers(spot) { :lit } else { :dark }
}

// A truthful picture has the viewer in its middle and is the right way up. It shows a desk wherever
// there is one, and shows it lit just when a dab lies over it.
pub spec fn is_truthful(picture: Glimpse, viewer: Spot, floor: Floor, drawing: Drawing) -> Bool {
  every row in 0..7 {
    every column in 0..7 {
      picture.sights[row * 7 + column]
        == match Spot.inside(viewer.x + column - 3, viewer.y + row - 3) {
          some(spot) if floor.fixtures[spot.index()] == :desk => if drawing.dabs.any(
            dab => dab.covers(spot)
          ) {
            Sight.lit
          } else {
            Sight.dark
          }
          else => Sight.no_desk
        }
    }
  }
}

// How many of the seven by seven squares around the viewer have a desk.
pub spec fn desks_around(viewer: Spot, floor: Floor) -> Int {
  range_list(0, 49).count(
    k => Spot.inside(viewer.x + k % 7 - 3, viewer.y + k / 7 - 3) is some(spot)
      and floor.fixtures[spot.index()] == :desk
  )
}

pub fn Glimpse.at(self, column: Int, row: Int) -> Sight {
  require 0 <= column < side and 0 <= row < side

  @sights[row * side + column]
}

pub fn Glimpse.is_viewer_lit(self) -> Bool { @at(reach, reach) == :lit }

pub fn Glimpse.has_light(self) -> Bool { @sights.has(:lit) }

pub fn Glimpse.lit_count(self) -> Int { @sights.count(sight => sight == :lit) }

pub fn Glimpse.desk_count(self) -> Int { @sights.count(sight => sight != :no_desk) }
