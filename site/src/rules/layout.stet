// The architect's sketch of a floor: departments, the aisles between them, and their courtyards.
// It has a few too many desks, which floor.stet thins out.
import random { Rng }
import ./grid { Spot }

pub type Fixture = aisle | desk | lawn | pond | plant | cabinet | cooler | vending | sofa

// `right` and `bottom` are just outside the room. `style` picks its name and its carpet.
pub data Room { left: Int, top: Int, right: Int, bottom: Int, style: u8 = 0 }

pub data Sketch { rooms: List<Room>, fixtures: List<Fixture> } where fixtures.size == grid.squares

const outer_aisle = 2
const longest_room = 48

pub fn Room.has(self, spot: Spot) -> Bool { @left <= spot.x < @right and @top <= spot.y < @bottom }

pub fn Sketch.new(edit rng: Rng) -> Sketch {
  var sketch = Sketch {
    rooms: divide_floor(edit rng),
    fixtures: List.filled(grid.squares, Fixture.aisle),
  }

  for room in copy sketch.rooms { sketch.furnish(room, edit rng) }
  sketch
}

// Runs an aisle across any room that's too long, until none is.
fn divide_floor(edit rng: Rng) -> List<Room> {
  var rooms = List<Room>()
  var undivided: List<Room> = [
    Room {
      left: outer_aisle,
      top: outer_aisle,
      right: grid.columns - outer_aisle,
      bottom: grid.rows - outer_aisle,
    },
  ]
  while undivided.pop() is some(room) {
    (width, height) = (room.right - room.left, room.bottom - room.top)
    length = max(width, height)
    if length <= longest_room {
      rooms.push(Room { ..room, style: u8(rng.below(256)) })
      continue
    }

    cut = length * rng.between(35, 65) / 100
    aisle = if length > 130 { 3 } else { 2 }
    if width > height {
      undivided.push(Room { ..room, right: room.left + cut })
      undivided.push(Room { ..room, left: room.left + cut + aisle })
    } else {
      undivided.push(Room { ..room, bottom: room.top + cut })
      undivided.push(Room { ..room, top: room.top + cut + aisle })
    }
  }

  rooms
}

type Centerpiece = garden | lounge | archive | crossroads | open_plan

fn Sketch.furnish(edit self, room: Room, edit rng: Rng) {
  centerpiece = Centerpiece.all[rng.below(Centerpiece.all.size)]
  radius = min(room.right - room.left, room.bottom - room.top) / 5
  (middle_x, middle_y) = ((room.left + room.right) / 2, (room.top + room.bottom) / 2)
  for y in room.top..room.bottom {
    for x in room.left..room.right {
      @fixtures[Spot { x, y }.index()] =
        centerpiece.fixture((x - middle_x).abs(), (y - middle_y).abs(), radius)
    }
  }
}

// What stands this far across and down from the middle of a room.
fn Centerpiece.fixture(self, across: Int, down: Int, radius: Int) -> Fixture {
  squared = across * across + down * down
  match self {
    :garden if squared * 3 <= radius * radius => :pond
    :garden if squared <= radius * radius + radius => :lawn
    :lounge if across <= 1 and down == 0 => :vending
    :lounge if 1 <= across <= 2 and down == 2 => :sofa
    :lounge if across <= 3 and down <= 2 => :aisle
    :archive if across <= radius and down == 1 => :cabinet
    :archive if across <= radius + 1 and down <= 1 => :aisle
    :crossroads if squared == 0 => :cooler
    :crossroads if across == 0 or down == 0 or across + down <= 3 => :aisle
    else => :desk
  }
}
