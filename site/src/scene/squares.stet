// What the GPU knows about each square of the floor.
import gpu
import graphics { Grid }
import shading { Rgb, Vec2, black, fract, mix, rgb, saturate, sin }
import ../rules/courtship { Courtship }
import ../rules/floor { Floor }
import ../rules/grid { Spot }
import ../rules/layout { Fixture }
import ./shapes { heart }

// A machine sulks once it has sent a menu.
pub type Mood = calm | blushing | ruled_out | sulking | smitten

// `quirk` is a random number from 0 to 1, which keeps neighbors from looking and moving alike.
// `wakefulness` eases toward 1 while the square is under the ink, and otherwise toward 0.
pub data Square {
  fixture: Fixture,
  carpet: Rgb,
  quirk: F32,
  water: F32,
  is_home: Bool = false,
  mood: Mood = :calm,
  is_inked: Bool = false,
  is_crossed_off: Bool = false,
  wakefulness: F32 = 0,
  blush: F32 = 0,
}

pub const phosphor = rgb(0.1, 1, 0.28)
pub const rose = rgb(1, 0.12, 0.36)
pub const amber = rgb(1, 0.3, 0.02)

const linoleum = rgb(0.035, 0.04, 0.06)

const carpets: [Rgb; _] = [
  rgb(0.1, 0.16, 0.3),
  rgb(0.07, 0.22, 0.24),
  rgb(0.22, 0.13, 0.27),
  rgb(0.15, 0.15, 0.2),
  rgb(0.3, 0.17, 0.15),
]

pub fn of(floor: Floor, home: Spot) -> Grid<Square> {
  var squares = List.filled_by(grid.squares, index => Square {
    fixture: floor.fixtures[index],
    carpet: linoleum,
    quirk: shading.random(index),
    water: if floor.fixtures[index] == :pond { 1 } else { 0 },
  })

  for room in floor.rooms {
    for y in room.top..room.bottom {
      for x in room.left..room.right {
        squares[Spot { x, y }.index()].carpet = carpets[room.style % carpets.size]
      }
    }
  }

  squares[home.index()].is_home = true
  var uploaded = Grid.filled(grid.columns, grid.rows, squares[0])
  uploaded.cells = gpu.Buffer.of(squares)
  uploaded
}

pub fn moods(courtship: Courtship) -> List<Mood> {
  claim result.size == grid.squares

  // While the game is on, the admirer looks just like any other suspect.
  claim if courtship.stage == :courting {
    every spot: Spot {
      result[spot.index()]
        == if courtship.suspects.has(spot) {
          Mood.blushing
        } else if courtship.has_menu_from(spot) {
          Mood.sulking
        } else {
          Mood.ruled_out
        }
    }
  }

  if courtship.revealed() is some(admirer) { return final_moods(courtship, admirer) }
  var all = List.filled(grid.squares, Mood.ruled_out)
  put_in_mood(edit all, courtship.suspects, :blushing)
  put_in_mood(edit all, courtship.wrong_numbers(), :sulking)
  all
}

fn put_in_mood(edit all: List<Mood>, spots: [Spot], mood: Mood) {
  require all.size == grid.squares
  claim all.size == grid.squares
  claim every spot: Spot {
    all[spot.index()] == if spots.has(spot) { mood } else { (old all)[spot.index()] }
  }

  for spot in spots { all[spot.index()] = mood }
}

fn final_moods(courtship: Courtship, admirer: Spot) -> List<Mood> {
  var all = List.filled(grid.squares, Mood.calm)
  all[admirer.index()] = :smitten
  if courtship.stage == :united { all[courtship.home.index()] = :smitten }
  all
}

// Whether each square wears a pencil cross.
pub fn crossed_off(crosses: Set<Spot>) -> List<Bool> {
  claim result.size == grid.squares
  claim every spot: Spot { result[spot.index()] == crosses.has(spot) }

  List.filled_by(grid.squares, index => crosses.has(Spot.at(index)))
}

// Machines wake with a start, and nod off slowly, each at its own pace. `fluster` is how deeply
// the suspects blush.
pub fn Square.step(edit self, seconds: F32, time: F32, fluster: F32) {
  pace = if @is_inked { 2.2 + @quirk * 1.5 } else { -1.3 - @quirk * 2 }
  @wakefulness = saturate(@wakefulness + pace * seconds)

  // Blushes come and go, so a crowd of them twinkles and the room stays dark.
  flush = 0.12 + 9 * saturate(sin(time * (0.5 + @quirk * 0.5) + @quirk * 900)).powi(60)
  wanted = if @mood == :blushing { min(fluster * (flush + fluster), 1.5) } else { 0 }
  @blush = mix(@blush, wanted, saturate(seconds * 4))
}

// Good news spreads from the admirer in heart-shaped waves. `offset` is the way from there to here.
pub fn Square.cheer(edit self, offset: Vec2, age: F32) {
  waves_passed = (age * age / (age + 3) * 24 - heart(offset)) / 64
  if waves_passed > 0 and fract(waves_passed) < 0.05 { @blush = 1.3 }
}

pub fn Square.is_awake(self) -> Bool { @wakefulness > 0.4 }

// A machine flashes as it wakes, and settles to 1.
pub fn Square.brightness(self) -> F32 {
  if @is_inked { @wakefulness * (1 + 7 * (1 - @wakefulness)) } else { @wakefulness * @wakefulness }
}

// Green light outshines a blush.
pub fn Square.visible_blush(self) -> F32 { @blush * (1 - @wakefulness) }

// The light that a square sheds around it.
pub fn Square.radiance(self) -> Rgb {
  match @fixture {
    :desk if @mood == :smitten => rgb(20, 5, 8)
    :desk if @is_home => rgb(22, 11, 3.5)
    :desk if @mood == :sulking => amber * 1.5
    :desk => phosphor * (@brightness() * 0.5) + rose * (@visible_blush() * 0.3)
    :vending => rgb(3, 1.3, 0.4)
    :cooler => rgb(0.1, 0.4, 1.2)
    :pond => rgb(0.03, 0.2, 0.5)
    else => black
  }
}
