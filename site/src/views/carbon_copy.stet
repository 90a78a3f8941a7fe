// A small copy of a drawing, with a ring that shows where the admirer was all along.
import ../rules/drawing { Dab, Nib }
import ../rules/grid { Spot }
import ../rules/layout { Room }

const margin = 8

pub view CarbonCopy(dabs: [Dab], rooms: [Room], admirer: Spot) {
  live crop = Crop.around(admirer, dabs)

  <svg
    class="carbon-copy"
    viewBox="{@crop.left} {@crop.top} {@crop.side} {@crop.side}"
    role="img"
    aria-label="Your drawing"
  >
    for index, room in rooms key index {
      <rect
        x={room.left}
        y={room.top}
        width={room.right - room.left}
        height={room.bottom - room.top}
        fill="#e4dac6"
      />
    }
    <g transform="translate(0.5 0.5)" fill="none" stroke-linecap="round" stroke-linejoin="round">
      for nib in Nib.all {
        <path d={path_of(dabs, nib)} stroke="#2f8a5b" stroke-width={nib.radius * 2 + 1}/>
      }
      <circle
        cx={admirer.x}
        cy={admirer.y}
        r={F64(@crop.side) / 24.0}
        stroke="#f0286e"
        stroke-width={F64(@crop.side) / 60.0}
      />
    </g>
  </svg>
}

data Crop { left: Int, top: Int, side: Int }

spec fn Crop.holds(self, spot: Spot, radius: Int) -> Bool {
  @left + radius <= spot.x < @left + @side - radius
    and @top + radius <= spot.y < @top + @side - radius
}

// The square that holds both the drawing and the admirer.
fn Crop.around(admirer: Spot, dabs: [Dab]) -> Crop {
  claim result.holds(admirer, 1)
  claim every dab in dabs { result.holds(dab.at, dab.nib.radius) }

  var least = admirer, most = admirer
  for index, dab in dabs {
    invariant least.x <= admirer.x <= most.x and least.y <= admirer.y <= most.y
    invariant every done in dabs[..index] {
      least.x <= done.at.x <= most.x and least.y <= done.at.y <= most.y
    }

    least = Spot { x: min(least.x, dab.at.x), y: min(least.y, dab.at.y) }
    most = Spot { x: max(most.x, dab.at.x), y: max(most.y, dab.at.y) }
  }

  side = max(most.x - least.x, most.y - least.y) * 11 / 10 + 2 * margin
  Crop { left: (least.x + most.x - side) / 2, top: (least.y + most.y - side) / 2, side }
}

// Neighboring dabs are joined. Any other begins a new stroke, with a dot in case it's alone.
fn path_of(dabs: [Dab], nib: Nib) -> Text {
  var path = "", previous: Spot? = none
  for dab in dabs {
    if dab.nib != nib { continue }
    Spot { x, y } = dab.at
    is_joined = previous is some(last) and (last.x - x).abs() <= 1 and (last.y - y).abs() <= 1
    path.add(if is_joined { "L{x} {y}" } else { "M{x} {y}h0" })
    previous = dab.at
  }

  path
}

test "a copy lifts the pen where the player did" {
  dabs = [(1, 1), (2, 2), (9, 2)].map(((x, y)) => Dab { at: Spot { x, y }, nib: :felt })
  expect path_of(dabs, :felt) == "M1 1h0L2 2M9 2h0" and path_of(dabs, :fine) == ""
  expect Crop.around(Spot { x: 41, y: 21 }, dabs) == Crop { left: -9, top: -19, side: 60 }
}
