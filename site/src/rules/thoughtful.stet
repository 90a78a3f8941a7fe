// The proof that the roll is long enough: a player who always wins, on every floor. It draws only
// straight strokes, and reads only whether the middle desk of each reply is lit.
import ./courtship { Courtship }
import ./drawing { Dab, Drawing, Nib }
import ./grid { Column, Row, Spot }

// A broad stroke is this many rows high.
const band = 15
const band_count = grid.rows / band

// The most that a stroke from wall to wall can cost.
const broad_sweep = drawing.cover_sheet + grid.columns * Nib.broad.price
const fine_sweep = drawing.cover_sheet + grid.columns * Nib.fine.price

pub fn play(edit game: Courtship) {
  proved require game.stage == :courting and game.paper == courtship.roll_length
  claim game.stage == :united and game.paper > 2 * courtship.menu_length

  // It doesn't find out by trying numbers, even on a copy of the game.
  claim Courtship.dial.calls.size == 1
  claim never uses Courtship.revealed

  // Nor does it get a reply except from the one function that pays for it.
  claim never uses Courtship.send except [wakes_admirer]
  claim never panics
  claim terminates

  top = find_band(edit game)
  y = find_row(edit game, top)
  x = find_column(edit game, y)
  _ = game.dial(Spot { x, y })
}

// Returns the top row of the admirer's band. The last band needs no stroke of its own.
fn find_band(edit game: Courtship) -> Row {
  proved require game.stage == :courting and game.paper >= (band_count - 1) * broad_sweep
  claim result <= game.secret().y < result + band <= grid.rows
  claim goes_on(old game, game, (band_count - 1) * broad_sweep)

  for k in 0..band_count - 1 {
    invariant game.secret().y >= k * band and goes_on(old game, game, k * broad_sweep)

    if wakes_admirer(edit game, k * band + band / 2, grid.columns, :broad) { return k * band }
  }

  grid.rows - band
}

fn find_row(edit game: Courtship, top: Row) -> Row {
  proved require game.stage == :courting and game.paper >= (band - 1) * fine_sweep
  proved require top <= game.secret().y < top + band <= grid.rows
  claim result == game.secret().y
  claim goes_on(old game, game, (band - 1) * fine_sweep)

  for k in 0..band - 1 {
    invariant game.secret().y >= top + k and goes_on(old game, game, k * fine_sweep)

    if wakes_admirer(edit game, top + k, grid.columns, :fine) { return top + k }
  }

  top + band - 1
}

// Each stroke at least halves the number of columns that are left.
const columns_left: [Int; 10] = [288, 144, 72, 36, 18, 9, 5, 3, 2, 1]

fn find_column(edit game: Courtship, y: Row) -> Column {
  proved require game.stage == :courting and game.paper >= 9 * fine_sweep and game.secret().y == y
  claim result == game.secret().x
  claim goes_on(old game, game, 9 * fine_sweep)

  var from = 0, to = grid.columns
  for k in 0..9 {
    invariant 0 <= from <= game.secret().x < to <= grid.columns and to - from <= columns_left[k]
    invariant goes_on(old game, game, k * fine_sweep)

    middle = (from + to) / 2
    if wakes_admirer(edit game, y, middle, :fine) { to = middle } else { from = middle }
  }

  from
}

// Sends a stroke along row `y`, from the left wall to just before column `end`.
fn wakes_admirer(edit game: Courtship, y: Row, end: Int, nib: Nib) -> Bool {
  proved require 0 <= end <= grid.columns
  proved require game.stage == :courting and game.paper >= drawing.cover_sheet + end * nib.price
  claim if result {
    (game.secret().y - y).abs() <= nib.radius and game.secret().x < end + nib.radius
  }

  claim if not result {
    (game.secret().y - y).abs() > nib.radius or game.secret().x >= end
  }

  claim goes_on(old game, game, drawing.cover_sheet + end * nib.price)
  claim game.paper == old game.paper - (drawing.cover_sheet + end * nib.price)
  claim Courtship.send.calls.size == 1

  line = stroke(y, end, nib)

  // If the stroke passes near enough, the dab in the admirer's own column covers it.
  spec admirer = game.secret()
  prove if admirer.x < end and (admirer.y - y).abs() <= nib.radius {
    line.dabs[admirer.x].covers(admirer)
  }

  game.send(line) is some(reply) and reply.is_viewer_lit()
}

fn stroke(y: Row, end: Int, nib: Nib) -> Drawing {
  proved require 0 <= end <= grid.columns
  claim result.price == drawing.cover_sheet + end * nib.price
  claim result.dabs == List.filled_by(end, x => Dab { at: Spot { x, y }, nib })

  var line = Drawing.new()
  for x in 0..end { line.add(Dab { at: Spot { x, y }, nib }) }
  line
}

// It's the same courtship, still under way, and has used no more paper than `most`.
spec fn goes_on(before: Courtship, after: Courtship, most: Int) -> Bool {
  after.stage == :courting
    and after.secret() == before.secret()
    and after.paper >= before.paper - most
}
