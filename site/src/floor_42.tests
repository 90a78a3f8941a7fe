// The machines and the drawings on floor 42, where most of the page's tests play. The figures
// are written out, so that no test takes them from the code that it checks.
import ./rules/drawing { Dab }
import ./rules/grid { Spot }
import ./rules/helpers { fine_dabs }
import ./rules/journal { Move }
import ./rules/session { Session }
import ./rules/strokes { Point }

// The player's machine is ext. 37419. In its row, columns 138 to 162 all have desks.
pub const home = Spot { x: 144, y: 167 }
pub const beside_home = Spot { x: 145, y: 167 }

// The admirer is ext. 29697.
pub const admirer = Spot { x: 224, y: 133 }
pub const ext_29698 = Spot { x: 225, y: 133 }
pub const ext_29701 = Spot { x: 228, y: 133 }

// After `to_and_fro`, this is the first machine that fits the reply.
pub const ext_01492 = Spot { x: 258, y: 7 }

// A broad stroke whose lower edge the admirer can see. It leaves 29.55 m, and 1,155 blushing.
pub const line_ends = [Spot { x: 200, y: 125 }, Spot { x: 249, y: 125 }]

pub fn the_line() -> Move {
  :drawing(List.filled_by(50, k => Dab { at: Spot { ..line_ends[0], x: 200 + k }, nib: :broad }))
}

// With the fine nib, this passes two desks to the right of the admirer.
pub const column_ends = [Spot { x: 226, y: 120 }, Spot { x: 226, y: 149 }]

// This leaves 3.94 m, which is too little for Cupid to doodle.
pub fn to_and_fro() -> Move {
  var game = Session(42)
  ends = [Point { x: 2, y: 60 }, Point { x: 279, y: 60 }]
  for length in 0..31 {
    game.draw(ends[length % 2], ends[1 - length % 2], :broad, :permanent)
  }

  :drawing(game.draft.dabs)
}

// This leaves 0.70 m, so the next call is the last.
pub fn long_scribble() -> Move { :drawing(fine_dabs(29_000)) }
