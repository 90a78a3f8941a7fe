// Calling a machine. A call rings for a while, and costs nothing if it's hung up meanwhile.
import ./game
import ./rules/grid { Spot }

const ringing_time = 2200ms

var dialed: Spot? = none

// Who answered the latest call. It's none while that rings, and stays so if it's hung up.
pub var answered_by: Spot? = none

pub live is_ringing = dial.running

// The machine that's ringing.
pub live ringing = if @is_ringing { @dialed } else { none }

pub action dial(spot: Spot) {
  skip if running

  (@dialed, @answered_by) = (spot, none)
  await sleep(ringing_time)
  game.dial(spot)
  @answered_by = spot
}

pub fn hang_up() { dial.stop() }
