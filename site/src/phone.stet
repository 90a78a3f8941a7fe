// Calling a machine. A call rings for a while, and costs nothing if it's hung up meanwhile.
import ./game
import ./rules/grid { Spot }

const ringing_time = 2200ms

var dialed: Spot? = none

pub live is_ringing = dial.running

// The machine that's ringing.
pub live ringing = if @is_ringing { @dialed } else { none }

pub action dial(spot: Spot) {
  skip if running

  @dialed = spot
  await sleep(ringing_time)
  game.dial(spot)
}

pub fn hang_up() { dial.stop() }
