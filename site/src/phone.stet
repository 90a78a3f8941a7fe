// Picking a machine, and dialing it.
import shading { Vec2 }
import ./camera { middle_of, spot_at }
import ./game
import ./rules/grid { Spot }
import ./viewpoint

const ringing_time = 2200ms

// A square that's fewer pixels wide than this is too small to aim at.
const smallest_target: F32 = 14

pub var picked: Spot? = none

pub live is_ringing = dial.running

// A tap from afar zooms in. Up close it picks a machine, or lets go of the one that was picked.
pub fn tap(place: Vec2) {
  spot = spot_at(place) else return
  if viewpoint.lens.square() < smallest_target { return viewpoint.move_in_on(middle_of(spot)) }
  if @is_ringing or game.current.stage != :courting { return }
  @picked = if game.current.floor.has_machine(spot) and @picked != spot { spot } else { none }
}

pub fn hang_up() {
  dial.stop()
  @picked = none
}

// Dialing takes the focus from the floor, which is where the keys are otherwise heard.
task hear_escape {
  run while @is_ringing

  await Window.wait_for_key("Escape")
  hang_up()
}

pub action dial(spot: Spot) {
  skip if running

  @picked = spot
  await sleep(ringing_time)
  game.dial(spot)
  @picked = none
}
