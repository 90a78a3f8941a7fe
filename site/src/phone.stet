// Picking a machine, by a tap or with a tracing, and dialing it or crossing it off.
import shading { Vec2 }
import ./camera { middle_of, point_at, spot_at }
import ./game
import ./rules/grid { Spot }
import ./viewpoint

const ringing_time = 2200ms

// A square that's fewer pixels wide than this is too small to aim at.
const smallest_target: F32 = 14

// The machine that was tapped, or is being dialed.
var chosen: Spot? = none

pub live picked = match game.tracing {
  some(laid) => if game.current.floor.has_machine(laid.middle) { some(laid.middle) } else { none }
  none => @chosen
}

pub live is_ringing = dial.running

pub fn is_far_off() -> Bool { viewpoint.lens.square() < smallest_target }

// A tap from afar zooms in. Up close it picks a machine, or lets go of the one that was picked. At
// any distance, it brings a tracing there.
pub fn tap(place: Vec2) {
  spot = spot_at(place) else return
  slide_tracing(place)
  if is_far_off() { return move_in_to_pick(spot) }
  if @is_ringing or game.is_tracing or game.current.stage != :courting { return }
  @chosen = if game.current.floor.has_machine(spot) and @chosen != spot { spot } else { none }
}

// A small window shows fewer squares, so that each is wide enough, with a little over for rounding.
fn move_in_to_pick(spot: Spot) {
  room = min(viewpoint.lens.window.x, viewpoint.lens.window.y) / (smallest_target + 0.01)
  viewpoint.move_in_on(middle_of(spot), squares: min(viewpoint.close_view, room))
}

// The tracing does the picking from now on. A call keeps its machine, in case it's put away.
pub fn lay_tracing(index: Int?) {
  viewpoint.hold_still()
  game.trace(index, landing())
  if not @is_ringing { @chosen = none }
}

fn landing() -> Spot {
  if @chosen is some(spot) and (@is_ringing or viewpoint.lens.shows(middle_of(spot))) {
    return spot
  }

  // Holding still has brought the aim to the middle of the view.
  spot_at(viewpoint.lens.aim) else panic("the aim stays on the floor")
}

// While a call rings, the tracing stays on the number dialed.
pub fn slide_tracing(place: Vec2) {
  if not @is_ringing { game.slide_tracing(point_at(place) else return) }
}

// Crosses off the picked machine, or rubs out its cross.
pub fn use_pencil() {
  if not @is_ringing and @picked is some(spot) { game.use_pencil(spot) }
}

pub fn hang_up() {
  dial.stop()
  @chosen = none
}

// A tracing outlasts a call that's hung up.
pub fn close_card() {
  if not @is_ringing { game.put_tracing_away() }
  hang_up()
}

// Dialing and the tray take the focus from the floor, which is where the keys are otherwise heard.
task hear_escape {
  run while @is_ringing or game.is_tracing

  loop {
    await Window.wait_for_key("Escape")
    if not @is_ringing { return game.put_tracing_away() }
    hang_up()

    // A key that's held repeats, and would put the tracing away too.
    await Window.wait_for(["keyup", "blur"])
  }
}

pub action dial(spot: Spot) {
  skip if running

  @chosen = spot
  await sleep(ringing_time)
  game.dial(spot)
  @chosen = none
}
