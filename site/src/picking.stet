// Choosing the machine that the card is for, by a tap or by sliding a tracing onto it.
import shading { Vec2 }
import ./camera { middle_of, point_at, spot_at }
import ./game
import ./phone
import ./rules/grid { Spot }
import ./viewpoint

// A square that's fewer pixels wide than this is too small to aim at.
const smallest_target: F32 = 14

var tapped: Spot? = none

pub live picked = match game.tracing {
  some(laid) => if game.current.floor.has_machine(laid.middle) { some(laid.middle) } else { none }
  none => if phone.is_ringing { phone.ringing } else { @tapped }
}

pub fn forget_tap() { @tapped = none }

// The card belongs to a call once it rings, and goes when it ends.
task give_way_to_call {
  run while phone.is_ringing

  forget_tap()
}

pub fn is_far_off() -> Bool { viewpoint.lens.square() < smallest_target }

// A tap from afar zooms in. Up close it picks a machine, or lets go of the one that was picked. At
// any distance, it brings a tracing there.
pub fn tap(place: Vec2) {
  spot = spot_at(place) else return
  slide_tracing(place)
  if is_far_off() { return move_in_to_pick(spot) }
  if phone.is_ringing or game.is_tracing or game.current.stage != :courting { return }
  @tapped = if game.current.floor.has_machine(spot) and @tapped != spot { spot } else { none }
}

// A small window shows fewer squares, so that each is wide enough, with a little over for rounding.
fn move_in_to_pick(spot: Spot) {
  room = min(viewpoint.lens.window.x, viewpoint.lens.window.y) / (smallest_target + 0.01)
  viewpoint.move_in_on(middle_of(spot), squares: min(viewpoint.close_view, room))
}

// While a call rings, the tracing stays on the number dialed.
pub fn slide_tracing(place: Vec2) {
  if not phone.is_ringing { game.slide_tracing(point_at(place) else return) }
}
