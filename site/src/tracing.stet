// All that a press of "Trace" does. Once a tracing is out, picking.stet slides it.
import ./camera { middle_of, spot_at }
import ./controls
import ./cupid
import ./game
import ./keys
import ./phone
import ./picking
import ./rules/grid { Spot }
import ./rules/showing { Page }
import ./viewpoint

pub fn lay(page: Page) {
  // Nothing draws while a tracing is out.
  cupid.give_back_pen()
  controls.let_go()

  viewpoint.hold_still()
  game.trace(page, landing())

  // The tracing does the picking from now on, and the arrows slide it.
  picking.forget_tap()
  keys.take_floor()
}

fn landing() -> Spot {
  if picking.picked is some(spot) and (phone.is_ringing or viewpoint.lens.shows(middle_of(spot))) {
    return spot
  }

  // Holding still has brought the aim to the middle of the view.
  spot_at(viewpoint.lens.aim) else panic("the aim stays on the floor")
}
