// The pencil, which acts on the picked machine.
import ./game
import ./phone
import ./picking

pub fn cross_off_or_rub_out() {
  if not phone.is_ringing and picking.picked is some(spot) { game.use_pencil(spot) }
}
