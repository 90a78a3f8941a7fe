// Cupid and the player share one pen and one phone.
import ./pen
import ./phone
import ./picking

// A call is hung up for free. The roll has already paid for a stroke that's under way, so that's
// finished, and will be saved and answered.
pub fn put_everything_down() {
  phone.hang_up()
  picking.forget_tap()
  pen.lift()
}
