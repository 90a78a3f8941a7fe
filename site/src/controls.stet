// What the mouse, the fingers and the keys do on the floor.
import extra/gestures
import ./viewpoint

var pointers = gestures.Pointers.new()

pub fn press(event: PointerEvent) { @pointers.press(event) }

pub fn move(event: PointerEvent) {
  motion = @pointers.move(event) else return
  viewpoint.follow(motion)
}

pub fn lift(event: PointerEvent) { @pointers.lift(event) }

pub fn cancel(event: PointerEvent) { @pointers.cancel(event) }

pub fn turn_wheel(event: PointerEvent) {
  event.prevent_default()
  viewpoint.follow(gestures.wheel(event, always_zooms: true))
}

pub fn press_key(event: KeyEvent) {
  window = viewpoint.lens.window.to_f64()
  if gestures.key(event, window.x, window.y) is some(motion) { viewpoint.follow(motion) }
}
