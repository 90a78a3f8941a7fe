// The player's pen. A drawing is sent once it has been lifted for a moment, so one can have several
// strokes.
import shading { Vec2 }
import ./camera { point_at }
import ./game
import ./rules/drawing { Nib }
import ./rules/session { Ink }

const pause_before_sending = 900ms

pub var nib = Nib.broad

pub live is_drawing = not game.draft.dabs.is_empty()

pub fn choose(choice: Nib) { @nib = choice }

pub fn draw(from: Vec2, to: Vec2, ink: Ink) {
  (some(start), some(end)) = (point_at(from), point_at(to)) else return
  hold()
  game.draw(start, end, @nib, ink)
}

// Keeps the draft from being sent until the next `lift`.
pub fn hold() { send_soon.stop() }

pub fn lift() {
  game.finish_stroke()
  if @is_drawing { send_soon() }
}

action send_soon() {
  restart if running

  await sleep(pause_before_sending)
  game.send()
}
