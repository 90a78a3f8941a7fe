// The drawing that's under way. It's sent once the pen has been lifted for a moment, so it can have
// several strokes.
import shading { Vec2 }
import ./camera { point_at }
import ./game
import ./rules/drawing { Drawing, Nib }
import ./rules/strokes

const pause_before_sending = 900ms

pub var nib = Nib.broad
pub var draft = Drawing()

// How many of the draft's dabs belong to finished strokes.
var finished_dabs: Size = 0

pub live is_drawing = not @draft.dabs.is_empty()

// What the roll will have left once the draft has been sent.
pub live paper_left = game.current.paper - (if @is_drawing { @draft.price } else { 0 })

pub fn choose(choice: Nib) { @nib = choice }

pub fn draw(from: Vec2, to: Vec2) {
  if game.current.stage != :courting { return }
  (some(start), some(end)) = (point_at(from), point_at(to)) else return
  hold()
  strokes.add_line(edit @draft, start, end, @nib, game.current.paper)
}

// Keeps the draft from being sent until the next `lift`.
pub fn hold() { send_soon.stop() }

pub fn lift() {
  @finished_dabs = @draft.dabs.size
  if @is_drawing { send_soon() }
}

pub fn take_back_stroke() { @draft = Drawing.of(@draft.dabs[..@finished_dabs]) }

action send_soon() {
  restart if running

  await sleep(pause_before_sending)
  send()
}

pub fn send() {
  @finished_dabs = 0
  if @is_drawing { game.send(replace(edit @draft, Drawing())) }
}
