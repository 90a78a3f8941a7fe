// The game that's being played.
import router
import ./rules/drawing { Drawing, Nib }
import ./rules/grid { Spot }
import ./rules/session { Session }
import ./rules/strokes { Point }

// Change this only by its methods. Assigning to it would get around their claims.
var state = first_session()

// The address may name a floor, as in /?seed=7.
fn first_session() -> Session {
  Session(router.query("seed")?.to_int() else Random.below(9999) + 1)
}

pub live seed = @state.seed
pub live current = @state.courtship
pub live draft = @state.draft
pub live paper_left = @state.paper_left()

// Which exchange's drawing lights the floor, while no other is being drawn.
pub var shown_index: Int? = none

pub live shown = match @current.exchanges.get(@shown_index else -1) {
  some(:letter(sent, _)) => sent
  else => Drawing()
}

pub fn draw(from: Point, to: Point, nib: Nib) { @state.draw(from, to, nib) }

pub fn finish_stroke() { @state.finish_stroke() }

pub fn take_back_stroke() { @state.take_back_stroke() }

pub fn send() {
  keep_draft_lit()
  @state.send()
}

pub fn dial(spot: Spot) {
  keep_draft_lit()
  @state.dial(spot)
  if @current.stage != :courting { @shown_index = none }
}

// The draft is about to become the next exchange.
fn keep_draft_lit() {
  if not @draft.dabs.is_empty() { @shown_index = @current.exchanges.size }
}

pub fn show_again(index: Int) { @shown_index = index }

pub fn go_upstairs() {
  @state.go_upstairs()
  @shown_index = none
  router.replace("?seed={@seed}")
}
