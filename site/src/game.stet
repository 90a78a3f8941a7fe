// The game that's being played.
import router
import ./rules/courtship { Courtship }
import ./rules/drawing { Drawing }
import ./rules/grid { Spot }

// The address may name a floor, as in /?seed=7.
pub var seed = router.query("seed")?.to_int() else Random.below(9999) + 1
pub var current = Courtship(@seed)

// Which exchange's drawing lights the floor, while no other is being drawn.
pub var shown_index: Int? = none

pub live shown = match @current.exchanges.get(@shown_index else -1) {
  some(:letter(sent, _)) => sent
  else => Drawing()
}

pub fn send(drawing: Drawing) {
  if @current.send(drawing) is not none { @shown_index = @current.exchanges.size - 1 }
}

pub fn show_again(index: Int) { @shown_index = index }

pub fn dial(spot: Spot) {
  _ = @current.dial(spot)
  if @current.stage != :courting { @shown_index = none }
}

pub fn go_upstairs() {
  @seed = @seed +% 1
  (@current, @shown_index) = (Courtship(@seed), none)
  router.replace("?seed={@seed}")
}
