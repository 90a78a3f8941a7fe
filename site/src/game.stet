// The game that's being played.
import router
import ./rules/courtship { Courtship }
import ./rules/drawing { Drawing }

// The address may name a floor, as in /?seed=7.
pub var seed = router.query("seed")?.to_int() else Random.below(9999) + 1
pub var current = Courtship(@seed)

// The drawing that lights the floor while no other is being drawn.
pub var shown = Drawing()

pub fn send(drawing: Drawing) {
  if @current.send(drawing) is not none { @shown = drawing }
}
