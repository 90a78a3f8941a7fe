// Turns the movements of a pen into dabs.
import shading { Vec2 }
import ./camera { spot_at }
import ./rules/drawing { Dab, Drawing, Nib }

// Leaves no gap however fast the pen moved, and stops before the price would pass `paper`.
pub fn add_line(edit drawing: Drawing, from: Vec2, to: Vec2, nib: Nib, paper: Int) {
  steps = (to - from).max_abs_component().ceil().to_int_clamped(1, Int.max_value())
  for step in 0..=steps {
    at = spot_at(from.mix(to, F32(step) / F32(steps))) else continue
    if drawing.price + nib.price > paper { return }
    dab = Dab { at, nib }
    if drawing.dabs.last() != dab { drawing.add(dab) }
  }
}
