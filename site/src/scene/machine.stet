// A fax machine on its desk, seen from the front and a little above. Places run from -0.5 to 0.5
// across its square.
import shading { Rgb, Vec2, abs, fract, gray, modulo, noise, rgb, sin, smoothstep, vec2 }
import ./face
import ./shapes { Paint, disc, line, outline, slab }
import ./squares { Square }

// Where the paper comes out.
pub const slot = vec2(0.03, 0.09)

const paper = rgb(0.95, 0.93, 0.82)
const charcoal = gray(0.03)
const red_pencil = rgb(1, 0.035, 0.015)

pub fn draw(edit paint: Paint, at: Vec2, square: Square, time: F32) {
  draw_desk(edit paint, at, square.quirk)
  draw_clutter(edit paint, at, fract(square.quirk * 17))

  // It swells from its feet as it breathes, and jumps as it wakes.
  breath = sin(time * 1.5 + square.quirk * 60) * 0.03
  jump = if square.is_inked { square.wakefulness * (1 - square.wakefulness) * 0.35 } else { 0 }
  body = vec2(at.x + 0.02, (at.y - 0.15) * (1 + breath) + 0.15 + jump)
  draw_case(edit paint, body, square.quirk)
  face.draw(edit paint, body - vec2(0.05, -0.095), square, time)

  // A waking machine lights its own desk most, so that it's never mistaken for a sleeping neighbor.
  paint.glow += paint.color * rgb(0.08, 0.62, 0.24)
    * (square.brightness() * smoothstep(0.75, 0.2, at.length()))
  draw_tongue(edit paint, body - vec2(0.05, 0.09), square.wakefulness, time * 4 + square.quirk * 70)
  if square.wakefulness == 0 and not square.is_home and square.mood is not :sulking | :smitten {
    draw_snore(edit paint, at, time * 0.12 + square.quirk * 31)
  }

  if square.is_crossed_off { draw_cross(edit paint, at) }
}

fn draw_desk(edit paint: Paint, at: Vec2, quirk: F32) {
  wood = rgb(0.5, 0.27, 0.13).mix(rgb(0.36, 0.24, 0.17), fract(quirk * 7))
  paint.shadow(slab(at, 0, 0.33, 0.86, 0.22, 0.08))
  paint.fill(slab(vec2(abs(at.x), at.y), 0.36, 0.33, 0.05, 0.18, 0.01), wood * 0.3)
  paint.fill(slab(at, 0, 0.14, 0.88, 0.36, 0.03), wood * 0.45)
  paint.fill(slab(at, 0, 0.1, 0.88, 0.35, 0.03), wood)
}

// Some desks have a mug, and some a sticky note.
fn draw_clutter(edit paint: Paint, at: Vec2, pick: F32) {
  if pick < 0.35 {
    glaze = rgb(0.95, 0.3, 0.2).mix(rgb(0.3, 0.7, 0.9), fract(pick * 40))
    paint.fill(outline(disc(at, 0.395, 0.16, 0.024), 0.014), glaze * 0.8)
    paint.fill(slab(at, 0.345, 0.16, 0.09, 0.11, 0.025), glaze)
    paint.fill(slab(at, 0.345, 0.128, 0.066, 0.026, 0.013), rgb(0.08, 0.03, 0.01))
  } else if pick < 0.55 {
    paint.fill(slab(vec2(at.x + at.y * 0.2, at.y), 0.385, 0.18, 0.1, 0.08, 0), rgb(1, 0.8, 0.15))
  }
}

fn draw_case(edit paint: Paint, at: Vec2, quirk: F32) {
  plastic = rgb(0.8, 0.7, 0.52).mix(rgb(0.5, 0.55, 0.6), fract(quirk * 13))
  paint.shadow(slab(at, 0, 0.1, 0.62, 0.18, 0.06))

  // A sheet waits in the feeder at the back.
  paint.fill(slab(at, 0.05, -0.26, 0.36, 0.16, 0.02), plastic * 0.35)
  paint.fill(
    slab(vec2(at.x + (at.y + 0.2) * (quirk - 0.5) * 0.3, at.y), 0.05, -0.29, 0.26, 0.2, 0),
    paper,
  )
  paint.fill(slab(at, 0, -0.03, 0.58, 0.37, 0.07), plastic * 0.55)
  paint.fill(slab(at, 0, -0.09, 0.58, 0.27, 0.07), plastic)

  // The handset hangs on the left, like an ear.
  paint.fill(slab(at, -0.235, -0.08, 0.075, 0.28, 0.03), plastic * 0.25)
  paint.fill(slab(vec2(at.x, abs(at.y + 0.08)), -0.23, 0.12, 0.125, 0.1, 0.04), plastic * 0.32)
}

// `at` is measured from the slot.
fn draw_tongue(edit paint: Paint, at: Vec2, wakefulness: F32, phase: F32) {
  paint.fill(slab(at, 0, 0, 0.3, 0.03 + wakefulness * 0.03, 0.015), charcoal)
  if wakefulness == 0 { return }
  length = wakefulness * (0.31 + sin(phase * 0.6) * 0.03)
  wagged = vec2(at.x + sin(phase - at.y * 9) * at.y * 0.12, at.y)
  sheet = max(slab(wagged, 0, 0, 0.23, length * 2, min(length, 0.09)), -at.y)
  paint.shine(sheet, rgb(0.75, 0.95, 0.72) * (0.4 + smoothstep(0, 0.1, at.y) * 0.6))
  print = slab(vec2(wagged.x, modulo(at.y - length, 0.06)), 0, 0.03, 0.14, 0.014, 0)
  paint.shine(max(print, sheet + 0.04), rgb(0.15, 0.4, 0.2))
}

// Once in each cycle, a Z grows and floats up.
fn draw_snore(edit paint: Paint, at: Vec2, cycles: F32) {
  age = fract(cycles) * 4
  if age > 1 { return }
  size = 0.015 + age * 0.03
  place = at - vec2(0.32 + age * 0.08, -0.2 - age * 0.22)
  bars = line(vec2(place.x, abs(place.y)), vec2(-size, size), vec2(size, size), 0.008)
  slash = line(place, vec2(size, -size), vec2(-size, size), 0.008)
  paint.tint(min(bars, slash), rgb(0.3, 0.4, 0.7) * (4 * age * (1 - age)))
}

// No mark of a tracing is red, and the cross is tilted, so that a slash can't hide either stroke.
// Its dark edges set it off from a glowing machine.
fn draw_cross(edit paint: Paint, at: Vec2) {
  radius = max(0.035, paint.blur * 0.8)
  strokes = min(
    line(at, vec2(-0.3, -0.23), vec2(0.3, 0.23), radius),
    line(at, vec2(0.18, -0.33), vec2(-0.18, 0.33), radius),
  )

  paint.fill(strokes - 0.02, gray(0))
  paint.shine(strokes, red_pencil * (0.6 + noise(at * 60) * 0.4))
}
