// Everything that stands between the desks. Places run from -0.5 to 0.5 across its square.
import math { tau }
import shading { Rgb, Vec2, abs, direction, floor, fract, gray, rgb, sin, vec2 }
import ./shapes { Paint, disc, line, outline, slab }

pub fn plant(edit paint: Paint, at: Vec2, quirk: F32, time: F32) {
  paint.shadow(slab(at, 0, 0.36, 0.4, 0.12, 0.06))
  for k in 0..7 {
    // The leaves are painted from the outside in, on alternate sides.
    lean = F32(3 - k / 2) * F32(k % 2 * 2 - 1)
    stem = direction(lean * (0.24 + quirk * 0.12) - tau / 4 + sin(time + quirk * 40 + lean) * 0.04)
    (along, across) = ((at - vec2(0, 0.18)).dot(stem), (at - vec2(0, 0.18)).cross(stem))
    grown = along / (0.6 - abs(lean) * 0.05)
    green = rgb(0.1, 0.42, 0.16) * (1.2 - abs(lean) * 0.22 + shading.sign(across) * 0.14)
    paint.fill(abs(across) - 0.26 * grown * (1 - grown), green)
  }

  clay = rgb(0.9, 0.33, 0.16)
  paint.fill(slab(vec2(at.x * (0.7 + at.y), at.y), 0, 0.27, 0.24, 0.22, 0.03), clay * 0.7)
  paint.fill(slab(at, 0, 0.17, 0.32, 0.07, 0.02), clay)
}

// A few cabinets have a cat asleep on top.
pub fn cabinet(edit paint: Paint, at: Vec2, quirk: F32, time: F32) {
  steel = rgb(0.36, 0.4, 0.42)
  paint.shadow(slab(at, 0, 0.38, 0.62, 0.14, 0.06))
  paint.fill(slab(at, 0, 0.08, 0.52, 0.66, 0.02), steel * 0.5)
  paint.fill(slab(at, 0, -0.19, 0.52, 0.14, 0.02), steel * 1.3)
  drawer = vec2(at.x, abs(at.y - 0.14) - 0.125)
  paint.fill(slab(drawer, 0, 0, 0.44, 0.21, 0.015), steel)
  paint.fill(slab(drawer, 0, 0, 0.16, 0.035, 0.015), gray(0.95))
  if quirk < 0.25 { cat(edit paint, at - vec2(0, -0.26), time + quirk * 90) }
}

fn cat(edit paint: Paint, at: Vec2, time: F32) {
  ginger = rgb(1.3, 0.55, 0.15)
  paint.fill(
    line(at, vec2(0.17, 0.04), vec2(0.24 + sin(time * 1.6) * 0.04, 0.28), 0.025),
    ginger * 0.8,
  )
  paint.fill(
    slab(at, 0.04, 0, 0.34, 0.18 + sin(time * 2) * 0.012, 0.08),
    ginger * (0.75 + sin(at.x * 70) * 0.12),
  )
  face = vec2(abs(at.x + 0.12), at.y)
  paint.fill(
    min(disc(face, 0, 0, 0.085), line(face, vec2(0.04, -0.04), vec2(0.065, -0.1), 0.02)),
    ginger,
  )
  paint.fill(slab(face, 0.037, 0.005, 0.036, 0.01, 0.005), gray(0.02))
}

pub fn cooler(edit paint: Paint, at: Vec2, quirk: F32, time: F32) {
  paint.shadow(slab(at, 0, 0.38, 0.42, 0.12, 0.06))
  bottle = min(slab(at, 0, -0.22, 0.28, 0.32, 0.08), slab(at, 0, -0.05, 0.1, 0.1, 0))
  paint.shine(bottle, rgb(0.03, 0.14, 0.42) * (1 - at.x * 3))
  rise = fract(time * 0.4 + quirk)
  paint.tint(
    outline(disc(at, sin(rise * 9) * 0.03, -0.1 - rise * 0.22, rise * 0.035), 0.01),
    rgb(0.2, 0.4, 0.6),
  )
  paint.fill(slab(at, 0, 0.19, 0.3, 0.42, 0.03), gray(0.8))
  paint.fill(slab(at, 0, 0.13, 0.19, 0.15, 0.02), gray(0.1))
  paint.fill(disc(at, -0.04, 0.1, 0.022), rgb(1, 0.1, 0.1))
  paint.fill(disc(at, 0.04, 0.1, 0.022), rgb(0.1, 0.4, 1))
}

pub fn vending_machine(edit paint: Paint, at: Vec2, quirk: F32) {
  paint.shadow(slab(at, 0, 0.4, 0.84, 0.12, 0.06))
  paint.fill(slab(at, 0, -0.01, 0.76, 0.86, 0.04), rgb(0.6, 0.06, 0.08))
  glass = slab(at, -0.08, -0.08, 0.48, 0.54, 0.02)
  paint.shine(glass, rgb(0.9, 0.6, 0.28))
  shelves = (at + vec2(0.32, 0.35)) / vec2(0.12, 0.18)
  flavor = floor(shelves.x) * 2.1 + floor(shelves.y) * 3.7 + quirk * 20
  wrapper = rgb(sin(flavor), sin(flavor + 2), sin(flavor + 4)) * 0.2 + 0.22
  paint.shine(max(glass, slab(shelves.map(fract), 0.5, 0.6, 0.65, 0.6, 0.1) * 0.12), wrapper)
  paint.fill(slab(at, -0.08, 0.3, 0.44, 0.09, 0.02), gray(0.02))
  paint.fill(slab(at, 0.27, -0.1, 0.09, 0.24, 0.02), gray(0.6))
}

pub fn sofa(edit paint: Paint, at: Vec2, quirk: F32) {
  velvet = rgb(0.9, 0.5, 0.08).mix(rgb(0.7, 0.15, 0.12), quirk)
  half = vec2(abs(at.x), at.y)
  paint.shadow(slab(at, 0, 0.3, 0.88, 0.16, 0.08))
  paint.fill(slab(at, 0, 0.04, 0.74, 0.52, 0.1), velvet * 0.45)
  paint.fill(slab(half, 0.155, -0.05, 0.29, 0.25, 0.06), velvet * 0.7)
  paint.fill(slab(half, 0.155, 0.15, 0.3, 0.14, 0.05), velvet)
  paint.fill(slab(half, 0.365, 0.14, 0.13, 0.33, 0.06), velvet * 0.8)
}
