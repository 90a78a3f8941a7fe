// A fax machine's display, which is its face. Places are measured from its middle.
import shading { Rgb, Vec2, abs, fract, gray, rgb, sin, vec2 }
import ./shapes { Paint, disc, heart, line, outline, slab }
import ./squares { Square, amber, phosphor, rose }

const unlit = rgb(0.004, 0.014, 0.018)

pub fn draw(edit paint: Paint, at: Vec2, square: Square, time: F32) {
  display = slab(at, 0, 0, 0.34, 0.17, 0.04)
  paint.fill(display - 0.014, gray(0.03))
  paint.shine(display, unlit + phosphor * square.brightness())

  paint.tint(display, rose * (square.visible_blush() * 0.25))
  if square.mood == :blushing {
    paint.shine(slab(from_eye(at), 0.05, 0.062, 0.075, 0.04, 0.02), rose)
  }

  paint.shine(features(at, square, time), ink(square))
}

fn ink(square: Square) -> Rgb {
  if square.mood == :smitten { return rgb(1, 0.1, 0.25) }
  if square.is_awake() { return unlit }
  if square.is_home { return rgb(1, 0.7, 0.3) }
  if square.mood == :sulking {
    amber
  } else {
    rgb(0.08, 0.2, 0.28).mix(rgb(1, 0.6, 0.7), square.blush)
  }
}

fn features(at: Vec2, square: Square, time: F32) -> F32 {
  if square.mood == :sulking { return scowl(at) }
  if square.mood == :smitten { return heart_eyes(at, time) }
  is_blinking = fract(time * 0.25 + square.quirk * 23) < 0.04
  if is_blinking or not (square.is_awake() or square.is_home) { return closed_eyes(at) }
  open_eyes(at + vec2(sin(time * 0.7 + square.quirk * 50) * 0.025, 0))
}

// A face is the same on both sides, so this measures from whichever eye is nearer.
fn from_eye(at: Vec2) -> Vec2 { vec2(abs(at.x) - 0.075, at.y + 0.012) }

fn closed_eyes(at: Vec2) -> F32 {
  eye = from_eye(at)
  max(outline(eye.length() - 0.034, 0.015), 0.008 - eye.y)
}

fn open_eyes(at: Vec2) -> F32 {
  smile = max(outline(disc(at, 0, 0.02, 0.03), 0.013), 0.032 - at.y)
  min(slab(from_eye(at), 0, 0, 0.044, 0.072, 0.022), smile)
}

fn scowl(at: Vec2) -> F32 {
  brow = line(from_eye(at), vec2(-0.035, -0.005), vec2(0.035, -0.04), 0.009)
  min(min(brow, disc(from_eye(at), 0, 0.005, 0.02)), slab(at, 0, 0.052, 0.07, 0.014, 0.007))
}

fn heart_eyes(at: Vec2, time: F32) -> F32 {
  size = 0.058 + sin(time * 7) * 0.007
  heart((from_eye(at) - vec2(0, 0.008)) / size) * size
}
