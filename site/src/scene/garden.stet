// An indoor garden: a lawn with daisies, around a pond that's lit from below.
import graphics { Grid }
import shading { Vec2, abs, cos, direction, fract, gray, noise, rgb, vec2 }
import ../camera { floor_size }
import ./shapes { Paint, disc, line }
import ./squares { Square }

pub const grass = rgb(0.1, 0.24, 0.1)

pub fn draw(edit paint: Paint, place: Vec2, square: Square, squares: Grid<Square>, time: F32) {
  paint.color = grass * (0.7 + noise(place * vec2(30, 9)) * 0.3 + noise(place) * 0.4)
  at = place.map(fract) - 0.5
  if square.fixture == :lawn { daisy(edit paint, at - direction(square.quirk * 50) * 0.3) }

  // Blending the squares rounds off the corners of the shore.
  wetness = squares.sample(place / floor_size, (a, b, t) => Square {
    ..a,
    water: shading.mix(a.water, b.water, t),
  }).water

  paint.fill(0.38 - wetness, gray(0.3 + noise(place * 7) * 0.3))
  ripples = (1 - abs(noise(place * 1.5 + time * 0.25) - noise(place * 2.1 - time * 0.2))).powi(14)
  paint.shine(0.55 - wetness, rgb(0.008, 0.05, 0.15) * (wetness + ripples * 0.9))
  if square.fixture == :pond and square.quirk < 0.3 and wetness > 0.55 {
    goldfish(edit paint, at, time * 0.8 + square.quirk * 99)
  }
}

fn daisy(edit paint: Paint, at: Vec2) {
  paint.fill(at.length() - 0.07 - cos(at.y.atan2(at.x) * 6) * 0.02, gray(1.2))
  paint.fill(disc(at, 0, 0, 0.028), rgb(1.6, 1, 0.1))
}

fn goldfish(edit paint: Paint, at: Vec2, angle: F32) {
  (head, waist, tail) = (
    direction(angle) * 0.26,
    direction(angle - 0.5) * 0.27,
    direction(angle - 1) * (0.27 + cos(angle * 7) * 0.04),
  )
  paint.shine(min(line(at, head, waist, 0.05), line(at, waist, tail, 0.022)), rgb(0.7, 0.2, 0.04))
}
