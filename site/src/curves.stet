// Outlines that fit a square from -1 to 1, and are traced as `along` goes from 0 to 1.
import math { tau }
import shading { Vec2, abs, cos, direction, floor, fract, modulo, sin, vec2 }

pub type Curve = heart | spiral | star | squiggle | flower

pub fn Curve.trace(self, along: F32) -> Vec2 {
  match self {
    :heart => heart(along)
    :spiral => direction(along.sqrt() * 2.2 * tau) * along.sqrt()
    :star =>
      star_corner(floor(along * 10)).mix(star_corner(floor(along * 10) + 1), fract(along * 10))
    :squiggle => vec2(along * 2 - 1, sin(along * 2.5 * tau) * 0.6)
    :flower => direction(along * tau) * (0.5 + 0.5 * abs(sin(along * 2.5 * tau)))
  }
}

fn star_corner(number: F32) -> Vec2 {
  direction((number / 10 - 0.25) * tau) * (1 - modulo(number, 2) * 0.55)
}

// It starts and ends at the tip.
pub fn heart(along: F32) -> Vec2 {
  angle = (along + 0.5) * tau
  height = 13 * cos(angle) - 5 * cos(2 * angle) - 2 * cos(3 * angle) - cos(4 * angle)
  vec2(sin(angle).powi(3), (-2.5 - height) / 14.5)
}

expect (heart(0) - vec2(0, 1)).length() < 0.001
